import ../share/progress { Stage }
import ./classroom { analysis, sheet_of }

// A sheet of four problems.
fn week_of(stage: Stage, take ticks: List<Int>) -> Week {
  Week {
    sheet: Sheet { course_id: "", details: sheet_of("Limits", 4), stage },
    entry: Entry { ticks },
  }
}

test "the pass mark is rounded up to a whole problem" {
  expect Standing(analysis, []) == Standing {
    credited: 0,
    locked: 0,
    percent: none,
    excused: 0,
    term_total: 10,
    required: 6,
    still_needed: 6,
    outlook: :on_track,
  }
}

test "a tick earns nothing while its sheet is open, or if its problem was taken off" {
  standing = Standing(analysis, [week_of(:locked, [1, 2, 99]), week_of(:open, [1, 2, 3])])
  expect (standing.credited, standing.locked, standing.still_needed) == (2, 4, some(4))
}

test "being found unprepared cancels even a problem that held up, but no other sheet" {
  var bad_week = week_of(:finished, [1, 2, 3])
  bad_week.entry = bad_week.entry.with_turn(1, :held_up).with_turn(2, :unprepared)
  standing = Standing(analysis, [week_of(:finished, [1, 2, 3, 4]), bad_week])
  expect (standing.credited, standing.locked) == (4, 8)
}

test "the term grows if more problems are set than were planned" {
  standing = Standing(analysis, List.filled(3, week_of(:finished, [1, 2])))
  expect (standing.term_total, standing.required, standing.outlook) == (12, some(7), :out_of_reach)
}

fn outlook_after(ticks: [List<Int>]) -> Outlook {
  Standing(analysis, ticks.map(ticked => week_of(:finished, ticked))).outlook
}

test "the outlook turns at each of its limits" {
  expect outlook_after([[1, 2, 3]]) == :on_track
  expect outlook_after([[1, 2]]) == :behind
  expect outlook_after([[1, 2], [1, 2]]) == :behind
  expect outlook_after([[1, 2], [1]]) == :out_of_reach
  expect outlook_after([[1, 2, 3], [1, 2, 3]]) == :passed

  half = CourseDetails { ..analysis, pass_percent: 50 }
  expect Standing(half, [week_of(:finished, [1, 2])]).outlook == :on_track
}

fn week_as(attendance: Attendance, stage: Stage) -> Week {
  Week { ..week_of(stage, []), entry: Entry { ticks: [1, 2, 3], attendance } }
}

test "attendance on an open sheet changes no total" {
  expect Standing(analysis, [week_as(each(:absent, :excused), :open)])
    == Standing(analysis, [week_as(:present, :open)])
}

test "excused problems come off a term that has outgrown its plan, even below the plan" {
  weeks = [week_as(:excused, :locked), week_as(:absent, :finished), week_as(:present, :finished)]
  standing = Standing(analysis, weeks)
  expect (standing.credited, standing.locked, standing.excused) == (3, 8, 4)
  expect (standing.term_total, standing.required) == (8, some(5))
}

test "someone who ticks everything and never comes doesn't pass" {
  (attendance, outlook) = each((Attendance.absent, Outlook.out_of_reach), (:excused, :not_assessed))
  expect Standing(analysis, List.filled(3, week_as(attendance, :finished))).outlook == outlook
}
