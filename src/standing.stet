// How much credit a student has, and how much more they need.
import ../share/course_details { CourseDetails }
import ../share/progress { Attendance }
import ./entry { Entry }
import ./state { Sheet }

// A sheet, with one student's entry for it.
pub data Week { sheet: Sheet, entry: Entry }

pub type Outlook = passed | on_track | behind | out_of_reach | not_assessed

// Apart from `percent`, the numbers are counts of problems. Someone who isn't assessed has no
// `required` or `still_needed`.
pub data Standing {
  credited: Int,
  locked: Int,    // on the sheets that have been locked so far
  percent: Int?,  // of those, rounded down so that a near miss never shows as the pass mark
  excused: Int,   // which `locked` and `term_total` both leave out
  term_total: Int,
  required: Int?,
  still_needed: Int?,
  outlook: Outlook,
}

pub fn Week.ticked(self) -> Int { @entry.count_ticked(@sheet.details.problems) }

pub fn Week.credited(self) -> Int {
  spec was_unprepared = any _, turn in @entry.turns { turn == :unprepared }
  claim if @sheet.stage == :open or was_unprepared or @entry.attendance is :absent | :excused {
    result == 0
  } else {
    result == @sheet.details.problems.count(problem => @entry.ticks.has(problem.id))
  }

  // Nobody gets credit for more problems than were set and locked, or for one that was excused.
  claim 0 <= result <= @locked()

  if @counts_as(:present) and not @entry.is_canceled() { @ticked() } else { 0 }
}

// Attendance counts from the moment of locking.
pub fn Week.counts_as(self, attendance: Attendance) -> Bool {
  @sheet.stage != :open and @entry.attendance == attendance
}

fn Week.locked(self) -> Int {
  if @sheet.stage == :open or @counts_as(:excused) { 0 } else { @sheet.details.problems.size }
}

pub fn Week.excused(self) -> Int {
  if @counts_as(:excused) { @sheet.details.problems.size } else { 0 }
}

pub fn Standing.new(course: CourseDetails, weeks: [Week]) -> Standing {
  // Each sheet counts by itself, so being found unprepared on one can't touch another.
  claim result.credited == weeks.sum(week => week.credited())

  claim result.excused == weeks.sum(week => {
    is_excused = week.sheet.stage != :open and week.entry.attendance == :excused
    if is_excused { week.sheet.details.problems.size } else { 0 }
  })

  claim result.term_total + result.excused
    == max(course.planned_problems, weeks.sum(week => week.sheet.details.problems.size))

  claim result.locked + result.excused == weeks.sum(week => if week.sheet.stage == :open {
    0
  } else {
    week.sheet.details.problems.size
  })

  // However much is excused, no share is over 100%, and what's still to come is never negative.
  claim 0 <= result.credited <= result.locked <= result.term_total

  // The share is never overstated, and is less than a point short.
  claim if result.percent is some(share) {
    share * result.locked <= result.credited * 100 < (share + 1) * result.locked
  } else {
    result.locked == 0
  }

  spec is_assessed = result.term_total > 0
  claim (result.outlook == :not_assessed) == not is_assessed

  // `required` is the fewest problems that reach the pass mark, and never more than the term has.
  spec pass_mark = course.pass_percent * result.term_total
  claim if result.required is some(least) {
    (least - 1) * 100 < pass_mark <= least * 100 and 1 <= least <= result.term_total
  } else {
    not is_assessed
  }

  // Earning as many more as it says reaches the pass mark, and one fewer doesn't.
  claim if result.still_needed is some(more) {
    is_assessed
      and more >= 0
      and (result.credited + more) * 100 >= pass_mark
      and (more == 0 or (result.credited + more - 1) * 100 < pass_mark)
  } else {
    not is_assessed
  }

  // A student is told that they've passed just when they have, and to give up just when all the
  // remaining problems wouldn't do.
  claim (result.outlook == :passed) == (is_assessed and result.credited * 100 >= pass_mark)
  claim (result.outlook == :out_of_reach)
    == ((result.credited + result.term_total - result.locked) * 100 < pass_mark)

  // Anyone else is behind just when the share that they're shown is under the pass mark.
  claim if result.outlook is :on_track | :behind {
    (result.outlook == :behind) == (result.percent is some(share) and share < course.pass_percent)
  }

  // The spreadsheet has these side by side, so they mustn't contradict each other.
  claim (result.outlook == :passed) == (result.required is some(least) and result.credited >= least)

  // Nobody passes without having come to a class.
  claim if result.outlook == :passed {
    any week in weeks {
      week.sheet.stage != :open and week.entry.attendance == :present
    }
  }

  credited = weeks.sum(week => week.credited())
  locked = weeks.sum(week => week.locked())
  excused = weeks.sum(week => week.excused())
  problems_set = weeks.sum(week => week.sheet.details.problems.size)
  term_total = max(course.planned_problems, problems_set) - excused
  percent = if locked > 0 { some(credited * 100 / locked) } else { none }
  unassessed = Standing {
    credited,
    locked,
    percent,
    excused,
    term_total,
    required: none,
    still_needed: none,
    outlook: :not_assessed,
  }

  if term_total == 0 { return unassessed }

  required = (term_total * course.pass_percent).ceil_div(100)
  still_needed = max(0, required - credited)
  outlook = outlook_for(
    has_enough: still_needed == 0,
    can_get_enough: still_needed <= term_total - locked,
    is_keeping_pace: credited * 100 >= locked * course.pass_percent,
  )

  Standing { ..unassessed, required, still_needed, outlook }
}

table outlook_for(has_enough: Bool, can_get_enough: Bool, is_keeping_pace: Bool) -> Outlook {
  true  | _     | _     => :passed
  false | false | _     => :out_of_reach
  false | true  | true  => :on_track
  false | true  | false => :behind
}
