// How much credit a student has, and how much more they need.
import ../share/course_details { CourseDetails }
import ./entry { Entry }
import ./state { Sheet }

// A sheet, with one student's entry for it.
pub data Week { sheet: Sheet, entry: Entry }

pub type Outlook = passed | on_track | behind | out_of_reach

// Apart from `percent`, the numbers are counts of problems.
pub data Standing {
  credited: Int,
  locked: Int,    // on the sheets that have been locked so far
  percent: Int?,  // of those, rounded down so that a near miss never shows as the pass mark
  term_total: Int,
  required: Int,
  still_needed: Int,
  outlook: Outlook,
}

pub fn Week.ticked(self) -> Int { @entry.count_ticked(@sheet.details.problems) }

pub fn Week.credited(self) -> Int {
  spec was_unprepared = any _, turn in @entry.turns { turn == :unprepared }
  claim if @sheet.stage == :open or was_unprepared {
    result == 0
  } else {
    result == @sheet.details.problems.count(problem => @entry.ticks.has(problem.id))
  }

  // Nobody gets credit for more problems than were set and locked.
  claim 0 <= result <= @locked()

  if @sheet.stage == :open or @entry.is_canceled() { 0 } else { @ticked() }
}

fn Week.locked(self) -> Int {
  if @sheet.stage == :open { 0 } else { @sheet.details.problems.size }
}

pub fn Standing.new(course: CourseDetails, weeks: [Week]) -> Standing {
  // Each sheet counts by itself, so being found unprepared on one can't touch another.
  claim result.credited == weeks.sum(week => week.credited())

  claim result.term_total
    == max(course.planned_problems, weeks.sum(week => week.sheet.details.problems.size))

  claim result.locked == weeks.sum(week => if week.sheet.stage == :open {
    0
  } else {
    week.sheet.details.problems.size
  })

  // The share is never overstated, and is less than a point short.
  claim if result.percent is some(share) {
    share * result.locked <= result.credited * 100 < (share + 1) * result.locked
  } else {
    result.locked == 0
  }

  // `required` is the fewest problems that reach the pass mark, and never more than the term has.
  spec pass_mark = course.pass_percent * result.term_total
  claim (result.required - 1) * 100 < pass_mark <= result.required * 100
  claim 1 <= result.required <= result.term_total

  // Earning as many more as it says reaches the pass mark, and one fewer doesn't.
  claim result.still_needed >= 0 and (result.credited + result.still_needed) * 100 >= pass_mark
  claim if result.still_needed > 0 {
    (result.credited + result.still_needed - 1) * 100 < pass_mark
  }

  // A student is told that they've passed just when they have, and to give up just when all the
  // remaining problems wouldn't do.
  claim (result.outlook == :passed) == (result.credited * 100 >= pass_mark)
  claim (result.outlook == :out_of_reach)
    == ((result.credited + result.term_total - result.locked) * 100 < pass_mark)

  // Anyone else is behind just when the share that they're shown is under the pass mark.
  claim if result.outlook is :on_track | :behind {
    (result.outlook == :behind) == (result.percent is some(share) and share < course.pass_percent)
  }

  // The spreadsheet has these side by side, so they mustn't contradict each other.
  claim (result.outlook == :passed) == (result.credited >= result.required)

  credited = weeks.sum(week => week.credited())
  locked = weeks.sum(week => week.locked())
  term_total = max(course.planned_problems, weeks.sum(week => week.sheet.details.problems.size))
  required = (term_total * course.pass_percent).ceil_div(100)
  still_needed = max(0, required - credited)
  outlook = outlook_for(
    has_enough: still_needed == 0,
    can_get_enough: still_needed <= term_total - locked,
    is_keeping_pace: credited * 100 >= locked * course.pass_percent,
  )

  percent = if locked > 0 { some(credited * 100 / locked) } else { none }
  Standing { credited, locked, percent, term_total, required, still_needed, outlook }
}

table outlook_for(has_enough: Bool, can_get_enough: Bool, is_keeping_pace: Bool) -> Outlook {
  true  | _     | _     => :passed
  false | false | _     => :out_of_reach
  false | true  | true  => :on_track
  false | true  | false => :behind
}
