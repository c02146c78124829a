// A student's term so far, and the first screen of a course.
import json { Json }
import server/backend { User }
import ../share/progress { Attendance, Square }
import ./access
import ./credit
import ./sheets { ListedSheet }
import ./standing { Standing, Week }
import ./state { State }

pub data SheetResult {
  sheet: ListedSheet,
  squares: List<(Text, Square)>,  // each with its problem's label
  ticked: Int,
  credited: Int,
  is_canceled: Bool,
  has_changed_tick: Bool,
  attendance: Attendance,
}

pub SheetResult is Json { squares as "marks" }  // the name that callers know

pub data Report {
  pass_percent: Int,
  standing: Standing,
  turn_count: Int,
  absent_count: Int,   // of locked sheets
  excused_count: Int,  // of locked sheets
  results: List<SheetResult>,
}

// `ticker_count` is how many students have ticked something on it.
pub data TaughtSheet { sheet: ListedSheet, ticker_count: Int }

pub data Teaching {
  join_code: Text,
  planned_problems: Int,
  student_count: Int,
  sheets: List<TaughtSheet>,
}

pub type Overview = tutor(Teaching) | student(Report)

export query overview(user: User, db: State, course_id: Text) -> Overview {
  match access.seat(db, user, course_id) {
    :tutor => :tutor(Teaching(db, user, course_id))
    :student => :student(Report(db, user, course_id, user.id))
  }
}

pub fn Report.new(db: State, user: User, course_id: Str, student_id: Str) -> Report {
  // It adds up that student's own credit on each of the course's sheets.
  claim if succeeds and access.sheets(db, user, course_id) returns listed {
    result.standing.credited == listed.sum(((id, _)) => credit.earned(db, (id, student_id)))
  }

  // What comes off their term is their own excused problems, and nobody else's.
  claim if succeeds and access.sheets(db, user, course_id) returns listed {
    result.standing.excused == listed.sum(((id, _)) => credit.excused(db, (id, student_id)))
  }

  // Each of its lines has their credit on that sheet.
  claim if succeeds {
    every line in result.results {
      line.credited == credit.earned(db, (line.sheet.id, student_id))
    }
  }

  course = access.course(db, user, course_id).details
  var weeks = List<Week>(), results = List<SheetResult>()
  in_course = access.sheets(db, user, course_id)
  for at, (sheet_id, sheet) in in_course {
    invariant weeks.sum(week => week.credited())
      == in_course[..at].sum(((id, _)) => credit.earned(db, (id, student_id)))
    invariant weeks.sum(week => week.excused())
      == in_course[..at].sum(((id, _)) => credit.excused(db, (id, student_id)))

    week = Week { sheet, entry: access.entry(db, user, sheet_id, student_id) }
    results.push(SheetResult(sheet_id, week))
    weeks.push(week)
  }

  Report {
    pass_percent: course.pass_percent,
    standing: Standing(course, weeks),
    turn_count: weeks.sum(week => week.entry.turns.size),
    absent_count: weeks.count(week => week.counts_as(:absent)),
    excused_count: weeks.count(week => week.counts_as(:excused)),
    results,
  }
}

fn SheetResult.new(sheet_id: Str, week: Week) -> SheetResult {
  SheetResult {
    sheet: ListedSheet(sheet_id, week.sheet),
    squares: week.entry.squares(week.sheet.details.problems),
    ticked: week.ticked(),
    credited: week.credited(),
    is_canceled: week.entry.is_canceled(),
    has_changed_tick: week.sheet.details.problems.any(
      it => week.entry.is_changed(week.sheet, it.id)
    ),
    attendance: week.entry.attendance,
  }
}

fn Teaching.new(db: State, user: User, course_id: Str) -> Teaching {
  course = access.taught_course(db, user, course_id)
  student_ids = access.student_ids(db, user, course_id)
  Teaching {
    join_code: course.join_code,
    planned_problems: course.details.planned_problems,
    student_count: student_ids.size,
    sheets: access.sheets(db, user, course_id).map(((sheet_id, sheet)) => TaughtSheet {
      sheet: ListedSheet(sheet_id, sheet),
      ticker_count: student_ids.count(id => {
        access.entry(db, user, sheet_id, id).count_ticked(sheet.details.problems) > 0
      }),
    }),
  }
}
