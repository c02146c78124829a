// Setting a course's sheets, and reading them.
import calls { Edit, Seen }
import time
import server/backend { Tx, User }
import ../share/progress { Attendance, Stage }
import ../share/sheet_details { SheetDetails }
import ./access
import ./board { Board }
import ./state { Sheet, State }
import ./ticks { OwnProblem }

pub data ShownSheet { id: Text, course_id: Text, details: SheetDetails, stage: Stage }
pub data SheetPage { sheet: ShownSheet, course_title: Text, side: Side }

// What the user sees of a sheet, beside what the tutor wrote on it.
pub type Side = tutor(Board) | student(problems: List<OwnProblem>, attendance: Attendance)

pub data ListedSheet {
  key id: Text,
  title: Text,
  class_date: time.Date,
  stage: Stage,
  problem_count: Int,
}

pub fn ShownSheet.new(id: Str, sheet: Sheet) -> ShownSheet {
  ShownSheet { id, course_id: sheet.course_id, details: sheet.details, stage: sheet.stage }
}

pub fn ListedSheet.new(id: Str, sheet: Sheet) -> ListedSheet {
  SheetDetails { title, class_date, problems, .. } = sheet.details
  ListedSheet { id, title, class_date, stage: sheet.stage, problem_count: problems.size }
}

export query list(user: User, db: State, course_id: Text) -> List<ListedSheet> {
  access.sheets(db, user, course_id).map(((id, sheet)) => ListedSheet(id, sheet))
}

export query page(user: User, db: State, sheet_id: Text) -> SheetPage {
  claim if succeeds and result.side is :student(problems, _) {
    ticks.have_fit_figures(db, user, sheet_id, problems)
  }

  sheet = access.sheet(db, user, sheet_id)
  SheetPage {
    sheet: ShownSheet(sheet_id, sheet),
    course_title: access.course(db, user, sheet.course_id).details.title,
    side: match access.seat(db, user, sheet.course_id) {
      :tutor => :tutor(Board(db, user, sheet_id))
      :student => :student(
        ticks.own_problems(db, user, sheet_id),
        access.entry(db, user, sheet_id, user.id).attendance,
      )
    },
  }
}

export query to_edit(user: User, db: State, sheet_id: Text) -> SheetDetails {
  access.sheet_to_change(db, user, sheet_id).details
}

// Returns the new sheet's id.
export mutation add(
  user: User,
  edit db: State,
  edit tx: Tx,
  course_id: Text,
  details: SheetDetails,
) -> Text {
  _ = access.taught_course(db, user, course_id)
  id = tx.new_id()
  db.sheets.insert(id, Sheet { course_id, details })
  id
}

export mutation update(
  user: User,
  edit db: State,
  sheet_id: Text,
  change: Edit<SheetDetails>,
) -> SheetDetails {
  saved = access.sheet_to_change(db, user, sheet_id)
  sheet = saved.with_details(change.over(saved.details))
  db.sheets.put(sheet_id, sheet)
  sheet.details
}

export mutation delete(user: User, edit db: State, seen: Seen<ShownSheet>) {
  id = seen.value.id
  seen.check_unchanged(ShownSheet(id, access.sheet_to_change(db, user, id)))
  db.sheets.remove(id)
  _ = db.entries.remove_range(:under(id))
}
