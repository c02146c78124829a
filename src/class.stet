// What the tutor does in class.
import calls { Seen }
import server/backend { Tx, User }
import ./access
import ./presenters
import ./sheets { ShownSheet }
import ./state { State }

// One student at the board, for one problem.
pub data Slot { sheet_id: Text, problem_id: Int, student_id: Text }

export mutation lock(user: User, edit db: State, edit tx: Tx, seen: Seen<ShownSheet>) {
  sheet_id = seen.value.id
  var sheet = access.sheet_to_change(db, user, sheet_id)
  seen.check_unchanged(ShownSheet(sheet_id, sheet))
  sheet.stage = :locked
  db.sheets.put(sheet_id, sheet)
  presenters.fill_vacancies(edit db, user, sheet_id, tx.new_id())
}

// Calls a student of the tutor's choosing, in place of the one who was proposed.
export mutation call(user: User, edit db: State, slot: Slot) {
  Slot { sheet_id, problem_id, student_id } = slot
  sheet = access.sheet_in_class(db, user, sheet_id)
  entries = access.entries(db, user, sheet_id)
  if not presenters.candidates(db, sheet.course_id, entries, problem_id).has(student_id) {
    fail calls.invalid(
      "Choose another student who ticked that problem, and whose ticks still stand."
    )
  }

  presenters.call(edit db, user, sheet_id, problem_id, student_id)
}
