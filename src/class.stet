// What the tutor does in class.
import calls { Seen }
import server/backend { Tx, User }
import ./access
import ./invariants
import ./lineup { Lineup }
import ./rules
import ./sheets { ShownSheet }
import ./state { State }

// One student at the board, for one problem.
pub data Slot { sheet_id: Text, problem_id: Int, student_id: Text }

export mutation lock(user: User, edit db: State, edit tx: Tx, seen: Seen<ShownSheet>) {
  sheet_id = seen.value.id
  seen.check_unchanged(ShownSheet(sheet_id, access.sheet_to_change(db, user, sheet_id)))
  begin(edit db, user, sheet_id, tx.new_id())
}

fn begin(edit db: State, user: User, sheet_id: Str, seed: Str) {
  claim if succeeds { invariants.stays_valid(old db, db) }
  claim if succeeds { rules.new_turns_are_on_sheets(old db, db) }

  var sheet = access.taught_sheet(db, user, sheet_id)
  sheet.stage = :locked
  db.sheets.put(sheet_id, sheet)

  var lineup = Lineup.load(db, user, sheet_id)
  lineup.fill_vacancies(seed)
  lineup.save(edit db, user)
}

// Calls a student of the tutor's choosing, in place of the one who was proposed.
export mutation call(user: User, edit db: State, slot: Slot) {
  claim if succeeds { invariants.stays_valid(old db, db) }
  claim if succeeds { rules.new_turns_are_on_sheets(old db, db) }

  var lineup = lineup_in_class(db, user, slot.sheet_id)
  check_on_sheet(lineup, slot.problem_id)
  if lineup.is_presented(slot.problem_id) {
    fail calls.invalid("That problem has already been presented.")
  }

  if not lineup.candidates(slot.problem_id).has(slot.student_id) {
    fail calls.invalid("Choose another student who ticked that problem, and whose ticks stand.")
  }

  lineup.call(slot.problem_id, slot.student_id)
  lineup.save(edit db, user)
}

// The slot names the student, so a screen that's out of date can't judge the wrong one.
export mutation record(user: User, edit db: State, edit tx: Tx, slot: Slot, has_held_up: Bool) {
  claim if succeeds { invariants.stays_valid(old db, db) }
  claim if succeeds { rules.new_turns_are_on_sheets(old db, db) }

  var lineup = lineup_in_class(db, user, slot.sheet_id)
  check_on_sheet(lineup, slot.problem_id)
  if lineup.turn(slot.problem_id, slot.student_id) is not some(:called) {
    fail calls.invalid("That student isn't waiting to present that problem, so nothing was saved.")
  }

  lineup.record(slot.problem_id, slot.student_id, has_held_up)
  lineup.fill_vacancies(tx.new_id())
  lineup.save(edit db, user)
}

export mutation undo(user: User, edit db: State, edit tx: Tx, slot: Slot) {
  claim if succeeds { rules.differ_only_in_turns(old db, db, user.id) }
  claim if succeeds { invariants.stays_valid(old db, db) }
  claim if succeeds { rules.new_turns_are_on_sheets(old db, db) }

  var lineup = lineup_in_class(db, user, slot.sheet_id)
  if lineup.turn(slot.problem_id, slot.student_id) is not some(:held_up | :unprepared) {
    fail calls.invalid("That has already been undone.")
  }

  lineup.undo(slot.problem_id, slot.student_id)
  lineup.fill_vacancies(tx.new_id())
  lineup.save(edit db, user)
}

// Those who weren't reached keep their credit, and it doesn't count as a turn.
export mutation finish(user: User, edit db: State, sheet_id: Text) {
  claim if succeeds { invariants.stays_valid(old db, db) }
  claim if succeeds { rules.new_turns_are_on_sheets(old db, db) }

  var sheet = access.sheet_in_class(db, user, sheet_id)
  sheet.stage = :finished
  db.sheets.put(sheet_id, sheet)

  var lineup = Lineup.load(db, user, sheet_id)
  lineup.stand_down((_, _) => true)
  lineup.save(edit db, user)
}

export mutation resume(user: User, edit db: State, edit tx: Tx, sheet_id: Text) {
  if access.taught_sheet(db, user, sheet_id).stage != :finished {
    fail calls.invalid("Only a finished class can be resumed.")
  }

  begin(edit db, user, sheet_id, tx.new_id())
}

fn lineup_in_class(db: State, user: User, sheet_id: Str) -> Lineup {
  _ = access.sheet_in_class(db, user, sheet_id)
  Lineup.load(db, user, sheet_id)
}

fn check_on_sheet(lineup: Lineup, problem_id: Int) {
  if not lineup.problem_ids.has(problem_id) {
    fail calls.invalid("That problem isn't on the sheet.")
  }
}
