// Calling presenters in a class that's under way, and their verdicts. It's a part of class.stet so
// that its exports have addresses such as /_calls/class/record.
part of class

// One student at the board, for one problem.
pub data Slot { sheet_id: Text, problem_id: Int, student_id: Text }

spec fn Slot.key(self) -> EntryKey { (@sheet_id, @student_id) }

// Calls a student of the tutor's choosing, in place of the one who was proposed.
export mutation call(user: User, edit db: State, slot: Slot) {
  claim if succeeds {
    changes.are_to_one_lineup(old db, db, user.id, slot.sheet_id)
  }

  var lineup = lineup_in_class(db, user, slot.sheet_id)
  check_on_sheet(lineup, slot.problem_id)
  if lineup.is_presented(slot.problem_id) {
    fail calls.invalid("That problem has already been presented.")
  }

  if not lineup.candidates(slot.problem_id).has(slot.student_id) {
    fail calls.invalid(
      "Choose another student who ticked that problem, is present, and whose ticks stand."
    )
  }

  lineup.call(slot.problem_id, slot.student_id)
  lineup.save(edit db, user)
}

// The slot names the student, so a screen that's out of date can't judge the wrong one.
export mutation record(user: User, edit db: State, edit tx: Tx, slot: Slot, has_held_up: Bool) {
  spec verdict = if has_held_up { Turn.held_up } else { Turn.unprepared }
  claim if succeeds { verdicts.saved(db, slot.key(), slot.problem_id) == verdict }
  claim if succeeds {
    credit.earned(db, slot.key()) == if has_held_up { credit.earned(old db, slot.key()) } else { 0 }
  }

  claim if succeeds { affects_only(slot, old db, db) }
  claim if succeeds {
    changes.are_to_one_lineup(old db, db, user.id, slot.sheet_id)
  }

  var lineup = lineup_in_class(db, user, slot.sheet_id)
  check_on_sheet(lineup, slot.problem_id)
  if lineup.turn(slot.problem_id, slot.student_id) is not some(:called) {
    fail calls.invalid("That student isn't waiting to present that problem, so nothing was saved.")
  }

  lineup.record(slot.problem_id, slot.student_id, has_held_up)
  lineup.fill_vacancies(tx.new_id())
  lineup.save(edit db, user)

  // This is the only new verdict, it alone decides their credit, and it leaves no stray call.
  prove verdicts.differ_only_at(old db, db, slot.key(), slot.problem_id)
  prove db.entry(slot.key()).is_canceled() == not has_held_up
  prove every key: EntryKey {
    if invariants.is_in_order(old db, key) { invariants.is_in_order(db, key) }
  }

  proof credit.stays_elsewhere(old db, db, slot.key())
}

// `has_held_up` is the verdict that the tutor saw, so a late call can't take back a different one.
export mutation undo(user: User, edit db: State, edit tx: Tx, slot: Slot, has_held_up: Bool) {
  spec verdict = if has_held_up { Turn.held_up } else { Turn.unprepared }
  claim if succeeds {
    verdicts.saved(old db, slot.key(), slot.problem_id) == verdict
  }

  claim if succeeds { verdicts.saved(db, slot.key(), slot.problem_id) is none }
  claim if succeeds { affects_only(slot, old db, db) }
  claim if succeeds {
    changes.are_to_one_lineup(old db, db, user.id, slot.sheet_id)
  }

  _ = access.sheet_in_class(db, user, slot.sheet_id)
  take_back_verdict(edit db, user, slot, has_held_up)
  call_back(edit db, user, slot, tx.new_id())
  proof credit.stays_elsewhere(old db, db, slot.key())
}

fn take_back_verdict(edit db: State, user: User, slot: Slot, has_held_up: Bool) {
  proved require db.sheets.row(slot.sheet_id) is some(sheet)
    and sheet.stage == :locked
    and db.is_tutor(sheet.course_id, user.id)
  claim if succeeds { verdicts.saved(db, slot.key(), slot.problem_id) is none }
  claim if succeeds {
    verdicts.differ_only_at(old db, db, slot.key(), slot.problem_id)
  }

  claim if succeeds {
    changes.are_to_one_lineup(old db, db, user.id, slot.sheet_id)
  }

  entry = access.entry(db, user, slot.sheet_id, slot.student_id)
  turn = entry.turns.get(slot.problem_id)
  if turn is not some(:held_up | :unprepared) {
    fail calls.invalid("That has already been undone.")
  }

  if (turn is some(:held_up)) != has_held_up {
    fail calls.invalid("That verdict has been changed since, so nothing was undone.")
  }

  undone = entry.without_turns((id, _) => id == slot.problem_id)
  db.overwrite_entry(slot.sheet_id, slot.student_id, undone)
  proof invariants.removing_turns_is_safe(old db, db)
}

fn call_back(edit db: State, user: User, slot: Slot, seed: Str) {
  claim if succeeds { verdicts.are_unchanged(old db, db) }
  claim if succeeds {
    changes.are_to_one_lineup(old db, db, user.id, slot.sheet_id)
  }

  var lineup = lineup_in_class(db, user, slot.sheet_id)
  lineup.call_back(slot.problem_id, slot.student_id)
  lineup.fill_vacancies(seed)
  lineup.save(edit db, user)
}

fn lineup_in_class(db: State, user: User, sheet_id: Str) -> Lineup {
  _ = access.sheet_in_class(db, user, sheet_id)
  Lineup.load(db, user, sheet_id)
}

fn check_on_sheet(lineup: Lineup, problem_id: Int) {
  if not lineup.problem_ids.has(problem_id) {
    fail calls.invalid("That problem isn't on the sheet.")
  }
}

// Other sheets are just as they were, and so are all the other verdicts and everyone else's credit.
spec fn affects_only(slot: Slot, before: State, after: State) -> Bool {
  identical(before.sheets, after.sheets)
    and changes.are_only_on_sheet(before, after, slot.sheet_id)
    and verdicts.differ_only_at(before, after, slot.key(), slot.problem_id)
    and every key: EntryKey {
      if key != slot.key() { credit.earned(after, key) == credit.earned(before, key) }
    }
}
