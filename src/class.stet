// What the tutor does in class.
import calls { Seen }
import server/backend { Tx, User }
import ../share/progress { Stage, Turn }
import ./access
import ./changes
import ./credit
import ./invariants
import ./lineup { Lineup }
import ./sheets { ListedSheet, ShownSheet }
import ./state { EntryKey, Sheet, State }
import ./tally { Tally }
import ./verdicts

// One student at the board, for one problem.
pub data Slot { sheet_id: Text, problem_id: Int, student_id: Text }

spec fn Slot.key(self) -> EntryKey { (@sheet_id, @student_id) }

// Other sheets are just as they were, and so are all the other verdicts and everyone else's credit.
spec fn affects_only(slot: Slot, before: State, after: State) -> Bool {
  identical(before.sheets, after.sheets)
    and changes.are_only_on_sheet(before, after, slot.sheet_id)
    and verdicts.differ_only_at(before, after, slot.key(), slot.problem_id)
    and every key: EntryKey {
      if key != slot.key() { credit.earned(after, key) == credit.earned(before, key) }
    }
}

// The course's other classes that have someone waiting, which would count as turns in this open
// sheet's draw.
export query unfinished(user: User, db: State, sheet_id: Text) -> List<ListedSheet> {
  course_id = access.sheet_to_change(db, user, sheet_id).course_id
  access.sheets(db, user, course_id)
    .filter(((id, _)) => access.entries(db, user, id).any((_, entry) => entry.is_waiting()))
    .map(((id, sheet)) => ListedSheet(id, sheet))
}

// `finishing` has the ids of the classes that the tutor chose to finish before the draw.
export mutation lock(
  user: User,
  edit db: State,
  edit tx: Tx,
  seen: Seen<ShownSheet>,
  finishing: List<Text>,
) {
  // It finishes the classes that were chosen, and no other sheet's stage or turns change.
  claim if succeeds {
    every id: Text {
      if finishing.has(id) {
        db.sheets.row(id)?.stage == :finished
      } else {
        id == seen.value.id or changes.leave_sheet_alone(old db, db, id)
      }
    }
  }

  claim if succeeds { db.sheets.row(seen.value.id)?.stage == :locked }
  claim if succeeds { verdicts.are_unchanged(old db, db) }
  claim if succeeds { changes.are_to_stages_and_lineups(old db, db, user.id) }

  sheet_id = seen.value.id
  sheet = access.sheet_to_change(db, user, sheet_id)
  seen.check_unchanged(ShownSheet(sheet_id, sheet))
  finish_each(edit db, user, sheet.course_id, Set.of(finishing))
  begin(edit db, user, sheet_id, tx.new_id())
}

// This skips any class that has been finished meanwhile.
fn finish_each(edit db: State, user: User, course_id: Str, sheet_ids: Set<Text>) {
  claim if succeeds {
    changes.are_to_stages_and_lineups(old db, db, user.id) and verdicts.are_unchanged(old db, db)
  }

  claim if succeeds {
    every id: Text {
      if sheet_ids.has(id) {
        db.sheets.row(id)?.stage == :finished and (old db).sheets.row(id)?.stage != :open
      } else {
        changes.leave_sheet_alone(old db, db, id)
      }
    }
  }

  for id in sheet_ids {
    invariant changes.are_to_stages_and_lineups(old db, db, user.id)
      and verdicts.are_unchanged(old db, db)
    invariant every other: Text {
      if sheet_ids.has(other) and not _rest.has(other) {
        db.sheets.row(other)?.stage == :finished and (old db).sheets.row(other)?.stage != :open
      } else {
        changes.leave_sheet_alone(old db, db, other)
      }
    }

    sheet = access.taught_sheet(db, user, id)
    if sheet.course_id != course_id { fail calls.invalid("That class is in another course.") }
    if sheet.stage != :finished { end(edit db, user, id) }
  }
}

fn begin(edit db: State, user: User, sheet_id: Str, seed: Str) {
  claim if succeeds { verdicts.are_unchanged(old db, db) }
  claim if succeeds { changes.are_to_one_lineup(old db, db, user.id, sheet_id) }
  claim if succeeds { changes.set_one_stage(old db, db, sheet_id, :locked) }

  var sheet = access.taught_sheet(db, user, sheet_id)
  sheet.stage = :locked
  db.sheets.put(sheet_id, sheet)

  var lineup = Lineup.load(db, user, sheet_id)
  lineup.fill_vacancies(seed)
  lineup.save(edit db, user)
}

// Calls a student of the tutor's choosing, in place of the one who was proposed.
export mutation call(user: User, edit db: State, slot: Slot) {
  claim if succeeds {
    changes.are_to_one_lineup(old db, db, user.id, slot.sheet_id)
  }

  var lineup = lineup_in_class(db, user, slot.sheet_id)
  check_on_sheet(lineup, slot.problem_id)
  if lineup.is_presented(slot.problem_id) {
    fail calls.invalid("That problem has already been presented.")
  }

  if not lineup.candidates(slot.problem_id).has(slot.student_id) {
    fail calls.invalid(
      "Choose another student who ticked that problem, is present, and whose ticks stand."
    )
  }

  lineup.call(slot.problem_id, slot.student_id)
  lineup.save(edit db, user)
}

// The slot names the student, so a screen that's out of date can't judge the wrong one.
export mutation record(user: User, edit db: State, edit tx: Tx, slot: Slot, has_held_up: Bool) {
  spec verdict = if has_held_up { Turn.held_up } else { Turn.unprepared }
  claim if succeeds { verdicts.saved(db, slot.key(), slot.problem_id) == verdict }
  claim if succeeds {
    credit.earned(db, slot.key()) == if has_held_up { credit.earned(old db, slot.key()) } else { 0 }
  }

  claim if succeeds { affects_only(slot, old db, db) }
  claim if succeeds {
    changes.are_to_one_lineup(old db, db, user.id, slot.sheet_id)
  }

  var lineup = lineup_in_class(db, user, slot.sheet_id)
  check_on_sheet(lineup, slot.problem_id)
  if lineup.turn(slot.problem_id, slot.student_id) is not some(:called) {
    fail calls.invalid("That student isn't waiting to present that problem, so nothing was saved.")
  }

  lineup.record(slot.problem_id, slot.student_id, has_held_up)
  lineup.fill_vacancies(tx.new_id())
  lineup.save(edit db, user)
  proof credit.stays_elsewhere(old db, db, slot.key())
}

// `has_held_up` is the verdict that the tutor saw, so a late call can't take back a different one.
export mutation undo(user: User, edit db: State, edit tx: Tx, slot: Slot, has_held_up: Bool) {
  spec verdict = if has_held_up { Turn.held_up } else { Turn.unprepared }
  claim if succeeds {
    verdicts.saved(old db, slot.key(), slot.problem_id) == verdict
  }

  claim if succeeds { verdicts.saved(db, slot.key(), slot.problem_id) is none }
  claim if succeeds { affects_only(slot, old db, db) }
  claim if succeeds {
    changes.are_to_one_lineup(old db, db, user.id, slot.sheet_id)
  }

  _ = access.sheet_in_class(db, user, slot.sheet_id)
  take_back_verdict(edit db, user, slot, has_held_up)
  call_back(edit db, user, slot, tx.new_id())
  proof credit.stays_elsewhere(old db, db, slot.key())
}

fn take_back_verdict(edit db: State, user: User, slot: Slot, has_held_up: Bool) {
  proved require db.sheets.row(slot.sheet_id) is some(sheet)
    and sheet.stage == :locked
    and db.is_tutor(sheet.course_id, user.id)
  claim if succeeds { verdicts.saved(db, slot.key(), slot.problem_id) is none }
  claim if succeeds {
    verdicts.differ_only_at(old db, db, slot.key(), slot.problem_id)
  }

  claim if succeeds {
    changes.are_to_one_lineup(old db, db, user.id, slot.sheet_id)
  }

  entry = access.entry(db, user, slot.sheet_id, slot.student_id)
  turn = entry.turns.get(slot.problem_id)
  if turn is not some(:held_up | :unprepared) {
    fail calls.invalid("That has already been undone.")
  }

  if (turn is some(:held_up)) != has_held_up {
    fail calls.invalid("That verdict has been changed since, so nothing was undone.")
  }

  undone = entry.without_turns((id, _) => id == slot.problem_id)
  db.overwrite_entry(slot.sheet_id, slot.student_id, undone)
  proof invariants.removing_turns_is_safe(old db, db)
}

fn call_back(edit db: State, user: User, slot: Slot, seed: Str) {
  claim if succeeds { verdicts.are_unchanged(old db, db) }
  claim if succeeds {
    changes.are_to_one_lineup(old db, db, user.id, slot.sheet_id)
  }

  var lineup = lineup_in_class(db, user, slot.sheet_id)
  lineup.call_back(slot.problem_id, slot.student_id)
  lineup.fill_vacancies(seed)
  lineup.save(edit db, user)
}

export mutation finish(user: User, edit db: State, sheet_id: Text) { end(edit db, user, sheet_id) }

// Those who weren't reached keep their credit, and it doesn't count as a turn.
fn end(edit db: State, user: User, sheet_id: Text) {
  claim if succeeds { verdicts.are_unchanged(old db, db) }
  claim if succeeds { changes.are_to_one_lineup(old db, db, user.id, sheet_id) }
  claim if succeeds { changes.set_one_stage(old db, db, sheet_id, :finished) }

  var sheet = access.sheet_in_class(db, user, sheet_id)
  sheet.stage = :finished
  db.sheets.put(sheet_id, sheet)

  // Nobody is drawn, so this needn't count the course's turns, which a lock would do for each
  // class.
  var lineup = Lineup.load_with(db, user, sheet_id, Tally(db, user, [(sheet_id, sheet)]))
  lineup.stand_down((_, _) => true)
  lineup.save(edit db, user)
}

export mutation resume(user: User, edit db: State, edit tx: Tx, sheet_id: Text) {
  if access.taught_sheet(db, user, sheet_id).stage != :finished {
    fail calls.invalid("Only a finished class can be resumed.")
  }

  begin(edit db, user, sheet_id, tx.new_id())
}

fn lineup_in_class(db: State, user: User, sheet_id: Str) -> Lineup {
  _ = access.sheet_in_class(db, user, sheet_id)
  Lineup.load(db, user, sheet_id)
}

fn check_on_sheet(lineup: Lineup, problem_id: Int) {
  if not lineup.problem_ids.has(problem_id) {
    fail calls.invalid("That problem isn't on the sheet.")
  }
}
