// A class's stages: locking its sheet, finishing it and resuming it.
part class_presenters

import calls { Seen }
import server/backend { Tx, User }
import ../share/progress { Turn }
import ./access
import ./changes
import ./credit
import ./invariants
import ./lineup { Lineup }
import ./sheets { ListedSheet, ShownSheet }
import ./state { EntryKey, State }
import ./verdicts

// The course's other classes that have someone waiting, which would count as turns in this open
// sheet's draw.
export query unfinished(user: User, db: State, sheet_id: Text) -> List<ListedSheet> {
  course_id = access.sheet_to_change(db, user, sheet_id).course_id
  access.sheets(db, user, course_id)
    .filter(((id, _)) => access.entries(db, user, id).any((_, entry) => entry.is_waiting()))
    .map(((id, sheet)) => ListedSheet(id, sheet))
}

// `finishing` has the ids of the classes that the tutor chose to finish before the draw.
export mutation lock(
  user: User,
  edit db: State,
  edit tx: Tx,
  seen: Seen<ShownSheet>,
  finishing: List<Text>,
) {
  // It finishes the classes that were chosen, and no other sheet's stage or turns change.
  claim if succeeds {
    every id: Text {
      if finishing.has(id) {
        db.sheets.row(id)?.stage == :finished
      } else {
        id == seen.value.id or changes.leave_sheet_alone(old db, db, id)
      }
    }
  }

  claim if succeeds { db.sheets.row(seen.value.id)?.stage == :locked }
  claim if succeeds { verdicts.are_unchanged(old db, db) }
  claim if succeeds { changes.are_to_stages_and_lineups(old db, db, user.id) }

  sheet_id = seen.value.id
  sheet = access.sheet_to_change(db, user, sheet_id)
  seen.check_unchanged(ShownSheet(sheet_id, sheet))
  finish_each(edit db, user, sheet.course_id, Set.of(finishing))
  lock_and_draw(edit db, user, sheet_id, tx.new_id())
}

// This skips any class that has been finished meanwhile.
fn finish_each(edit db: State, user: User, course_id: Str, sheet_ids: Set<Text>) {
  claim if succeeds {
    changes.are_to_stages_and_lineups(old db, db, user.id) and verdicts.are_unchanged(old db, db)
  }

  claim if succeeds {
    every id: Text {
      if sheet_ids.has(id) {
        db.sheets.row(id)?.stage == :finished and (old db).sheets.row(id)?.stage != :open
      } else {
        changes.leave_sheet_alone(old db, db, id)
      }
    }
  }

  for id in sheet_ids {
    invariant changes.are_to_stages_and_lineups(old db, db, user.id)
      and verdicts.are_unchanged(old db, db)
    invariant every other: Text {
      if sheet_ids.has(other) and not _rest.has(other) {
        db.sheets.row(other)?.stage == :finished and (old db).sheets.row(other)?.stage != :open
      } else {
        changes.leave_sheet_alone(old db, db, other)
      }
    }

    sheet = access.taught_sheet(db, user, id)
    if sheet.course_id != course_id { fail calls.invalid("That class is in another course.") }
    if sheet.stage != :finished { finish(user, edit db, id) }
  }
}

// Those who weren't reached keep their credit, and it doesn't count as a turn.
export mutation finish(user: User, edit db: State, sheet_id: Text) {
  claim if succeeds { verdicts.are_unchanged(old db, db) }
  claim if succeeds { changes.are_to_one_lineup(old db, db, user.id, sheet_id) }
  claim if succeeds { changes.set_one_stage(old db, db, sheet_id, :finished) }

  var sheet = access.sheet_in_class(db, user, sheet_id)
  sheet.stage = :finished
  db.sheets.put(sheet_id, sheet)

  var lineup = Lineup.load_alone(db, user, sheet_id)
  lineup.stand_down((_, _) => true)
  lineup.save(edit db, user)
  prove if invariants.is_valid(old db) { invariants.has_one_presenter_each(db) }
  prove if invariants.is_valid(old db) { invariants.has_no_stray_calls(db) }
}

export mutation resume(user: User, edit db: State, edit tx: Tx, sheet_id: Text) {
  if access.taught_sheet(db, user, sheet_id).stage != :finished {
    fail calls.invalid("Only a finished class can be resumed.")
  }

  lock_and_draw(edit db, user, sheet_id, tx.new_id())
}

// Puts a sheet in its locked stage, whether it was open or finished, and draws its presenters.
fn lock_and_draw(edit db: State, user: User, sheet_id: Str, seed: Str) {
  claim if succeeds { verdicts.are_unchanged(old db, db) }
  claim if succeeds { changes.are_to_one_lineup(old db, db, user.id, sheet_id) }
  claim if succeeds { changes.set_one_stage(old db, db, sheet_id, :locked) }

  var sheet = access.taught_sheet(db, user, sheet_id)
  sheet.stage = :locked
  db.sheets.put(sheet_id, sheet)

  var lineup = Lineup.load(db, user, sheet_id)
  lineup.fill_vacancies(seed)
  lineup.save(edit db, user)
  prove if invariants.is_valid(old db) { invariants.has_one_presenter_each(db) }
  prove if invariants.is_valid(old db) { invariants.has_no_stray_calls(db) }
}
