// The words in which claims speak of credit. None of this runs.
import ./standing { Week }
import ./state { EntryKey, State }
import ./verdicts

// What one student earns on one sheet.
pub spec fn earned(db: State, key: EntryKey) -> Int {
  sheet = db.sheets.row(key.0) else return 0
  Week { sheet, entry: db.entry(key) }.credited()
}

// How many problems one sheet takes off one student's term.
pub spec fn excused(db: State, key: EntryKey) -> Int {
  sheet = db.sheets.row(key.0) else return 0
  is_excused = sheet.stage != :open and db.entry(key).attendance == :excused
  if is_excused { sheet.details.problems.size } else { 0 }
}

// If only one entry's attendance or verdicts change, every other entry earns what it did.
pub proof fn stays_elsewhere(before: State, after: State, changed: EntryKey) {
  require identical(before.sheets, after.sheets)
  require every key: EntryKey {
    before.entry(key).ticks == after.entry(key).ticks
      and (key == changed or before.entry(key).attendance == after.entry(key).attendance)
  }

  require every key: EntryKey, problem_id: Int {
    key == changed
      or verdicts.saved(after, key, problem_id) == verdicts.saved(before, key, problem_id)
  }

  claim every key: EntryKey {
    if key != changed { earned(after, key) == earned(before, key) }
  }
}
