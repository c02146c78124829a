// The words in which claims say what a change does to the verdicts, and so to credit.
import ../share/progress { Turn }
import ./rules
import ./standing { Week }
import ./state { EntryKey, State }

// A turn that's still to come has no verdict.
pub spec fn verdict_of(turn: Turn?) -> Turn? {
  if turn is some(:called) { none } else { turn }
}

pub spec fn saved(db: State, key: EntryKey, problem_id: Int) -> Turn? {
  verdict_of(db.entry(key).turns.get(problem_id))
}

pub spec fn are_unchanged(before: State, after: State) -> Bool {
  every key: EntryKey, problem: Int { saved(after, key, problem) == saved(before, key, problem) }
}

pub spec fn differ_only_at(
  before: State,
  after: State,
  changed: EntryKey,
  problem_id: Int,
) -> Bool {
  every key: EntryKey, problem: Int {
    (key == changed and problem == problem_id)
      or saved(after, key, problem) == saved(before, key, problem)
  }
}

// What one student earns on one sheet.
pub spec fn credit(db: State, key: EntryKey) -> Int {
  sheet = db.sheets.row(key.0) else return 0
  Week { sheet, entry: db.entry(key) }.credited()
}

// How many problems one sheet takes off one student's term.
pub spec fn excused(db: State, key: EntryKey) -> Int {
  sheet = db.sheets.row(key.0) else return 0
  is_excused = sheet.stage != :open and db.entry(key).attendance == :excused
  if is_excused { sheet.details.problems.size } else { 0 }
}

pub proof fn other_credit_stays(before: State, after: State, changed: EntryKey, problem_id: Int) {
  require identical(before.sheets, after.sheets)
  require every key: EntryKey {
    before.entry(key).ticks == after.entry(key).ticks
      and (key == changed or before.entry(key).attendance == after.entry(key).attendance)
  }

  require differ_only_at(before, after, changed, problem_id)
  claim every key: EntryKey {
    if key != changed { credit(after, key) == credit(before, key) }
  }
}
