// The words in which claims speak of verdicts. None of this runs.
import ../share/progress { Turn }
import ./rules
import ./state { EntryKey, State }

// A turn that's still to come has no verdict.
pub spec fn verdict_of(turn: Turn?) -> Turn? {
  if turn is some(:called) { none } else { turn }
}

pub spec fn saved(db: State, key: EntryKey, problem_id: Int) -> Turn? {
  verdict_of(db.entry(key).turns.get(problem_id))
}

pub spec fn are_unchanged(before: State, after: State) -> Bool {
  every key: EntryKey, problem: Int { saved(after, key, problem) == saved(before, key, problem) }
}

pub spec fn differ_only_at(
  before: State,
  after: State,
  changed: EntryKey,
  problem_id: Int,
) -> Bool {
  every key: EntryKey, problem: Int {
    (key == changed and problem == problem_id)
      or saved(after, key, problem) == saved(before, key, problem)
  }
}
