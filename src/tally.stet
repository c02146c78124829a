// How many turns each student has had in a course. One that they're still waiting for counts, so
// that locking two sheets in a row doesn't call the same people twice.
import server/backend { User }
import ./access
import ./changes
import ./entry { Entry }
import ./state { Sheet, State }

pub type Tally { by_student: Map<Text, Int> = Map() }

pub fn Tally.empty() -> Tally { Tally {} }

pub fn Tally.new(db: State, user: User, sheets: [(Text, Sheet)]) -> Tally {
  claim if succeeds { result.counts(db, sheets) }

  var tally = Tally.empty()
  for (sheet_id, _) in sheets { tally.add(access.entries(db, user, sheet_id)) }
  tally
}

pub fn Tally.of(self, student_id: Str) -> Int { @by_student.get(student_id) else 0 }

// Adds one sheet's turns, or with a `sign` of -1, takes them off.
pub fn Tally.add(edit self, entries: Map<Text, Entry>, sign: Int = 1) {
  claim every id: Text {
    @of(id) == (old self).of(id) + sign * (entries.get(id)?.turns.size else 0)
  }

  for student_id, entry in entries {
    invariant every id: Text {
      @of(id)
        == (old self).of(id)
          + if _rest.has(id) { 0 } else { sign * (entries.get(id)?.turns.size else 0) }
    }

    @by_student.get_or_insert(student_id, 0) += sign * entry.turns.size
  }
}

pub spec fn Tally.counts(self, db: State, sheets: [(Text, Sheet)]) -> Bool {
  every id: Text { @of(id) == total(db, sheets, id) }
}

pub spec fn total(db: State, sheets: [(Text, Sheet)], student_id: Text) -> Int {
  sheets.sum(((sheet_id, _)) => saved_turns(db, sheet_id, student_id))
}

pub spec fn saved_turns(db: State, sheet_id: Text, student_id: Text) -> Int {
  db.entry((sheet_id, student_id)).turns.size
}

pub proof fn one_sheet_changed(
  before: State,
  after: State,
  sheets: [(Text, Sheet)],
  sheet_id: Text,
) {
  require sheets.all_distinct(listed => listed.0),
    changes.are_only_on_sheet(before, after, sheet_id)

  spec is_listed = any listed in sheets { listed.0 == sheet_id }
  claim every id: Text {
    total(after, sheets, id) - total(before, sheets, id)
      == if is_listed {
        saved_turns(after, sheet_id, id) - saved_turns(before, sheet_id, id)
      } else {
        0
      }
  }

  if sheets.size > 0 {
    one_sheet_changed(before, after, sheets[..sheets.size - 1], sheet_id)
  }
}
