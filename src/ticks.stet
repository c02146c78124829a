// A student's own ticks.
import calls
import server/backend { User }
import ../share/progress { Turn }
import ../share/sheet_details { Problem }
import ./access
import ./invariants
import ./rules
import ./state { State }

pub data OwnProblem { problem: Problem, is_ticked: Bool, turn: Turn? }

pub fn own_problems(db: State, user: User, sheet_id: Str) -> List<OwnProblem> {
  entry = access.entry(db, user, sheet_id, user.id)
  access.sheet(db, user, sheet_id).details.problems.map(problem => OwnProblem {
    problem,
    is_ticked: entry.ticks.has(problem.id),
    turn: entry.turns.get(problem.id),
  })
}

// This takes the new value and doesn't toggle, since the student's screen may be out of date.
export mutation set(user: User, edit db: State, sheet_id: Text, problem_id: Int, is_ticked: Bool) {
  // It saves just what the student asked for, and leaves their other ticks alone.
  claim if succeeds {
    every id: Int {
      has_tick(db, user, sheet_id, id)
        == if id == problem_id { is_ticked } else { has_tick(old db, user, sheet_id, id) }
    }
  }

  claim if succeeds { invariants.stays_valid(old db, db) }

  sheet = access.sheet_to_tick(db, user, sheet_id)
  if not sheet.details.has_problem(problem_id) {
    fail calls.invalid("That problem is no longer on the sheet.")
  }

  entry = access.entry(db, user, sheet_id, user.id)
  db.put_entry(sheet_id, user.id, entry.with_tick(problem_id, is_ticked))
  proof invariants.removing_turns_is_safe(old db, db)
}

spec fn has_tick(db: State, user: User, sheet_id: Str, problem_id: Int) -> Bool {
  rules.inside(db.entries.row((sheet_id, user.id))).ticks.has(problem_id)
}
