// A student's own ticks.
import calls
import server/backend { User }
import ../share/progress { Turn }
import ../share/sheet_details { Problem }
import ./access
import ./figures { Figure }
import ./invariants
import ./rules
import ./state { EntryKey, State }

// `is_changed` says that its text has changed since the student ticked or confirmed it.
pub data OwnProblem {
  problem: Problem,
  revision: Size,
  is_ticked: Bool,
  is_changed: Bool,
  turn: Turn?,
  figure: Figure?,
}

pub fn own_problems(db: State, user: User, sheet_id: Str) -> List<OwnProblem> {
  claim if succeeds {
    every own in result {
      own.is_changed == has_changed_tick(db, user, sheet_id, own.problem.id)
    }
  }

  claim if succeeds { have_fit_figures(db, user, sheet_id, result) }

  entry = access.entry(db, user, sheet_id, user.id)
  sheet = access.sheet(db, user, sheet_id)
  shown_figures = figures.for_student(db, user, sheet_id)
  sheet.details.problems.map(problem => OwnProblem {
    problem,
    revision: sheet.revision(problem.id),
    is_ticked: entry.ticks.has(problem.id),
    is_changed: entry.is_changed(sheet, problem.id),
    turn: entry.turns.get(problem.id),
    figure: shown_figures.get(problem.id),
  })
}

// This takes the new value and doesn't toggle, since the student's screen may be out of date.
// `revision` is that of the text which their screen showed. Ticking again confirms a tick.
export mutation set(
  user: User,
  edit db: State,
  sheet_id: Text,
  problem_id: Int,
  is_ticked: Bool,
  revision: Size,
) {
  // It saves just what the student asked for, and leaves their other ticks alone.
  claim if succeeds {
    every id: Int {
      has_tick(db, user, sheet_id, id)
        == if id == problem_id { is_ticked } else { has_tick(old db, user, sheet_id, id) }
    }
  }

  // The tick counts as changed just if their screen showed an older text, and no other is affected.
  claim if succeeds and db.sheets.row(sheet_id) is some(its_sheet) {
    every id: Int {
      has_changed_tick(db, user, sheet_id, id)
        == if id == problem_id {
          is_ticked and revision < its_sheet.revision(id)
        } else {
          has_changed_tick(old db, user, sheet_id, id)
        }
    }
  }

  // What the proofs in `State.rules` need to know.
  claim if succeeds { invariants.stays_valid(old db, db) }
  claim if succeeds { names_only_saved_texts(old db, db, (sheet_id, user.id)) }

  sheet = access.sheet_to_tick(db, user, sheet_id)
  if not sheet.details.has_problem(problem_id) {
    fail calls.invalid("That problem is no longer on the sheet.")
  }

  // Otherwise a later edit could bring the text up to that revision, and pass for the one ticked.
  if revision > sheet.revision(problem_id) {
    fail calls.invalid("That problem's text isn't the one that's saved. Reload the page.")
  }

  entry = access.entry(db, user, sheet_id, user.id)
  db.put_entry(sheet_id, user.id, entry.with_tick(problem_id, is_ticked, revision))
  proof invariants.removing_turns_is_safe(old db, db)
}

pub spec fn have_fit_figures(db: State, user: User, sheet_id: Str, problems: [OwnProblem]) -> Bool {
  every own in problems {
    if own.figure is some(figure) {
      figures.is_fit_to_send(db, user.id, sheet_id, own.problem.id, figure)
    }
  }
}

spec fn has_tick(db: State, user: User, sheet_id: Str, problem_id: Int) -> Bool {
  db.entry((sheet_id, user.id)).ticks.has(problem_id)
}

spec fn has_changed_tick(db: State, user: User, sheet_id: Str, problem_id: Int) -> Bool {
  db.sheets.row(sheet_id) is some(sheet)
    and db.entry((sheet_id, user.id)).is_changed(sheet, problem_id)
}

spec fn names_only_saved_texts(before: State, after: State, key: EntryKey) -> Bool {
  after.sheets.row(key.0) is some(sheet) and every id: Int {
    if after.entry(key).revisions.get(id) is some(revision) {
      revision == before.entry(key).revision(id) or revision <= sheet.revision(id)
    }
  }
}
