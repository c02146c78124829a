// The words in which claims say how far a change to the saved data reaches. None of this runs.
import ../share/progress { Stage }
import ./invariants
import ./state { EntryKey, Sheet, State }

// ## Kinds of change
// A tutor's mutation claims one of these, which is what the proofs in `State.rules` need to know.

// Entries change only on this sheet, and only in their turns.
pub spec fn are_to_one_lineup(before: State, after: State, tutor_id: Str, sheet_id: Str) -> Bool {
  are_only_on_sheet(before, after, sheet_id)
    and are_only_to_turns(before, after, tutor_id)
    and keep_turns_valid(before, after)
}

// Any number of the tutor's sheets are locked or finished, and entries change only in their turns.
pub spec fn are_to_stages_and_lineups(before: State, after: State, tutor_id: Str) -> Bool {
  are_only_to_turns(before, after, tutor_id)
    and keep_turns_valid(before, after)
    and every id: Text {
      identical(after.sheets.row(id), before.sheets.row(id))
        or (before.sheets.row(id) is some(earlier)
          and after.sheets.row(id) is some(later)
          and before.is_tutor(earlier.course_id, tutor_id)
          and later.stage != :open
          and identical(later, Sheet { ..earlier, stage: later.stage }))
    }
}

// Entries change only on the tutor's sheets, and no turn changes on an open one.
pub spec fn are_to_taught_entries(before: State, after: State, tutor_id: Str) -> Bool {
  keep_turns_valid(before, after) and every key: EntryKey {
    identical(before.entries.row(key), after.entries.row(key))
      or (after.sheets.row(key.0) is some(sheet)
        and before.is_tutor(sheet.course_id, tutor_id)
        and (sheet.stage != :open or before.entry(key).turns == after.entry(key).turns))
  }
}

// ## Entries

// An entry that changes keeps all but its turns, and is on a sheet that the tutor has locked.
pub spec fn are_only_to_turns(before: State, after: State, tutor_id: Str) -> Bool {
  every key: EntryKey {
    if not identical(before.entries.row(key), after.entries.row(key)) {
      before.entry(key).ticks == after.entry(key).ticks
        and identical(before.entry(key).revisions, after.entry(key).revisions)
        and before.entry(key).attendance == after.entry(key).attendance
        and after.sheets.row(key.0) is some(sheet)
        and sheet.stage != :open
        and before.is_tutor(sheet.course_id, tutor_id)
    }
  }
}

pub spec fn are_only_on_sheet(before: State, after: State, sheet_id: Str) -> Bool {
  every key: EntryKey {
    key.0 == sheet_id or identical(before.entries.row(key), after.entries.row(key))
  }
}

spec fn keep_turns_valid(before: State, after: State) -> Bool {
  give_no_turn_off_sheet(before, after) and invariants.stays_valid(before, after)
}

// Each turn that's new or different is for a problem that's on its sheet.
pub spec fn give_no_turn_off_sheet(before: State, after: State) -> Bool {
  every key: EntryKey, problem_id: Int {
    if after.entry(key).turns.get(problem_id) is some(turn)
        and before.entry(key).turns.get(problem_id) != turn {
      after.sheets.row(key.0) is some(sheet) and sheet.details.has_problem(problem_id)
    }
  }
}

// The entry may gain turns, but has all those that it had.
pub spec fn keep_turns_of(before: State, after: State, key: EntryKey) -> Bool {
  every problem_id: Int {
    if before.entry(key).turns.get(problem_id) is some(turn) {
      after.entry(key).turns.get(problem_id) == turn
    }
  }
}

// ## Sheets

// Neither the sheet nor any of its entries changes.
pub spec fn leave_sheet_alone(before: State, after: State, sheet_id: Text) -> Bool {
  identical(before.sheets.row(sheet_id), after.sheets.row(sheet_id)) and every student_id: Text {
    identical(before.entries.row((sheet_id, student_id)), after.entries.row((sheet_id, student_id)))
  }
}

// The sheet has this stage, and nothing else about it or any other sheet changes.
pub spec fn set_one_stage(before: State, after: State, sheet_id: Text, stage: Stage) -> Bool {
  before.sheets.row(sheet_id) is some(earlier)
    and identical(after.sheets.row(sheet_id), some(Sheet { ..earlier, stage }))
    and every id: Text {
      id == sheet_id or identical(after.sheets.row(id), before.sheets.row(id))
    }
}
