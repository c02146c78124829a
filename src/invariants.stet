// What's true of the saved turns between any two changes. The specs say it of all the rows, and the
// other functions test it of those that a change touched.
import ./changes
import ./state { EntryKey, State }

pub spec fn is_valid(db: State) -> Bool {
  opaque
  has_one_presenter_each(db) and has_no_stray_calls(db)
}

pub proof fn new_state_is_valid() { claim is_valid(State {}) }

pub spec fn stays_valid(before: State, after: State) -> Bool {
  if is_valid(before) { is_valid(after) }
}

pub proof fn removing_turns_is_safe(before: State, after: State) {
  require identical(before.sheets, after.sheets), identical(before.enrollments, after.enrollments)
  require every key: EntryKey, problem_id: Int {
    if after.entry(key).turns.get(problem_id) is some(turn) {
      before.entry(key).turns.get(problem_id) == turn
    }
  }

  claim stays_valid(before, after) and changes.give_no_turn_off_sheet(before, after)
}

pub fn are_all_rows_valid(db: State) -> Bool {
  claim if result { is_valid(db) }

  db.entries.keys_in(:all).all(key => presents_alone(db, key) and is_entry_in_order(db, key))
}

// ## A problem has one presenter at a time

pub spec fn has_one_presenter_each(db: State) -> Bool {
  every one: EntryKey, other: EntryKey, problem_id: Int { not clash(db, one, other, problem_id) }
}

spec fn clash(db: State, one: EntryKey, other: EntryKey, problem_id: Int) -> Bool {
  one != other
    and one.0 == other.0
    and db.entry(one).turns.get(problem_id) is some(:called | :held_up)
    and db.entry(other).turns.get(problem_id) is some(:called | :held_up)
}

pub fn one_presenter_each(before: State, after: State) -> Bool {
  after.entries.all_changes(before.entries, (key, _, _) => presents_alone(after, key))
}

fn presents_alone(db: State, key: EntryKey) -> Bool {
  claim if result {
    every other: EntryKey, problem_id: Int { not clash(db, key, other, problem_id) }
  }

  db.entry_ignoring_privacy(key).turns.all((problem_id, turn) => {
    turn == :unprepared or db.entries.keys_in(:under(key.0)).all(other => {
      other == key
        or db.entry_ignoring_privacy(other).turns.get(problem_id) is none | some(:unprepared)
    })
  })
}

// ## Whoever is waiting to present is still in the course, and their class is under way

pub spec fn has_no_stray_calls(db: State) -> Bool {
  every key: EntryKey { is_in_order(db, key) }
}

pub spec fn is_in_order(db: State, key: EntryKey) -> Bool {
  every problem_id: Int {
    if db.entry(key).turns.get(problem_id) is some(:called) {
      db.sheets.row(key.0) is some(sheet)
        and sheet.stage == :locked
        and db.enrollments.row((sheet.course_id, key.1))?.is_removed == false
    }
  }
}

// A change to any of three tables could break this.
pub fn no_stray_calls(before: State, after: State) -> Bool {
  after.entries.all_changes(before.entries, (key, _, _) => is_entry_in_order(after, key))
    and after.sheets.all_changes(before.sheets, (id, _, _) => is_sheet_in_order(after, id))
    and after.enrollments.all_changes(before.enrollments, (key, _, _) => {
      is_student_in_order(after, key.0, key.1)
    })
}

fn is_entry_in_order(db: State, key: EntryKey) -> Bool {
  claim result == is_in_order(db, key)

  if not db.entry_ignoring_privacy(key).is_waiting() { return true }
  sheet = db.sheets.get(key.0) else return false
  sheet.stage == :locked and db.is_student(sheet.course_id, key.1)
}

fn is_sheet_in_order(db: State, sheet_id: Text) -> Bool {
  claim if result {
    every key: EntryKey {
      if key.0 == sheet_id { is_in_order(db, key) }
    }
  }

  db.entries.keys_in(:under(sheet_id)).all(key => is_entry_in_order(db, key))
}

fn is_student_in_order(db: State, course_id: Text, student_id: Text) -> Bool {
  claim if result {
    every key: EntryKey {
      if db.sheets.row(key.0)?.course_id == course_id and key.1 == student_id {
        is_in_order(db, key)
      }
    }
  }

  sheet_ids = db.sheets.all_with_key(it => it.course, course_id).keys()
  sheet_ids.all(sheet_id => is_entry_in_order(db, (sheet_id, student_id)))
}
