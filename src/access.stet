// Who may see and do what. Queries and mutations get their rows from these functions, and don't
// test the user themselves.
//
// The one exception is `figures.for_student`. It asks here whether the user is a student, but then
// reads the whole class's enrollments and ticks itself, since no function here may hand those to a
// student. It gives out only counts.
import calls
import server/backend { User }
import server/private_rows
import ./entry { Entry }
import ./join_code
import ./roles { Role }
import ./rules
import ./state { Course, Enrollment, Sheet, State }

// What a user is in one course.
pub type Seat = tutor | student

// An outsider gets the same answer as for a course that doesn't exist.
pub fn seat(db: State, user: User, course_id: Str) -> Seat {
  if db.is_tutor(course_id, user.id) { return :tutor }
  if db.is_student(course_id, user.id) { return :student }
  fail calls.not_found("That isn't one of your courses.")
}

// ## Courses

pub fn may_start_course(db: State, user: User) -> Bool {
  user.role >= Role.staff.rank() or db.is_approved(user.id)
}

// The ids of the courses that the user teaches or takes, with the newest first.
pub fn course_ids(db: State, user: User) -> List<Text> {
  taught = db.courses.all_with_key(it => it.tutor, user.id).keys()
  taken = db.enrollments.all_with_key(it => it.student, user.id).keys().map(key => key.0)
  (taught + taken).sorted().reversed()
}

pub fn course(db: State, user: User, id: Str) -> Course {
  _ = seat(db, user, id)
  db.courses.get(id) else panic("a course is never deleted")
}

pub fn taught_course(db: State, user: User, id: Str) -> Course {
  if seat(db, user, id) != :tutor { fail calls.forbidden("That's only for the course's tutor.") }
  course(db, user, id)
}

// Returns the course that has this code, and its id, if the user may be a student in it.
pub fn course_to_join(db: State, user: User, code: Str) -> (Text, Course) {
  (id, found) = db.courses.find(it => it.join_code, join_code.from_typed(code))
    else fail calls.not_found("No course has that code. Check it with your tutor.")

  if db.is_tutor(id, user.id) {
    fail calls.forbidden("You're this course's tutor, so you can't join it as a student.")
  }

  if db.enrollments.get((id, user.id))?.is_removed == true {
    fail calls.forbidden("The tutor has removed you from this course. Ask them to let you back in.")
  }

  (id, found)
}

// Everyone who has joined the course, by id. Only its tutor sees them.
pub fn enrollments(db: State, user: User, course_id: Str) -> Map<Text, Enrollment> {
  claim if succeeds {
    every id: Text { result.get(id) == db.enrollments.row((course_id, id)) }
  }

  _ = taught_course(db, user, course_id)
  Map.of(db.enrollments.all().under(course_id).to_list(), ((key, row)) => (key.1, row))
}

pub fn enrollment(db: State, user: User, course_id: Str, student_id: Str) -> Enrollment {
  _ = taught_course(db, user, course_id)
  db.enrollments.get((course_id, student_id))
    else fail calls.not_found("That student isn't in this course.")
}

// The ids of those who haven't been removed.
pub fn student_ids(db: State, user: User, course_id: Str) -> List<Text> {
  claim if succeeds {
    every id: Text { result.has(id) == db.is_student(course_id, id) }
  }

  enrollments(db, user, course_id).keys().filter(id => db.is_student(course_id, id))
}

// ## Sheets

// A course's sheets and their ids, in the order of their classes.
pub fn sheets(db: State, user: User, course_id: Str) -> List<(Text, Sheet)> {
  claim if succeeds {
    every (id, found) in result {
      identical(db.sheets.row(id), some(found)) and found.course_id == course_id
    }
  }

  claim if succeeds {
    every id: Text {
      if db.sheets.row(id)?.course_id == course_id {
        any listed in result { listed.0 == id }
      }
    }
  }

  claim if succeeds { result.all_distinct(listed => listed.0) }

  _ = seat(db, user, course_id)
  in_course = db.sheets.all_with_key(it => it.course, course_id).to_list()
  in_course.sorted_by(((_, found)) => found.details.class_date)
}

pub fn sheet(db: State, user: User, id: Str) -> Sheet {
  missing = calls.not_found("That sheet has been deleted, or isn't in one of your courses.")
  found = db.sheets.get(id) else fail missing
  _ = seat(db, user, found.course_id) catch _ { fail missing }
  found
}

pub fn taught_sheet(db: State, user: User, id: Str) -> Sheet {
  found = sheet(db, user, id)
  _ = taught_course(db, user, found.course_id)
  found
}

pub fn sheet_to_change(db: State, user: User, id: Str) -> Sheet {
  found = taught_sheet(db, user, id)
  if found.stage != :open {
    fail calls.invalid("This sheet has been locked, so it can't change.")
  }

  found
}

pub fn sheet_in_class(db: State, user: User, id: Str) -> Sheet {
  found = taught_sheet(db, user, id)
  match found.stage {
    :open => fail calls.invalid("Lock the sheet first.")
    :locked => found
    :finished => fail calls.invalid("This class has been finished. Resume it to make a change.")
  }
}

pub fn sheet_to_tick(db: State, user: User, id: Str) -> Sheet {
  found = sheet(db, user, id)
  if seat(db, user, found.course_id) != :student {
    fail calls.forbidden("Only students tick problems.")
  }

  if found.stage != :open {
    fail calls.invalid("This sheet has been locked, so its ticks can't change.")
  }

  found
}

// ## Ticks

// A student who has ticked nothing has an empty entry.
pub fn entry(db: State, user: User, sheet_id: Str, student_id: Str) -> Entry {
  // Only the tutor sees other people's ticks.
  claim succeeds
    == (student_id == user.id
      or (db.sheets.row(sheet_id) is some(its_sheet)
        and db.courses.row(its_sheet.course_id)?.tutor_id == user.id))
  claim if succeeds { identical(result, db.entry((sheet_id, student_id))) }

  if student_id != user.id and not db.is_tutor_for_sheet(sheet_id, user.id) {
    fail calls.forbidden("Only the tutor sees other people's ticks.")
  }

  stored = db.entries.get((sheet_id, student_id)) else return Entry {}
  stored.read(private_rows.read_as(student_id)) else panic("an entry is owned by its student")
}

// All the entries for a sheet, by student id.
pub fn entries(db: State, user: User, sheet_id: Str) -> Map<Text, Entry> {
  claim if succeeds {
    every id: Text {
      if result.get(id) is some(found) {
        identical(found, db.entry((sheet_id, id)))
      } else {
        db.entries.row((sheet_id, id)) is none
      }
    }
  }

  _ = taught_sheet(db, user, sheet_id)
  var by_student = Map<Text, Entry>()
  for (_, id) in db.entries.keys_in(:under(sheet_id)) {
    by_student[id] = entry(db, user, sheet_id, id)
  }

  by_student
}
