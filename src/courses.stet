// Starting a course, changing its details, and listing a user's own.
import calls { Edit }
import server/backend { Tx, User }
import ../share/course_details { CourseDetails }
import ../share/joining { ask_the_staff }
import ./access
import ./account
import ./join_code
import ./sheets { ListedSheet }
import ./state { Course, State }

pub data ShownCourse { key id: Text, details: CourseDetails, tutor_name: Text, is_tutor: Bool }

// `next_sheet` is the earliest one that's still open for ticking.
pub data ListedCourse { course: ShownCourse, next_sheet: ListedSheet? }

fn shown(db: State, user: User, id: Str) -> ShownCourse {
  course = access.course(db, user, id)
  ShownCourse {
    id,
    details: course.details,
    tutor_name: account.name_of(db, course.tutor_id),
    is_tutor: access.seat(db, user, id) is :tutor,
  }
}

export query mine(user: User, db: State) -> List<ListedCourse> {
  access.course_ids(db, user).map(id => {
    listed = access.sheets(db, user, id).map(((sheet_id, sheet)) => ListedSheet(sheet_id, sheet))
    ListedCourse {
      course: shown(db, user, id),
      next_sheet: listed.first_where(it => it.stage == :open),
    }
  })
}

export query one(user: User, db: State, course_id: Text) -> ShownCourse {
  shown(db, user, course_id)
}

export query settings(user: User, db: State, course_id: Text) -> CourseDetails {
  access.taught_course(db, user, course_id).details
}

export query may_start(user: User, db: State) -> Bool { access.may_start_course(db, user) }

// Returns the new course's id.
export mutation start(user: User, edit db: State, edit tx: Tx, details: CourseDetails) -> Text {
  if not access.may_start_course(db, user) { fail calls.forbidden(ask_the_staff) }

  // Staff need no approval, but a tutor who had no row would count as having it.
  if not db.is_approved(user.id) { db.approvals.put(user.id, false) }

  id = tx.new_id()
  code = join_code.from_seed(tx.new_id())
  db.courses.insert(id, Course { tutor_id: user.id, join_code: code, details })
  id
}

export mutation update(
  user: User,
  edit db: State,
  course_id: Text,
  change: Edit<CourseDetails>,
) -> CourseDetails {
  var course = access.taught_course(db, user, course_id)
  course.details = change.over(course.details)
  db.courses.put(course_id, course)
  course.details
}
