// How students get into a course.
import server/backend { Tx, User }
import ../share/course_details { CourseDetails }
import ./access
import ./account
import ./join_code
import ./state { Enrollment, State }

pub data CourseInvitation { details: CourseDetails, tutor_name: Text }

export query code(user: User, db: State, course_id: Text) -> Text {
  access.taught_course(db, user, course_id).join_code
}

// The old code stops working, and those who joined with it stay.
export mutation replace_code(user: User, edit db: State, edit tx: Tx, course_id: Text) {
  var course = access.taught_course(db, user, course_id)
  course.join_code = join_code.from_seed(tx.new_id())
  db.courses.put(course_id, course)
}

export query invitation(user: User, db: State, typed_code: Text) -> CourseInvitation {
  (_, course) = access.course_to_join(db, user, typed_code)
  CourseInvitation { details: course.details, tutor_name: account.name_of(db, course.tutor_id) }
}

// Returns the course's id. Joining again changes nothing.
export mutation join(user: User, edit db: State, edit tx: Tx, typed_code: Text) -> Text {
  (course_id, _) = access.course_to_join(db, user, typed_code)
  email = tx.members.get(user.id)?.name else panic("every user has an account")
  db.put_enrollment(course_id, user.id, Enrollment { email })
  course_id
}
