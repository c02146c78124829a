// Starting a course, and listing a user's own.
import server/backend { Tx, User }
import ../share/course_details { CourseDetails }
import ./access
import ./account
import ./state { Course, State }

pub data ListedCourse { key id: Text, details: CourseDetails, tutor_name: Text }

export query mine(user: User, db: State) -> List<ListedCourse> {
  access.courses(db, user).map(((id, course)) => ListedCourse {
    id,
    details: course.details,
    tutor_name: account.name_of(db, course.tutor_id),
  })
}

// Returns the new course's id.
export mutation start(user: User, edit db: State, edit tx: Tx, details: CourseDetails) -> Text {
  id = tx.new_id()
  db.courses.insert(id, Course { tutor_id: user.id, details })
  id
}
