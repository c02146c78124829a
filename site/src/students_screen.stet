// The tutor's view of who is in the course.
import ../../src/enrolling
import ./course_layout { CourseLayout }
import ./join_screen { CodeBoard }

view StudentsScreen(course_id: Text) at "/courses/{course_id}/students" in CourseLayout {
  live code = await Server.enrolling.code(course_id)

  <CodeBoard course_id={course_id} code={@code}/>
}
