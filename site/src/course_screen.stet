// A course's first screen.
import ./course_layout { CourseLayout }

view CourseScreen(course_id: Text) at "/courses/{course_id}" in CourseLayout {
  <p class="empty">"There are no sheets yet."</p>
}
