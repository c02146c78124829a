// Goes around a course's screens. Its tutor has three, and a student has only the first.
import router
import ../../src/courses { ShownCourse }
import ./layout { BackLink, Shell }

pub view CourseLayout(course_id: Text, children: view()) at "/courses/{course_id}" in Shell {
  live course = await Server.courses.one(course_id)
  live section = router.segments().get(2) else ""

  <title>{@course.details.title}</title>
  <BackLink href="/">"Your courses"</BackLink>
  <hgroup>
    <h1>{@course.details.title}</h1>
    <CourseByline course={@course}/>
  </hgroup>
  if @course.is_tutor {
    <nav class="sections" aria-label="This course">
      <a href="/courses/{course_id}" aria-current={if @section == "" { "page" }}>
        "Sheets"
      </a>
      <a href="/courses/{course_id}/students" aria-current={if @section == "students" { "page" }}>
        "Students"
      </a>
      <a href="/courses/{course_id}/settings" aria-current={if @section == "settings" { "page" }}>
        "Settings"
      </a>
    </nav>
  }
  children()
}

pub view CourseByline(course: ShownCourse) {
  <p>
    if not course.details.term.is_blank() { "{course.details.term} · " }
    if course.is_tutor { "You're the tutor" } else { "Taught by {course.tutor_name}" }
  </p>
}
