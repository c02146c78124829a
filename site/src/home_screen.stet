// The first screen has the user's courses.
import icons { Icon }
import ../../src/courses { ShownCourse }
import ./join_screen { CodeForm }
import ./layout { Shell }

view HomeScreen() at "/" in Shell {
  live my_courses = await Server.courses.mine()

  <title>"Your courses"</title>
  <h1>"Your courses"</h1>
  if @my_courses.is_empty() {
    <p class="empty">"You aren't in a course yet."</p>
  } else {
    <ul class="course-cards">
      for course in @my_courses { <CourseCard course={course}/> }
    </ul>
  }
  <div class="columns">
    <div class="card stack">
      <hgroup><h2>"Taking a course?"</h2><p>"Enter the code that your tutor gave out."</p></hgroup>
      <CodeForm/>
    </div>
    <div class="card stack">
      <hgroup><h2>"Teaching one?"</h2><p>"Set it up, and get a code for your students."</p></hgroup>
      <div><a class="button" href="/new-course"><Icon name={icons.plus}/>"Start a course"</a></div>
    </div>
  </div>
}

view CourseCard(course: ShownCourse) {
  <li>
    <a class="course-card chalkboard" href="/courses/{course.id}" aria-label={course.details.title}>
      <h2>{course.details.title}</h2>
      <p>{course.details.term}</p>
      <small>
        if course.is_tutor { "You're the tutor" } else { "Taught by {course.tutor_name}" }
      </small>
    </a>
  </li>
}
