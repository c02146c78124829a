// The first screen has the user's courses.
import icons { Icon }
import ../../src/courses { ListedCourse }
import ./layout { Shell }

view HomeScreen() at "/" in Shell {
  live my_courses = await Server.courses.mine()

  <title>"Your courses"</title>
  <header>
    <h1>"Your courses"</h1>
    <a class="button" href="/new-course"><Icon name={icons.plus}/>"Start a course"</a>
  </header>
  if @my_courses.is_empty() {
    <p class="empty">"You aren't in a course yet."</p>
  } else {
    <ul class="course-cards">
      for course in @my_courses { <CourseCard course={course}/> }
    </ul>
  }
}

view CourseCard(course: ListedCourse) {
  <li>
    <a class="course-card chalkboard" href="/" aria-label={course.details.title}>
      <h2>{course.details.title}</h2>
      <p>{course.details.term}</p>
      <small>"Taught by {course.tutor_name}"</small>
    </a>
  </li>
}
