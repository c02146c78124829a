// The first screen has the user's courses.
import icons { Icon }
import locale
import ../../share/joining { ask_the_staff }
import ../../src/courses { ListedCourse }
import ./course_layout { CourseByline }
import ./join_screen { CodeForm }
import ./layout { Shell }

view HomeScreen() at "/" in Shell {
  live my_courses = await Server.courses.mine()
  live may_start = await Server.courses.may_start()

  <title>"Your courses"</title>
  <h1>"Your courses"</h1>
  if @my_courses.is_empty() {
    <p class="empty">"You aren't in a course yet."</p>
  } else {
    <ul class="course-cards">
      for listed in @my_courses key listed.course.id { <CourseCard listed={listed}/> }
    </ul>
  }
  <div class="columns">
    <div class="card stack">
      <hgroup><h2>"Taking a course?"</h2><p>"Enter the code that your tutor gave out."</p></hgroup>
      <CodeForm/>
    </div>
    <div class="card stack">
      <hgroup>
        <h2>"Teaching one?"</h2>
        <p>
          if @may_start { "Set it up, and get a code for your students." } else { {ask_the_staff} }
        </p>
      </hgroup>
      if @may_start {
        <div>
          <a class="button" href="/new-course"><Icon name={icons.plus}/>"Start a course"</a>
        </div>
      }
    </div>
  </div>
}

view CourseCard(listed: ListedCourse) {
  live course = listed.course

  <li class="course-card chalkboard">
    <h2><a href="/courses/{@course.id}">{@course.details.title}</a></h2>
    <CourseByline course={@course}/>
    if listed.next_sheet is some(sheet) {
      <a class="next-sheet" href="/sheets/{sheet.id}">
        "{sheet.title} is open for {locale.date(sheet.class_date, :month_and_day)}"
      </a>
    }
  </li>
}
