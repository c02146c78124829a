// A course's first screen lists its sheets, with the latest first.
import icons { Icon }
import locale
import ../../src/courses
import ../../src/sheets { ListedSheet }
import ./badges { StageBadge }
import ./course_layout { CourseLayout }

view CourseScreen(course_id: Text) at "/courses/{course_id}" in CourseLayout {
  live course = await Server.courses.one(course_id)
  live listed = await Server.sheets.list(course_id)

  <header>
    <h2>"Sheets"</h2>
    if @course.is_tutor {
      <a class="button primary" href="/courses/{course_id}/new-sheet">
        <Icon name={icons.plus}/>"New sheet"
      </a>
    }
  </header>
  if @listed.is_empty() {
    <p class="empty">"There are no sheets yet."</p>
  }
  <ul class="list">
    for sheet in @listed.reversed() { <SheetRow sheet={sheet}/> }
  </ul>
}

view SheetRow(sheet: ListedSheet) {
  <li>
    <div>
      <a href="/sheets/{sheet.id}">{sheet.title}</a>
      <small>
        "{locale.date(sheet.class_date)} · {sheet.problem_count.with_noun("problem", "problems")}"
      </small>
    </div>
    <StageBadge stage={sheet.stage}/>
  </li>
}
