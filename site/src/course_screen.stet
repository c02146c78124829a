// A course's first screen. A student sees their term so far, and the tutor sees the sheets.
import icons { Icon }
import ../../src/reports { Report, Teaching }
import ./course_layout { CourseLayout }
import ./join_screen { CodeBoard }
import ./report { TermReport }
import ./sheet_row { SheetRow }

view CourseScreen(course_id: Text) at "/courses/{course_id}" in CourseLayout {
  live overview = await Server.reports.overview(course_id)

  match @overview {
    :tutor(teaching) => <TaughtSheets course_id={course_id} teaching={teaching}/>
    :student(own) => {
      <ChangedSheets own={own}/>
      <TermReport shown={own}/>
    }
  }
}

view ChangedSheets(own: Report) {
  for item in own.results key item.sheet.id {
    if item.has_changed_tick and item.sheet.stage is :open {
      <div class="alert warning">
        <p>
          "A problem on "
          <a href="/sheets/{item.sheet.id}">{item.sheet.title}</a>
          " has changed since you ticked it."
        </p>
      </div>
    }
  }
}

view TaughtSheets(course_id: Text, teaching: Teaching) {
  live students = teaching.student_count.with_noun("student", "students")
  live problems_set = teaching.sheets.sum(taught => taught.sheet.problem_count)

  if teaching.student_count == 0 {
    <CodeBoard course_id={course_id} code={teaching.join_code}/>
  }
  <header>
    <hgroup>
      <h2>"Sheets"</h2>
      <p>
        "{@problems_set.with_noun("problem", "problems")} set, of {teaching.planned_problems} planned"
      </p>
    </hgroup>
    <a class="button primary" href="/courses/{course_id}/new-sheet">
      <Icon name={icons.plus}/>"New sheet"
    </a>
  </header>
  if teaching.sheets.is_empty() {
    <p class="empty">"Set the first sheet, and your students can start ticking."</p>
  }
  <ul class="list">
    for taught in teaching.sheets.reversed() key taught.sheet.id {
      <SheetRow sheet={taught.sheet}>
        <span class="muted outcome">"{taught.ticker_count} of {@students} ticked"</span>
      </SheetRow>
    }
  </ul>
}
