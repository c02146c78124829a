// A course's results as a spreadsheet, for the tutor to hand in at the end of the term.
import csv
import server/backend { User }
import ./access
import ./reports { SheetResult }
import ./roster { StudentPage }
import ./state { State }

const headings: List<Text> = [
  "Student", "Email", "Credited", "Required", "Has enough", "Turns", "Share", "Absent", "Excused",
]

export query as_csv(user: User, db: State, course_id: Text) -> Text {
  var file = csv.Writer.for_people(',', [:words, :words])
  for heading in headings { file.write_cell(heading) }
  for (_, sheet) in access.sheets(db, user, course_id) { file.write_cell(sheet.details.title) }
  file.end_row()

  for student_id in access.student_ids(db, user, course_id) {
    file.write_row(cells(StudentPage(db, user, course_id, student_id)))
  }

  "\u{feff}{file.take_text()}"  // Excel needs this mark to read it as UTF-8.
}

fn cells(student: StudentPage) -> List<Text> {
  StudentPage { member, report } = student
  summary: List<Text> = [
    member.name,
    member.email,
    "{report.standing.credited}",
    number_or_empty(report.standing.required),
    if report.standing.outlook is :passed { "yes" } else { "no" },
    "{report.turn_count}",
    number_or_empty(report.standing.percent),
    "{report.absent_count}",
    "{report.excused_count}",
  ]

  summary + report.results.map(item => sheet_cell(item))
}

fn sheet_cell(item: SheetResult) -> Text {
  if item.sheet.stage != :open and item.attendance != :present { return item.attendance.name }
  if item.is_canceled { "canceled" } else { "{item.credited}" }
}

fn number_or_empty(number: Int?) -> Text { number.map(it => "{it}") else "" }
