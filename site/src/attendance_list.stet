// Who came to a sheet's class, with a row for each student.
import fields
import extra/data_table
import ../../share/progress { Attendance }
import ../../src/attendance { Shown }
import ../../src/board { Board }
import ./attendance_buttons { AttendanceButtons }

data Line { id: Text, name: Text, email: Text?, attendance: Attendance }

Line is fields.Fields

pub view AttendanceList(sheet_id: Text, shown: Board) {
  live lines = shown.students.map(it => Line {
    id: it.id,
    name: it.name,
    email: it.email,
    attendance: it.attendance,
  })

  live counts =
    Attendance.all.map(kind => "{@lines.count(line => line.attendance == kind)} {kind.name}")

  live columns = [
    data_table.column("name", "Student"),
    data_table.actions_column("Attendance", width: 250),
  ]
  live table =
    data_table.table(@lines, line => line.id, @columns, default_sort: "name", is_paged: false)

  <p class="counts" role="status">{@counts.join(" · ")}</p>
  <data_table.Table
    table={@table}
    label="Attendance by student"
    empty="Nobody has joined yet."
    style.max-width="40rem"
  >
    view cell(line, field) {
      if field == "name" {
        <span class="name">{line.name}</span>
        if line.email is some(email) { <small class="muted email">{email}</small> }
      } else {
        <AttendanceButtons
          shown={Shown { sheet_id, student_id: line.id, attendance: line.attendance }}
          about={if line.email is some(email) { "{line.name} <{email}>" } else { line.name }}
        />
      }
    }
  </data_table.Table>
}
