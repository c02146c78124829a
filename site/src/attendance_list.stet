// Who came to a sheet's class, with a row for each student.
import fields
import extra/data_table
import ../../share/progress { Attendance }
import ../../src/attendance { ShownAttendance }
import ../../src/board { Board, Student }
import ./attendance_buttons { AttendanceButtons }
import ./student_name { StudentName, full_name }

data Line { student: Student, attendance: Attendance }

Line is fields.Fields

pub view AttendanceList(sheet_id: Text, shown: Board) {
  live lines =
    shown.students.map(it => Line { student: it.student.value, attendance: it.attendance })

  live counts =
    Attendance.all.map(kind => "{@lines.count(line => line.attendance == kind)} {kind.name}")

  live columns = [
    data_table.column("student.name", "Student"),
    data_table.actions_column("Attendance", width: 250),
  ]
  live table = data_table.table(
    @lines,
    line => line.student.id,
    @columns,
    default_sort: "student.name",
    is_paged: false,
  )

  <p class="counts" role="status">{@counts.join(" · ")}</p>
  <data_table.Table
    table={@table}
    label="Attendance by student"
    empty="Nobody has joined yet."
    class="roll"
    style.max-width="40rem"
  >
    view cell(line, field) {
      if field == "student.name" {
        <StudentName student={line.student}/>
      } else {
        <AttendanceButtons
          shown={ShownAttendance {
            sheet_id,
            student_id: line.student.id,
            attendance: line.attendance,
          }}
          about={full_name(line.student)}
        />
      }
    }
  </data_table.Table>
}
