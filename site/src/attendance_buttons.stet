// How the tutor changes one student's attendance on one sheet.
import ../../share/progress { Attendance }
import ../../src/attendance { ShownAttendance }

pub table attendance_label(kind: Attendance) -> Str {
  :present => "Present"
  :absent  => "Absent"
  :excused => "Excused"
}

// `about` names the student or the sheet, whichever tells these buttons from their neighbors.
pub view AttendanceButtons(shown: ShownAttendance, about: Str) {
  <div class="segmented attendance" role="group" aria-label="Attendance: {about}">
    for kind in Attendance.all {
      <button
        class="is-{kind.name}"
        aria-label="{attendance_label(kind)}: {about}"
        aria-pressed={kind == shown.attendance}
        on.click={await Server.attendance.set(shown, kind)}
      >
        {attendance_label(kind)}
      </button>
    }
  </div>
}
