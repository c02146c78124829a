// Taking attendance.
import calls
import server/backend { Tx, User }
import ../share/progress { Attendance }
import ./access
import ./lineup { Lineup }
import ./state { State }

// One student's attendance on one sheet, as the tutor's screen showed it.
pub data Shown { sheet_id: Text, student_id: Text, attendance: Attendance }

export mutation set(user: User, edit db: State, edit tx: Tx, shown: Shown, wanted: Attendance) {
  sheet = access.taught_sheet(db, user, shown.sheet_id)
  _ = access.enrollment(db, user, sheet.course_id, shown.student_id)
  entry = access.entry(db, user, shown.sheet_id, shown.student_id)
  if entry.attendance != shown.attendance {
    fail calls.invalid("They've been marked {entry.attendance.name} since, so nothing was saved.")
  }

  if wanted != :present and entry.has_verdict() {
    how = if sheet.stage == :finished { "Resume the class and undo it" } else { "Undo it" }
    fail calls.invalid(
      "They have a verdict on this sheet. {how} before marking them {wanted.name}."
    )
  }

  db.put_entry(shown.sheet_id, shown.student_id, entry.with_attendance(wanted))
  if sheet.stage == :locked {
    var lineup = Lineup.load(db, user, shown.sheet_id)
    lineup.fill_vacancies(tx.new_id())
    lineup.save(edit db, user)
  }
}
