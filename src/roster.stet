// The tutor's list of students, and removing one.
import server/backend { Tx, User }
import ./access
import ./account
import ./lineup { Lineup }
import ./reports { Report }
import ./rules
import ./standing { Standing }
import ./state { State }

pub data Member { key id: Text, name: Text, email: Text, is_removed: Bool }
pub data RosterRow { member: Member, standing: Standing, turn_count: Int }
pub data StudentPage { member: Member, report: Report }

pub fn StudentPage.new(db: State, user: User, course_id: Str, student_id: Str) -> StudentPage {
  enrollment = access.enrollment(db, user, course_id, student_id)
  name = account.name_of(db, student_id)
  StudentPage {
    member: Member {
      id: student_id,
      name,
      email: enrollment.email,
      is_removed: enrollment.is_removed,
    },
    report: Report(db, user, course_id, student_id),
  }
}

// This includes those who have been removed.
export query list(user: User, db: State, course_id: Text) -> List<RosterRow> {
  access.enrollments(db, user, course_id).keys().map(student_id => {
    StudentPage { member, report } = StudentPage(db, user, course_id, student_id)
    RosterRow { member, standing: report.standing, turn_count: report.turn_count }
  })
}

export query student(user: User, db: State, course_id: Text, student_id: Text) -> StudentPage {
  StudentPage(db, user, course_id, student_id)
}

// A removed student's ticks stay, so they lose nothing if they're let back in.
export mutation set_removed(
  user: User,
  edit db: State,
  edit tx: Tx,
  course_id: Text,
  student_id: Text,
  is_removed: Bool,
) {
  var enrollment = access.enrollment(db, user, course_id, student_id)
  enrollment.is_removed = is_removed
  db.enrollments.put((course_id, student_id), enrollment)

  for (sheet_id, sheet) in access.sheets(db, user, course_id) {
    invariant rules.differ_only_in_turns(old db, db, user.id)

    if sheet.stage != :locked { continue }
    var lineup = Lineup.load(db, user, sheet_id)
    if is_removed { lineup.stand_down((_, id) => id == student_id) }
    lineup.fill_vacancies(tx.new_id())
    lineup.save(edit db, user)
  }
}
