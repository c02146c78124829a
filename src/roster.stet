// The tutor's list of students, and removing one.
import server/backend { Tx, User }
import ./access
import ./account
import ./changes
import ./invariants
import ./lineup { Lineup }
import ./reports { Report }
import ./standing { Standing }
import ./state { EntryKey, Sheet, State }
import ./tally { Tally }

pub data Member { key id: Text, name: Text, email: Text, is_removed: Bool }

pub data RosterRow {
  member: Member,
  standing: Standing,
  turn_count: Int,
  absent_count: Int,
  excused_count: Int,
}

pub data StudentPage { member: Member, report: Report }

pub fn StudentPage.new(db: State, user: User, course_id: Str, student_id: Str) -> StudentPage {
  enrollment = access.enrollment(db, user, course_id, student_id)
  name = account.name_of(db, student_id)
  StudentPage {
    member: Member {
      id: student_id,
      name,
      email: enrollment.email,
      is_removed: enrollment.is_removed,
    },
    report: Report(db, user, course_id, student_id),
  }
}

// This includes those who have been removed.
export query list(user: User, db: State, course_id: Text) -> List<RosterRow> {
  access.enrollments(db, user, course_id).keys().map(student_id => {
    StudentPage { member, report } = StudentPage(db, user, course_id, student_id)
    Report { standing, turn_count, absent_count, excused_count, .. } = report
    RosterRow { member, standing, turn_count, absent_count, excused_count }
  })
}

export query student(user: User, db: State, course_id: Text, student_id: Text) -> StudentPage {
  StudentPage(db, user, course_id, student_id)
}

// A removed student's ticks stay, so they lose nothing if they're let back in.
export mutation set_removed(
  user: User,
  edit db: State,
  edit tx: Tx,
  course_id: Text,
  student_id: Text,
  is_removed: Bool,
) {
  claim if succeeds { invariants.stays_valid(old db, db) }
  claim if succeeds { changes.give_no_turn_off_sheet(old db, db) }

  var enrollment = access.enrollment(db, user, course_id, student_id)
  enrollment.is_removed = is_removed
  db.put_enrollment(course_id, student_id, enrollment)

  sheets = access.sheets(db, user, course_id)
  var turns = Tally(db, user, sheets)
  for at, (sheet_id, sheet) in sheets {
    invariant turns.counts(db, sheets)
    invariant if invariants.is_valid(old db) { invariants.has_one_presenter_each(db) }

    // A removed student can only still be waiting on a sheet that's yet to come.
    invariant if invariants.is_valid(old db) {
      every key: EntryKey {
        invariants.is_in_order(db, key)
          or any i in at..sheets.size { sheets[i].0 == key.0 and sheets[i].1.stage == :locked }
      }
    }

    if sheet.stage == :locked {
      redraw(edit db, user, sheets, sheet_id, edit turns, tx.new_id())
    }
  }
}

// Brings a class's presenters into line with who is in the course.
fn redraw(
  edit db: State,
  user: User,
  sheets: [(Text, Sheet)],
  sheet_id: Str,
  edit turns: Tally,
  seed: Str,
) {
  proved require db.sheets.row(sheet_id)?.stage == :locked
  proved require sheets.all_distinct(listed => listed.0)
    and any listed in sheets { listed.0 == sheet_id }

  // Each draw goes by everyone's turns as they stand after the one before.
  proved require turns.counts(db, sheets)
  claim if succeeds { turns.counts(db, sheets) }

  claim changes.are_only_to_turns(old db, db, user.id)
  claim changes.are_only_on_sheet(old db, db, sheet_id)
  claim if succeeds { changes.give_no_turn_off_sheet(old db, db) }
  claim if succeeds and invariants.has_one_presenter_each(old db) {
    invariants.has_one_presenter_each(db)
  }

  claim if succeeds {
    every key: EntryKey {
      if key.0 == sheet_id { invariants.is_in_order(db, key) }
    }
  }

  var lineup = Lineup.load_with(db, user, sheet_id, turns)
  enrolled = copy lineup.enrolled
  lineup.stand_down((_, id) => not enrolled.has(id))
  lineup.fill_vacancies(seed)
  lineup.save(edit db, user)
  turns = lineup.tally()
  proof tally.one_sheet_changed(old db, db, sheets, sheet_id)
}
