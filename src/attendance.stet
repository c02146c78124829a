// Taking attendance.
import calls
import server/backend { Tx, User }
import ../share/progress { Attendance }
import ./access
import ./changes
import ./credit
import ./invariants
import ./lineup { Lineup }
import ./state { EntryKey, State }
import ./verdicts

// One student's attendance on one sheet, as the tutor's screen showed it.
pub data ShownAttendance { sheet_id: Text, student_id: Text, attendance: Attendance }

spec fn ShownAttendance.key(self) -> EntryKey { (@sheet_id, @student_id) }

export mutation set(
  user: User,
  edit db: State,
  edit tx: Tx,
  shown: ShownAttendance,
  wanted: Attendance,
) {
  claim if succeeds { (old db).entry(shown.key()).attendance == shown.attendance }

  claim if succeeds { sets_one_attendance(shown.key(), wanted, old db, db) }

  // Nobody who is away is waiting, has a verdict or earns credit.
  claim if succeeds and wanted != :present {
    db.entry(shown.key()).turns.is_empty() and credit.earned(db, shown.key()) == 0
  }

  // Someone who is present again has the credit that their ticks earn, as if they'd never been
  // away.
  claim if succeeds and shown.attendance != :present and wanted == :present {
    db.sheets.row(shown.sheet_id) is some(its_sheet)
      and credit.excused(db, shown.key()) == 0
      and (its_sheet.stage == :open
        or credit.earned(db, shown.key())
          == (old db).entry(shown.key()).count_ticked(its_sheet.details.problems))
  }

  // Nobody else's credit or term changes, and nor does theirs on another sheet.
  claim if succeeds {
    every key: EntryKey {
      key == shown.key()
        or (credit.earned(db, key) == credit.earned(old db, key)
          and credit.excused(db, key) == credit.excused(old db, key))
    }
  }

  // Everyone else keeps their turns.
  claim if succeeds {
    every key: EntryKey { key == shown.key() or changes.keep_turns_of(old db, db, key) }
  }

  claim if succeeds { changes.are_to_taught_entries(old db, db, user.id) }

  sheet = access.taught_sheet(db, user, shown.sheet_id)
  save(edit db, user, shown, wanted)
  if sheet.stage == :locked { fill_vacancies(edit db, user, shown.sheet_id, tx.new_id()) }
  proof credit.stays_elsewhere(old db, db, shown.key())
}

fn save(edit db: State, user: User, shown: ShownAttendance, wanted: Attendance) {
  claim if succeeds { sets_one_attendance(shown.key(), wanted, old db, db) }
  claim if succeeds { changes.are_to_taught_entries(old db, db, user.id) }

  sheet = access.taught_sheet(db, user, shown.sheet_id)
  _ = access.enrollment(db, user, sheet.course_id, shown.student_id)
  entry = access.entry(db, user, shown.sheet_id, shown.student_id)
  if entry.attendance != shown.attendance {
    fail calls.invalid("They've been marked {entry.attendance.name} since, so nothing was saved.")
  }

  if wanted != :present and entry.has_verdict() {
    how = if sheet.stage == :finished { "Resume the class and undo it" } else { "Undo it" }
    fail calls.invalid(
      "They have a verdict on this sheet. {how} before marking them {wanted.name}."
    )
  }

  if sheet.stage == :open and entry.is_waiting() { panic("an open sheet has no presenters") }
  db.put_entry(shown.sheet_id, shown.student_id, entry.with_attendance(wanted))
  proof invariants.removing_turns_is_safe(old db, db)
}

fn fill_vacancies(edit db: State, user: User, sheet_id: Str, seed: Str) {
  proved require db.sheets.row(sheet_id)?.stage == :locked
  claim if succeeds {
    verdicts.are_unchanged(old db, db) and changes.are_to_taught_entries(old db, db, user.id)
  }

  claim if succeeds { changes.are_only_to_turns(old db, db, user.id) }
  claim if succeeds {
    every key: EntryKey { changes.keep_turns_of(old db, db, key) }
  }

  var lineup = Lineup.load(db, user, sheet_id)
  lineup.fill_vacancies(seed)
  lineup.save(edit db, user)
}

// That one entry has the attendance that was asked for. No other's changes, and nor does any sheet,
// tick or verdict.
spec fn sets_one_attendance(
  chosen: EntryKey,
  wanted: Attendance,
  before: State,
  after: State,
) -> Bool {
  identical(before.sheets, after.sheets)
    and verdicts.are_unchanged(before, after)
    and every key: EntryKey {
      (was, now) = (before.entry(key), after.entry(key))
      now.ticks == was.ticks
        and identical(now.revisions, was.revisions)
        and now.attendance == if key == chosen { wanted } else { was.attendance }
    }
}
