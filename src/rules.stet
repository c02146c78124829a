// The rules that `State.rules` holds every change to. Each compares the State before a change with
// the State after it, and `user_id` is whoever made it.
import ./entry { Entry }
import ./state { EntryKey, State }

pub fn only_approved_start_courses(before: State, after: State, is_staff: Bool) -> Bool {
  is_staff
    or after.courses.all_new_values(before.courses, it => it.tutor_id, id => before.is_approved(id))
}

pub fn only_staff_change_approval(before: State, after: State, is_staff: Bool) -> Bool {
  is_staff or after.approvals.all_changes(before.approvals, (_, _, _) => false)
}

// Otherwise a member of staff could keep an approval that nobody gave, after losing their role.
pub fn courses_leave_approval_alone(before: State, after: State, user_id: Str) -> Bool {
  after.courses.all_changes(before.courses, (_, was, now) => {
    was?.tutor_id == now?.tutor_id or after.is_approved(user_id) == before.is_approved(user_id)
  })
}

pub fn only_tutor_changes_course(before: State, after: State, user_id: Str) -> Bool {
  after.courses.all_old_rows(before.courses, course => course.tutor_id == user_id)
    and after.courses.all_new_values(before.courses, course => course.tutor_id, id => id == user_id)
}

pub fn students_join_for_themselves(before: State, after: State, user_id: Str) -> Bool {
  after.enrollments.all_changes(before.enrollments, ((course_id, student_id), was, now) => {
    is_tutor = before.is_tutor(course_id, user_id)
    if was is none { return student_id == user_id and not is_tutor }
    is_tutor or (student_id == user_id and was?.is_removed == now?.is_removed)
  })
}

pub fn only_tutor_changes_sheets(before: State, after: State, user_id: Str) -> Bool {
  after.sheets.all_old_rows(before.sheets, sheet => before.is_tutor(sheet.course_id, user_id))
    and after.sheets.all_new_values(
      before.sheets,
      sheet => sheet.course_id,
      id => before.is_tutor(id, user_id),
    )
}

pub fn students_tick_for_themselves(before: State, after: State, user_id: Str) -> Bool {
  all_entry_changes(before, after, ((sheet_id, student_id), was, now) => {
    // A deleted sheet's ticks go with it.
    sheet = after.sheets.get(sheet_id) else return not after.entries.has((sheet_id, student_id))
    is_own = student_id == user_id and before.is_student(sheet.course_id, user_id)
    is_own or has_same_ticks(was, now)
  })
}

pub fn locked_sheets_are_fixed(before: State, after: State) -> Bool {
  after.sheets.all_changes(before.sheets, (_, was, now) => {
    earlier = was else return true
    if earlier.stage == :open { return true }
    now is some(later)
      and later.stage != :open
      and later.course_id == earlier.course_id
      and later.details == earlier.details
      and later.revisions == earlier.revisions
  })
}

pub fn locked_ticks_are_fixed(before: State, after: State) -> Bool {
  all_entry_changes(before, after, ((sheet_id, _), was, now) => {
    before.sheets.get(sheet_id)?.stage == :open or has_same_ticks(was, now)
  })
}

// That includes which text each was for, so these rules cover confirming a tick too.
fn has_same_ticks(was: Entry, now: Entry) -> Bool {
  was.ticks == now.ticks and was.revisions == now.revisions
}

pub fn class_at_locking_is_fixed(before: State, after: State) -> Bool {
  after.enrollments.all_changes(before.enrollments, ((course_id, student_id), _, _) => {
    before.locked_sheet_ids(course_id).all(sheet_id => {
      after.membership_at_locking(course_id, sheet_id, student_id)
        == before.membership_at_locking(course_id, sheet_id, student_id)
    })
  })
    and after.past_memberships.all_changes(
      before.past_memberships,
      ((sheet_id, student_id), was, now) => {
        was is none
          and before.sheets.read(sheet_id, sheet => {
            sheet.stage != :open and now == before.membership(sheet.course_id, student_id)
          }) == true
      },
    )
}

// A revision never goes back, so a tick that it has left behind goes on showing as changed.
pub fn each_text_has_its_own_revision(before: State, after: State) -> Bool {
  after.sheets.all_changes(before.sheets, (_, was, now) => {
    earlier = was else return true
    later = now else return true
    earlier.revisions.all((id, revision) => later.revision(id) >= revision)
      and earlier.details.problems.all(problem => {
        later.revision(problem.id) > earlier.revision(problem.id)
          or later.details.problems.any(
            it => it.id == problem.id and it.statement == problem.statement
          )
      })
  })
}

pub fn ticks_are_for_saved_texts(before: State, after: State) -> Bool {
  all_entry_changes(before, after, ((sheet_id, student_id), was, now) => {
    sheet = after.sheets.get(sheet_id) else return not after.entries.has((sheet_id, student_id))
    was.revisions == now.revisions
      or now.revisions.all(
        (id, revision) => revision == was.revision(id) or revision <= sheet.revision(id)
      )
  })
}

pub fn only_tutor_changes_attendance(before: State, after: State, user_id: Str) -> Bool {
  all_entry_changes(before, after, ((sheet_id, student_id), was, now) => {
    // A deleted sheet's attendance goes with it.
    sheet = after.sheets.get(sheet_id) else return not after.entries.has((sheet_id, student_id))
    was.attendance == now.attendance or before.is_tutor(sheet.course_id, user_id)
  })
}

pub fn only_tutor_changes_turns(before: State, after: State, user_id: Str) -> Bool {
  all_entry_changes(before, after, ((sheet_id, student_id), was, now) => {
    sheet = after.sheets.get(sheet_id) else return not after.entries.has((sheet_id, student_id))
    may_change = sheet.stage != :open and before.is_tutor(sheet.course_id, user_id)
    may_change or was.turns == now.turns
  })
}

// This looks only at the turns that change, since an earlier release could save one that breaks it.
pub fn turns_are_on_the_sheet(before: State, after: State) -> Bool {
  all_entry_changes(before, after, ((sheet_id, _), was, now) => {
    now.turns.all((problem_id, turn) => {
      was.turns.get(problem_id) == turn
        or (after.sheets.get(sheet_id) is some(sheet) and sheet.details.has_problem(problem_id))
    })
  })
}

// Tests each entry that changed, whoever owns it. One that was added or removed counts as empty on
// the other side.
fn all_entry_changes(
  before: State,
  after: State,
  is_allowed: pure fn(EntryKey, Entry, Entry) -> Bool,
) -> Bool {
  after.entries.all_changes(before.entries, (key, was, now) => {
    is_allowed(key, state.ignoring_privacy(was), state.ignoring_privacy(now))
  })
}
