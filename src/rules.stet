// The rules that `State.rules` holds every change to. Each compares the State before a change with
// the State after it, and `user_id` is whoever made it.
import ./state { State }

pub fn only_tutor_changes_course(before: State, after: State, user_id: Str) -> Bool {
  after.courses.all_old_rows(before.courses, course => course.tutor_id == user_id)
    and after.courses.all_new_values(before.courses, course => course.tutor_id, id => id == user_id)
}

pub fn students_join_for_themselves(before: State, after: State, user_id: Str) -> Bool {
  after.enrollments.all_changes(before.enrollments, ((course_id, student_id), was, now) => {
    is_tutor = before.is_tutor(course_id, user_id)
    if was is none { return student_id == user_id and not is_tutor }
    is_tutor or was?.is_removed == now?.is_removed
  })
}

pub fn only_tutor_changes_sheets(before: State, after: State, user_id: Str) -> Bool {
  after.sheets.all_old_rows(before.sheets, sheet => before.is_tutor(sheet.course_id, user_id))
    and after.sheets.all_new_values(
      before.sheets,
      sheet => sheet.course_id,
      id => before.is_tutor(id, user_id),
    )
}
