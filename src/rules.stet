// The rules that `State.rules` holds every change to. Each compares the State before a change with
// the State after it, and `user_id` is whoever made it.
import ./state { State }

pub fn only_tutor_changes_course(before: State, after: State, user_id: Str) -> Bool {
  after.courses.all_old_rows(before.courses, course => course.tutor_id == user_id)
    and after.courses.all_new_values(before.courses, course => course.tutor_id, id => id == user_id)
}
