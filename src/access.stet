// Who may see and do what. Queries and mutations get their rows from these functions, and don't
// test the user themselves.
import server/backend { User }
import ./state { Course, State }

// The user's courses and their ids, with the newest first.
pub fn courses(db: State, user: User) -> List<(Text, Course)> {
  db.courses.all_with_key(it => it.tutor, user.id).reversed().to_list()
}
