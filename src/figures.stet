// What a student is told of the class's ticks. Only the tutor may see other people's, so there's no
// figure wherever it would give one away.
import server/backend { User }
import ./access
import ./rules
import ./state { Membership, State }

// Both numbers count the course's current students.
pub data Figure { ticked: Int, class_size: Int }

// Returns the figures that the user may see, by problem id.
pub fn for_student(db: State, user: User, sheet_id: Str) -> Map<Int, Figure> {
  sheet = access.sheet(db, user, sheet_id)
  course_id = sheet.course_id
  if sheet.stage == :open or access.seat(db, user, course_id) != :student { return Map() }

  ids = db.enrollments.keys_in(:under(course_id)).map(key => key.1)
  members = ids.map(id => Member {
    is_user: id == user.id,
    at_locking: db.membership_at_locking(course_id, sheet_id, id),
    is_enrolled: db.is_student(course_id, id),
    ticks: rules.inside(db.entries.get((sheet_id, id))).ticks,
  })

  var figures = Map<Int, Figure>()
  for problem in sheet.details.problems {
    if not may_show(members, problem.id) { continue }
    figures[problem.id] = Figure {
      ticked: members.count(it => it.is_enrolled and it.ticks.has(problem.id)),
      class_size: members.count(it => it.is_enrolled),
    }
  }

  figures
}

// Someone who has joined the course, even if they've since been removed.
data Member { is_user: Bool, at_locking: Membership, is_enrolled: Bool, ticks: List<Int> }

fn may_show(members: [Member], problem_id: Int) -> Bool {
  if members.all(it => it.is_user or not it.is_enrolled) { return true }

  // Beside the figure from before, it would show what that student ticked.
  if members.any(it => not it.is_user and it.has_left_or_returned()) { return false }

  // If the others were all alike, it would show what each of them did. Anyone who joined later is
  // known to have no tick, so they hide nothing.
  members.any(it => it.was_classmate() and it.ticks.has(problem_id))
    and members.any(it => it.was_classmate() and not it.ticks.has(problem_id))
}

fn Member.was_classmate(self) -> Bool { not @is_user and @at_locking == :enrolled }

fn Member.has_left_or_returned(self) -> Bool {
  match @at_locking {
    :not_joined => false
    :enrolled => not @is_enrolled
    :removed => @is_enrolled
  }
}
