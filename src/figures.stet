// What a student is told of the class's ticks. Only the tutor may see other people's, so there's no
// figure wherever it would give one away.
import server/backend { User }
import ./access
import ./rules
import ./state { Membership, State }

// Both numbers count the course's current students.
pub data Figure { ticked: Int, class_size: Int }

// Returns the figures that the user may see, by problem id.
pub fn for_student(db: State, user: User, sheet_id: Str) -> Map<Int, Figure> {
  claim if succeeds {
    every problem_id: Int {
      if result.get(problem_id) is some(figure) {
        is_fit_to_send(db, user.id, sheet_id, problem_id, figure)
      }
    }
  }

  // A student is denied none that would give nothing away.
  claim if succeeds
      and db.sheets.row(sheet_id) is some(its_sheet)
      and its_sheet.stage != :open
      and db.is_student(its_sheet.course_id, user.id)
      and not db.is_tutor(its_sheet.course_id, user.id) {
    every problem in its_sheet.details.problems {
      result.has(problem.id)
        == gives_no_tick_away(db, user.id, its_sheet.course_id, sheet_id, problem.id)
    }
  }

  sheet = access.sheet(db, user, sheet_id)
  course_id = sheet.course_id
  if sheet.stage == :open or access.seat(db, user, course_id) != :student { return Map() }

  enrollees = db.enrollments.keys_in(:under(course_id)).map(((_, id)) => Enrollee {
    is_user: id == user.id,
    at_locking: db.membership_at_locking(course_id, sheet_id, id),
    is_enrolled: db.is_student(course_id, id),
    ticks: db.entry_ignoring_privacy((sheet_id, id)).ticks,
  })

  var figures = Map<Int, Figure>()
  for at, problem in sheet.details.problems {
    invariant every id: Int {
      if figures.get(id) is some(figure) { is_fit_to_send(db, user.id, sheet_id, id, figure) }
    }

    invariant every done in sheet.details.problems[..at] {
      if gives_no_tick_away(db, user.id, course_id, sheet_id, done.id) { figures.has(done.id) }
    }

    proof may_show_just_when_safe(db, user.id, course_id, sheet_id, enrollees, problem.id)
    if not may_show(enrollees, problem.id) { continue }
    figures[problem.id] = Figure {
      ticked: enrollees.count(it => it.is_enrolled and it.ticks.has(problem.id)),
      class_size: enrollees.count(it => it.is_enrolled),
    }
  }

  figures
}

// Someone who has joined the course, even if they've since been removed.
data Enrollee { is_user: Bool, at_locking: Membership, is_enrolled: Bool, ticks: List<Int> }

fn may_show(enrollees: [Enrollee], problem_id: Int) -> Bool {
  if enrollees.all(it => it.is_user or not it.is_enrolled) { return true }

  // Beside the figure from before, it would show what that student ticked.
  if enrollees.any(it => not it.is_user and it.has_left_or_returned()) { return false }

  // If the others were all alike, it would show what each of them did. Anyone who joined later is
  // known to have no tick, so they hide nothing.
  enrollees.any(it => it.was_classmate() and it.ticks.has(problem_id))
    and enrollees.any(it => it.was_classmate() and not it.ticks.has(problem_id))
}

fn Enrollee.was_classmate(self) -> Bool { not @is_user and @at_locking == :enrolled }

fn Enrollee.has_left_or_returned(self) -> Bool {
  match @at_locking {
    :not_joined => false
    :enrolled => not @is_enrolled
    :removed => @is_enrolled
  }
}

// ## What the claims say

pub spec fn is_fit_to_send(
  db: State,
  user_id: Str,
  sheet_id: Str,
  problem_id: Int,
  figure: Figure,
) -> Bool {
  db.sheets.row(sheet_id) is some(sheet)
    and sheet.stage != :open
    and db.is_student(sheet.course_id, user_id)
    and is_true(db, sheet.course_id, sheet_id, problem_id, figure)
    and gives_no_tick_away(db, user_id, sheet.course_id, sheet_id, problem_id)
}

spec fn is_true(db: State, course_id: Str, sheet_id: Str, problem_id: Int, figure: Figure) -> Bool {
  keys = db.enrollments.keys_in(:under(course_id))
  figure.class_size == keys.count(key => db.is_student(course_id, key.1))
    and figure.ticked == keys.count(
      key => db.is_student(course_id, key.1) and has_tick(db, sheet_id, key.1, problem_id)
    )
}

// Either the user is the only student, or the figure counts just those who were there at locking
// and any newcomers. Then two of those differ, so anyone could have changed places with one of them
// and left the figure as it is.
spec fn gives_no_tick_away(
  db: State,
  user_id: Str,
  course_id: Str,
  sheet_id: Str,
  problem_id: Int,
) -> Bool {
  keys = db.enrollments.keys_in(:under(course_id))
  is_alone = every key in keys { key.1 == user_id or not db.is_student(course_id, key.1) }
  is_same_class = every key in keys {
    key.1 == user_id
      or db.membership_at_locking(course_id, sheet_id, key.1) == :not_joined
      or db.membership_at_locking(course_id, sheet_id, key.1) == db.membership(course_id, key.1)
  }

  two_differ = any one in keys {
    any other in keys {
      one.1 != user_id
        and other.1 != user_id
        and db.membership_at_locking(course_id, sheet_id, one.1) == :enrolled
        and db.membership_at_locking(course_id, sheet_id, other.1) == :enrolled
        and has_tick(db, sheet_id, one.1, problem_id)
        and not has_tick(db, sheet_id, other.1, problem_id)
    }
  }

  is_alone or (is_same_class and two_differ)
}

spec fn has_tick(db: State, sheet_id: Str, student_id: Str, problem_id: Int) -> Bool {
  db.entry((sheet_id, student_id)).ticks.has(problem_id)
}

proof fn may_show_just_when_safe(
  db: State,
  user_id: Str,
  course_id: Str,
  sheet_id: Str,
  enrollees: [Enrollee],
  problem_id: Int,
) {
  spec keys = db.enrollments.keys_in(:under(course_id))

  require enrollees.size == keys.size
  require every i in 0..keys.size {
    enrollees[i].is_user == (keys[i].1 == user_id)
      and enrollees[i].at_locking == db.membership_at_locking(course_id, sheet_id, keys[i].1)
      and enrollees[i].is_enrolled == db.is_student(course_id, keys[i].1)
      and enrollees[i].ticks.has(problem_id) == has_tick(db, sheet_id, keys[i].1, problem_id)
  }

  claim may_show(enrollees, problem_id)
    == gives_no_tick_away(db, user_id, course_id, sheet_id, problem_id)

  prove every key in keys {
    db.membership(course_id, key.1)
      == if db.is_student(course_id, key.1) { Membership.enrolled } else { :removed }
  }
}
