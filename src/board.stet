// What the tutor sees of a sheet: who ticked each problem, and who presents it.
import server/backend { User }
import ../share/progress { Turn }
import ../share/sheet_details { Problem }
import ./access
import ./account
import ./presenters
import ./state { State }

// `turn_count` is for the whole course.
pub data Student { key id: Text, name: Text, turn_count: Int }
pub data Presenter { student: Student, turn: Turn }

// `presenters` begins with any who were found unprepared. `candidates` are the others who could be
// called, with the fewest turns first.
pub data BoardProblem {
  problem: Problem,
  tick_count: Int,
  presenters: List<Presenter>,
  candidates: List<Student>,
}

pub data Board { student_count: Int, problems: List<BoardProblem> }

pub fn Board.new(db: State, user: User, sheet_id: Str) -> Board {
  sheet = access.taught_sheet(db, user, sheet_id)
  turn_counts = presenters.turn_counts(db, user, sheet.course_id)
  Board {
    student_count: access.enrollments(db, user, sheet.course_id)
      .count((_, it) => not it.is_removed),
    problems: sheet.details.problems.map(
      problem => describe(db, user, sheet_id, problem, turn_counts)
    ),
  }
}

fn describe(
  db: State,
  user: User,
  sheet_id: Str,
  problem: Problem,
  turn_counts: Map<Text, Size>,
) -> BoardProblem {
  course_id = access.taught_sheet(db, user, sheet_id).course_id
  entries = access.entries(db, user, sheet_id)
  var called = List<Presenter>()
  for id, entry in entries {
    turn = entry.turns.get(problem.id) else continue
    called.push(Presenter { student: Student(db, id, turn_counts), turn })
  }

  BoardProblem {
    problem,
    tick_count: entries.count(
      (id, entry) => entry.ticks.has(problem.id) and db.is_student(course_id, id)
    ),
    presenters: called.sorted_by(presenter => presenter.turn != :unprepared),
    candidates: presenters.candidates(db, course_id, entries, problem.id)
      .map(id => Student(db, id, turn_counts))
      .sorted_by(student => (student.turn_count, student.name[..])),
  }
}

fn Student.new(db: State, id: Str, turn_counts: Map<Text, Size>) -> Student {
  Student { id, name: account.name_of(db, id), turn_count: turn_counts.get(id) else 0 }
}
