// What the tutor sees of a sheet: who ticked each problem, and who presents it.
import server/backend { User }
import ../share/progress { Mark, Turn }
import ../share/sheet_details { Problem }
import ./access
import ./account
import ./lineup { Lineup }
import ./state { State }

// `turn_count` is for the whole course.
pub data Student { key id: Text, name: Text, turn_count: Int }
pub data Presenter { student: Student, turn: Turn }

// `presenters` begins with any who were found unprepared. `candidates` are the others who could be
// called, with the fewest turns first.
pub data BoardProblem {
  problem: Problem,
  tick_count: Int,
  presenters: List<Presenter>,
  candidates: List<Student>,
}

pub data StudentTicks { id: Text, name: Text, marks: List<(Text, Mark)>, ticked: Int }
pub data Board { students: List<StudentTicks>, problems: List<BoardProblem> }

pub fn Board.new(db: State, user: User, sheet_id: Str) -> Board {
  problems = access.taught_sheet(db, user, sheet_id).details.problems
  lineup = Lineup.load(db, user, sheet_id)
  Board {
    students: lineup.enrolled.map(id => {
      entry = access.entry(db, user, sheet_id, id)
      name = account.name_of(db, id)
      StudentTicks { id, name, marks: entry.marks(problems), ticked: entry.count_ticked(problems) }
    }),
    problems: problems.map(problem => BoardProblem(db, lineup, problem)),
  }
}

fn BoardProblem.new(db: State, lineup: Lineup, problem: Problem) -> BoardProblem {
  var presenters = List<Presenter>()
  for id, entry in lineup.entries {
    turn = entry.turns.get(problem.id) else continue
    presenters.push(Presenter { student: Student(db, lineup, id), turn })
  }

  candidates = lineup.candidates(problem.id).map(id => Student(db, lineup, id))
  BoardProblem {
    problem,
    tick_count: lineup.enrolled.count(id => lineup.entries.get(id)?.ticks.has(problem.id) == true),
    presenters: presenters.sorted_by(presenter => presenter.turn != :unprepared),
    candidates: candidates.sorted_by(student => (student.turn_count, student.name[..])),
  }
}

fn Student.new(db: State, lineup: Lineup, id: Str) -> Student {
  Student { id, name: account.name_of(db, id), turn_count: lineup.turn_count(id) }
}
