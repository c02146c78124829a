// What the tutor sees of a sheet: who ticked each problem, and who presents it.
import server/backend { User }
import ../share/progress { Attendance, Mark, Turn }
import ../share/sheet_details { Problem }
import ./access
import ./account
import ./lineup { Lineup }
import ./names
import ./state { Sheet, State }

// `turn_count` is for the whole course. The screen may be projected, so a student only has an
// `email` here if it takes that to tell them from another.
pub data Student {
  key id: Text,
  name: Text,
  email: Text?,
  turn_count: Int,
  is_removed: Bool = false,
}

pub data Presenter { student: Student, turn: Turn }

// `presenters` begins with any who were found unprepared. `candidates` are the others who could be
// called, with the fewest turns first.
pub data BoardProblem {
  problem: Problem,
  tick_count: Int,
  presenters: List<Presenter>,
  candidates: List<Student>,
  changed_for: List<Text>,  // the ids of those who ticked an older text
}

pub data StudentTicks {
  id: Text,
  name: Text,
  email: Text?,
  marks: List<(Text, Mark)>,
  ticked: Int,
  attendance: Attendance,
}

pub data Board { students: List<StudentTicks>, problems: List<BoardProblem> }

pub fn Board.new(db: State, user: User, sheet_id: Str) -> Board {
  sheet = access.taught_sheet(db, user, sheet_id)
  problems = sheet.details.problems
  emails = emails_of_namesakes(db, user, sheet.course_id)
  lineup = Lineup.load(db, user, sheet_id)
  Board {
    students: lineup.enrolled.map(id => {
      entry = access.entry(db, user, sheet_id, id)
      StudentTicks {
        id,
        name: names.shown(account.name_of(db, id)),
        email: emails.get(id),
        marks: entry.marks(problems),
        ticked: entry.count_ticked(problems),
        attendance: entry.attendance,
      }
    }),
    problems: problems.map(problem => BoardProblem(db, lineup, emails, sheet, problem)),
  }
}

// The addresses of the current students who share a name with another, by student id.
fn emails_of_namesakes(db: State, user: User, course_id: Str) -> Map<Text, Text> {
  var by_name = Map<Text, List<(Text, Text)>>()
  for id, enrollment in access.enrollments(db, user, course_id) {
    if enrollment.is_removed { continue }
    name = names.key(account.name_of(db, id))
    by_name.get_or_insert(name, []).push((id, enrollment.email))
  }

  namesakes = by_name.values().filter(students => students.size > 1).flat_map(students => students)
  Map.of(namesakes, ((id, email)) => (id, email))
}

fn BoardProblem.new(
  db: State,
  lineup: Lineup,
  emails: Map<Text, Text>,
  sheet: Sheet,
  problem: Problem,
) -> BoardProblem {
  var presenters = List<Presenter>()
  for id, entry in lineup.entries {
    turn = entry.turns.get(problem.id) else continue
    student = Student { ..Student(db, lineup, emails, id), is_removed: not lineup.enrolled.has(id) }
    presenters.push(Presenter { student, turn })
  }

  candidates = lineup.candidates(problem.id).map(id => Student(db, lineup, emails, id))
  BoardProblem {
    problem,
    tick_count: lineup.enrolled.count(id => lineup.entries.get(id)?.ticks.has(problem.id) == true),
    presenters: presenters.sorted_by(presenter => presenter.turn != :unprepared),
    candidates: candidates.sorted_by(student => (student.turn_count, student.name[..])),
    changed_for: lineup.entries.keys()
      .filter(id => lineup.entries.get(id)?.is_changed(sheet, problem.id) == true),
  }
}

fn Student.new(db: State, lineup: Lineup, emails: Map<Text, Text>, id: Str) -> Student {
  Student {
    id,
    name: names.shown(account.name_of(db, id)),
    email: emails.get(id),
    turn_count: lineup.turn_count(id),
  }
}
