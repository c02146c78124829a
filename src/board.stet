// What the tutor sees of a sheet: who ticked each problem, and who presents it.
import fields
import format { Flat }
import json { Json }
import server/backend { User }
import ../share/progress { Attendance, Square, Turn }
import ../share/sheet_details { Problem }
import ./access
import ./account
import ./lineup { Lineup }
import ./names
import ./state { Enrollment, Sheet, State }

// `turn_count` is for the whole course. The screen may be projected, so a student only has an
// `email` here if it takes that to tell them from another.
pub data Student { key id: Text, name: Text, email: Text?, turn_count: Int, is_removed: Bool }

pub Student is fields.Fields  // so that the page's tables can sort by name

pub data Presenter { student: Student, turn: Turn }

// `presenters` begins with any who were found unprepared. `candidates` are the others who could be
// called, with the fewest turns first.
pub data BoardProblem {
  problem: Problem,
  tick_count: Int,
  presenters: List<Presenter>,
  candidates: List<Student>,
  changed_for: List<Text>,  // the ids of those who ticked an older text
}

pub data StudentTicks {
  student: Flat<Student>,  // Callers find its fields beside the others in the JSON.
  squares: List<(Text, Square)>,
  ticked: Int,
  attendance: Attendance,
}

pub StudentTicks is Json { squares as "marks" }  // the name that callers know

pub data Board { students: List<StudentTicks>, problems: List<BoardProblem> }

pub fn Board.new(db: State, user: User, sheet_id: Str) -> Board {
  sheet = access.taught_sheet(db, user, sheet_id)
  problems = sheet.details.problems
  lineup = Lineup.load(db, user, sheet_id)
  students = students_by_id(db, lineup, access.enrollments(db, user, sheet.course_id))
  Board {
    students: lineup.enrolled.map(id => {
      entry = access.entry(db, user, sheet_id, id)
      StudentTicks {
        student: Flat(students[id]),
        squares: entry.squares(problems),
        ticked: entry.count_ticked(problems),
        attendance: entry.attendance,
      }
    }),
    problems: problems.map(problem => BoardProblem(lineup, students, sheet, problem)),
  }
}

// This includes those who have been removed, since they may still have a verdict.
fn students_by_id(
  db: State,
  lineup: Lineup,
  enrollments: Map<Text, Enrollment>,
) -> Map<Text, Student> {
  emails = emails_of_namesakes(db, enrollments)
  var students = Map<Text, Student>()
  for id, enrollment in enrollments {
    students[id] = Student {
      id,
      name: names.shown(account.name_of(db, id)),
      email: emails.get(id),
      turn_count: lineup.turn_count(id),
      is_removed: enrollment.is_removed,
    }
  }

  students
}

// The addresses of the current students who share a name with another, by student id.
fn emails_of_namesakes(db: State, enrollments: Map<Text, Enrollment>) -> Map<Text, Text> {
  var by_name = Map<Text, List<(Text, Text)>>()
  for id, enrollment in enrollments {
    if enrollment.is_removed { continue }
    name = names.key(account.name_of(db, id))
    by_name.get_or_insert(name, []).push((id, enrollment.email))
  }

  namesakes = by_name.values().filter(students => students.size > 1).flat_map(students => students)
  Map.of(namesakes, ((id, email)) => (id, email))
}

fn BoardProblem.new(
  lineup: Lineup,
  students: Map<Text, Student>,
  sheet: Sheet,
  problem: Problem,
) -> BoardProblem {
  var presenters = List<Presenter>()
  for id, entry in lineup.entries {
    turn = entry.turns.get(problem.id) else continue
    presenters.push(Presenter { student: students[id], turn })
  }

  candidates = lineup.candidates(problem.id).map(id => students[id])
  BoardProblem {
    problem,
    tick_count: lineup.enrolled.count(id => lineup.entries.get(id)?.ticks.has(problem.id) == true),
    presenters: presenters.sorted_by(presenter => presenter.turn != :unprepared),
    candidates: candidates.sorted_by(student => (student.turn_count, student.name[..])),
    changed_for: lineup.entries.keys()
      .filter(id => lineup.entries.get(id)?.is_changed(sheet, problem.id) == true),
  }
}
