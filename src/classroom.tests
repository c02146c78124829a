// The class that most scenes begin with. Tess is its tutor. A student's `name` is the start of
// their address, whatever they're shown as.
import calls { Edit, ExportCall, Seen }
import time
import server/scenarios { TestClient }
import ../share/course_details { CourseDetails, PassPercent }
import ../share/progress { Attendance }
import ../share/sheet_details { Problem, SheetDetails, Statement }
import ./account { joined }
import ./attendance { ShownAttendance }
import ./board { Board }
import ./class { Slot }
import ./courses
import ./enrolling
import ./gradebook
import ./people { approved }
import ./reports { Report }
import ./roster
import ./sheets
import ./ticks { OwnProblem }

pub data Classroom { tutor: TestClient, id: Text }

// The term has ten problems, and a student needs six of them.
pub const analysis = CourseDetails { title: "Analysis I", pass_percent: 55, planned_problems: 10 }

pub fn Classroom.new(tutor_name: Str = "tess") -> Classroom {
  tutor = approved(tutor_name)
  id = tutor.send(Server.courses.start(analysis))
  Classroom { tutor, id }
}

pub fn Classroom.set_pass_mark(self, pass_percent: PassPercent) {
  saved = @tutor.send(Server.courses.settings(@id))
  _ = @tutor.send(Server.courses.update(@id, Edit.of(saved, CourseDetails {
    ..saved,
    pass_percent,
  })))
}

// ## Students

pub fn Classroom.code(self) -> Text { @tutor.send(Server.enrolling.code(@id)) }

pub fn Classroom.enroll(self, name: Str, shown_as: Str? = none) -> TestClient {
  student = joined(name, shown_as: shown_as)
  _ = student.send(Server.enrolling.join(@code()))
  student
}

pub fn Classroom.student_id(self, name: Str) -> Text {
  members = @tutor.send(Server.roster.list(@id)).map(row => row.member)
  members.first_where(it => it.email == "{name}@example.com")?.id else panic("not in the course")
}

pub fn Classroom.remove(self, name: Str) {
  @tutor.send(Server.roster.set_removed(@id, @student_id(name), true))
}

pub fn Classroom.restore(self, name: Str) {
  @tutor.send(Server.roster.set_removed(@id, @student_id(name), false))
}

// ## Sheets and ticks

// Its class is on that day of March 2027, and its problems' ids and numbers count from 1.
pub fn sheet_of(title: Str, problem_count: Int, day: Int = 2) -> SheetDetails {
  SheetDetails {
    title,
    class_date: time.Date.of(2027, 3, day) else panic("March has no such day"),
    problems: List.filled_by(problem_count, i => Problem { id: i + 1, label: "{i + 1}" }),
  }
}

// Returns the new sheet's id.
pub fn Classroom.add_sheet(self, title: Str, problem_count: Int, day: Int = 2) -> Text {
  @tutor.send(Server.sheets.add(@id, sheet_of(title, problem_count, day: day)))
}

// They're in the order of their classes.
pub fn Classroom.sheet_ids(self) -> List<Text> {
  @tutor.send(Server.sheets.list(@id)).map(sheet => sheet.id)
}

pub fn Classroom.edit_sheet(self, sheet_id: Str, make_edit: fn(edit SheetDetails)) {
  saved = @tutor.send(Server.sheets.page(sheet_id)).sheet.details
  var edited = copy saved
  make_edit(edit edited)
  _ = @tutor.send(Server.sheets.update(sheet_id, Edit.of(saved, edited)))
}

pub fn Classroom.reword(self, sheet_id: Str, problem_id: Int, statement: Statement) {
  @edit_sheet(sheet_id, (edit details) => {
    details.problems =
      details.problems.map(it => if it.id == problem_id { Problem { ..it, statement } } else { it })
  })
}

// `revision` is how often the problems' texts had changed when the student saw them.
pub fn tick(student: TestClient, sheet_id: Str, problem_ids: [Int], revision: Size = 0) {
  for id in problem_ids { student.send(Server.ticks.set(sheet_id, id, true, revision)) }
}

pub fn problems_of(student: TestClient, sheet_id: Str) -> List<OwnProblem> {
  :student(problems, _) =
    student.send(Server.sheets.page(sheet_id)).side else panic("not a student")
  problems
}

pub fn ticks_of(student: TestClient, sheet_id: Str) -> List<Int> {
  problems_of(student, sheet_id).filter(own => own.is_ticked).map(own => own.problem.id)
}

// ## In class

pub fn Classroom.lock_call(self, sheet_id: Str, finishing: List<Text> = []) -> ExportCall<()> {
  Server.class.lock(Seen.of(@tutor.send(Server.sheets.page(sheet_id)).sheet), finishing)
}

pub fn Classroom.lock(self, sheet_id: Str) { @tutor.send(@lock_call(sheet_id)) }

pub fn Classroom.finish(self, sheet_id: Str) { @tutor.send(Server.class.finish(sheet_id)) }

pub fn Classroom.resume(self, sheet_id: Str) { @tutor.send(Server.class.resume(sheet_id)) }

pub fn Classroom.board(self, sheet_id: Str) -> Board {
  :tutor(shown) = @tutor.send(Server.sheets.page(sheet_id)).side else panic("not the tutor")
  shown
}

// Describes each problem's presenters, as in "ann unprepared, bo called".
pub fn Classroom.lineup(self, sheet_id: Str) -> List<Text> {
  @board(sheet_id).problems.map(problem => {
    problem.presenters.map(it => "{it.student.name} {it.turn.name}").join(", ")
  })
}

pub fn Classroom.slot(self, sheet_id: Str, problem_id: Int, name: Str) -> Slot {
  Slot { sheet_id, problem_id, student_id: @student_id(name) }
}

pub fn Classroom.call(self, sheet_id: Str, problem_id: Int, name: Str) {
  @tutor.send(Server.class.call(@slot(sheet_id, problem_id, name)))
}

// Calls the student for that problem, unless the draw did.
pub fn Classroom.ensure_called(self, sheet_id: Str, problem_id: Int, name: Str) {
  student_id = @student_id(name)
  is_called = @board(sheet_id).problems.any(shown => {
    shown.problem.id == problem_id
      and shown.presenters.any(it => it.student.id == student_id and it.turn == :called)
  })

  if not is_called { @call(sheet_id, problem_id, name) }
}

pub fn Classroom.record(self, sheet_id: Str, problem_id: Int, name: Str, has_held_up: Bool) {
  @tutor.send(Server.class.record(@slot(sheet_id, problem_id, name), has_held_up))
}

pub fn Classroom.undo(self, sheet_id: Str, problem_id: Int, name: Str, has_held_up: Bool) {
  @tutor.send(Server.class.undo(@slot(sheet_id, problem_id, name), has_held_up))
}

// ## Attendance and credit

// What the tutor's screen would show now. The student mustn't have been removed.
pub fn Classroom.shown_attendance(self, sheet_id: Str, name: Str) -> ShownAttendance {
  student_id = @student_id(name)
  row = @board(sheet_id).students.first_where(it => it.student.value.id == student_id)
  ShownAttendance { sheet_id, student_id, attendance: row?.attendance else panic("removed") }
}

pub fn Classroom.set_attendance(self, sheet_id: Str, name: Str, wanted: Attendance) {
  @tutor.send(Server.attendance.set(@shown_attendance(sheet_id, name), wanted))
}

pub fn Classroom.report(self, name: Str) -> Report {
  @tutor.send(Server.roster.student(@id, @student_id(name))).report
}

pub fn Classroom.credit_and_turns(self, name: Str) -> (Int, Int) {
  report = @report(name)
  (report.standing.credited, report.turn_count)
}

// Each student's row, from Credited on.
pub fn Classroom.spreadsheet_rows(self) -> List<Text> {
  lines = @tutor.send(Server.gradebook.as_csv(@id)).replace("\"", "").lines()
  lines[1..].map(line => line.split(',').list()[2..].join(","))
}
