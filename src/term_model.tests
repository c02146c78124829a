// Plays a term on the server and on a plain model of NOTES.md, and compares them after each step.
// The model can't know how lots fall, so it checks each of the server's proposals and adopts it.
import random
import server/scenarios { TestClient }
import ../share/progress { Attendance, Stage, Turn }
import ../share/sheet_details { Problem }
import ./attendance { ShownAttendance }
import ./class
import ./classroom { Classroom, analysis, problems_of, sheet_of, tick }
import ./enrolling
import ./main { play }
import ./roster { RosterRow }
import ./ticks

const names: List<Text> = ["ann", "bo", "cy"]
const sheet_count = 3
const problem_ids: List<Int> = [1, 2, 3]

type Action =
  | tick
  | untick
  | stale_tick
  | reword
  | leave_out_problem
  | lock
  | finish_others_and_lock
  | call
  | held_up
  | unprepared
  | undo_held_up
  | undo_unprepared
  | finish
  | resume
  | remove
  | restore
  | set_present
  | set_absent
  | set_excused
  | stale_attendance

// `sheet` and `student` are positions, and `problem` is an id.
data Cell { sheet: Int, problem: Int, student: Int }

data ModelSheet {
  stage: Stage = :open,
  left_out: Int? = none,
  reworded: Set<Int> = Set(),
  removed_at_locking: Set<Int> = Set(),
}

data Model {
  sheets: List<ModelSheet> = List.filled(sheet_count, ModelSheet {}),
  ticks: Set<Cell> = Set(),
  changed_ticks: Set<Cell> = Set(),
  turns: Map<Cell, Turn> = Map(),
  removed: Set<Int> = Set(),
  attendances: Map<(Int, Int), Attendance> = Map(),  // by sheet and student
}

// ## The model

fn Cell.shares_problem(self, other: Cell) -> Bool {
  @sheet == other.sheet and @problem == other.problem
}

fn Cell.shares_entry(self, other: Cell) -> Bool {
  @sheet == other.sheet and @student == other.student
}

fn Model.attendance(self, sheet: Int, student: Int) -> Attendance {
  @attendances.get((sheet, student)) else :present
}

table attendance_after(action: Action) -> Attendance {
  :set_absent  => :absent
  :set_excused => :excused
  else         => :present
}

fn Model.is_credited(self, cell: Cell) -> Bool {
  if @attendance(cell.sheet, cell.student) != :present { return false }
  sheet = @sheets[cell.sheet]
  is_canceled = @turns.any((other, turn) => other.shares_entry(cell) and turn == :unprepared)
  @ticks.has(cell) and sheet.stage != :open and sheet.left_out != cell.problem and not is_canceled
}

fn Model.could_present(self, cell: Cell) -> Bool {
  @sheets[cell.sheet].stage == :locked
    and @is_credited(cell)
    and not @removed.has(cell.student)
    and not @turns.any((other, turn) => other.shares_problem(cell) and turn == :held_up)
}

fn Model.has_presenter(self, cell: Cell) -> Bool {
  @turns.any((other, turn) => other.shares_problem(cell) and turn != :unprepared)
}

fn Model.turn_count(self, student: Int) -> Int {
  @turns.count((cell, _) => cell.student == student)
}

fn Model.accepts(self, action: Action, cell: Cell) -> Bool {
  sheet = @sheets[cell.sheet]
  match action {
    :tick | :untick | :stale_tick => {
      sheet.stage == :open and sheet.left_out != cell.problem and not @removed.has(cell.student)
    }
    :reword | :leave_out_problem | :lock | :finish_others_and_lock => sheet.stage == :open
    :call => @could_present(cell) and not @turns.has(cell)
    :held_up | :unprepared => @turns.get(cell) is some(:called)
    :undo_held_up => sheet.stage == :locked and @turns.get(cell) is some(:held_up)
    :undo_unprepared => sheet.stage == :locked and @turns.get(cell) is some(:unprepared)
    :finish => sheet.stage == :locked
    :resume => sheet.stage == :finished
    :remove | :restore | :set_present => true
    :set_absent | :set_excused => {
      not @turns.any((other, turn) => other.shares_entry(cell) and turn != :called)
    }
    :stale_attendance => false
  }
}

fn Model.change_text(edit self, cell: Cell) {
  @sheets[cell.sheet].reworded.add(cell.problem)
  for other in @ticks {
    if other.shares_problem(cell) { @changed_ticks.add(other) }
  }
}

fn Model.apply(edit self, action: Action, cell: Cell) {
  if action is :lock | :finish_others_and_lock { @sheets[cell.sheet].removed_at_locking = @removed }
  match action {
    :tick | :untick | :stale_tick => {
      if action == :untick { _ = @ticks.swap_remove(cell) } else { @ticks.add(cell) }
      _ = @changed_ticks.swap_remove(cell)
      if action == :stale_tick and @sheets[cell.sheet].reworded.has(cell.problem) {
        @changed_ticks.add(cell)
      }
    }
    :reword => @change_text(cell)
    :leave_out_problem => {
      @change_text(cell)
      @sheets[cell.sheet].left_out = cell.problem
    }
    :finish_others_and_lock => {
      for waiting, turn in @turns {
        if turn == :called { @sheets[waiting.sheet].stage = :finished }
      }

      @sheets[cell.sheet].stage = :locked
    }
    :lock | :resume => @sheets[cell.sheet].stage = :locked
    :call | :stale_attendance => {}
    :held_up => @turns[cell] = :held_up
    :unprepared => @turns[cell] = :unprepared
    :undo_held_up | :undo_unprepared => _ = @turns.swap_remove(cell)
    :finish => @sheets[cell.sheet].stage = :finished
    :remove => _ = @removed.add(cell.student)
    :restore => _ = @removed.swap_remove(cell.student)
    :set_present | :set_absent | :set_excused => {
      @attendances[(cell.sheet, cell.student)] = attendance_after(action)
    }
  }

  if action is :call | :undo_held_up | :undo_unprepared and @could_present(cell) {
    @turns.retain((other, turn) => turn != :called or not other.shares_problem(cell))
    @turns[cell] = :called
  }

  // Anyone who can no longer present stops waiting.
  settled = copy self
  @turns.retain((other, turn) => turn != :called or settled.could_present(other))
}

// `shown` is every turn that the server has. Removing a student can leave gaps on several sheets,
// and each of those has its own draw, in the order of their classes.
fn Model.adopt_proposals(edit self, shown: Map<Cell, Turn>) {
  for sheet in 0..sheet_count {
    @adopt_draw(shown.keys().filter(cell => cell.sheet == sheet and not @turns.has(cell)))
  }

  expect shown == @turns
  for cell in @ticks { expect @has_presenter(cell) or not @could_present(cell) }
}

fn Model.adopt_draw(edit self, proposals: [Cell]) {
  for cell in proposals {
    expect @could_present(cell) and not @has_presenter(cell)
    @turns[cell] = :called
  }

  for rival in @ticks {
    if not @could_present(rival) { continue }
    for chosen in proposals.filter(cell => cell.shares_problem(rival)) {
      expect @turn_count(chosen.student) - 1 <= @turn_count(rival.student)
    }
  }
}

fn Model.check_standing(self, student: Int, row: RosterRow) {
  var set = 0, locked = 0, excused = 0, absences = 0, excuses = 0
  for at, sheet in @sheets {
    size = problem_ids.count(id => sheet.left_out != id)
    set += size
    if sheet.stage == :open { continue }
    if @attendance(at, student) == :absent { absences += 1 }
    if @attendance(at, student) == :excused {
      excuses += 1
      excused += size
    } else {
      locked += size
    }
  }

  total = max(analysis.planned_problems, set) - excused
  var required = 0
  while required * 100 < total * analysis.pass_percent { required += 1 }
  credited = @ticks.count(it => it.student == student and @is_credited(it))
  expect (row.standing.credited, row.turn_count) == (credited, @turn_count(student))
  expect (row.standing.locked, row.standing.required) == (locked, some(required))
  expect (row.absent_count, row.excused_count) == (absences, excuses)
}

// How many of the class ticked the problem and how many there are, if that student may be told.
fn Model.figure(self, cell: Cell) -> (Int, Int)? {
  sheet = @sheets[cell.sheet]
  if sheet.stage == :open { return none }
  var ticked = 0, unticked = 0, is_same_class = true
  for student in 0..names.size {
    if student == cell.student { continue }
    if @removed.has(student) != sheet.removed_at_locking.has(student) { is_same_class = false }
    if @removed.has(student) { continue }
    if @ticks.has(Cell { ..cell, student }) { ticked += 1 } else { unticked += 1 }
  }

  others = ticked + unticked
  if others > 0 and (ticked == 0 or unticked == 0 or not is_same_class) { return none }
  (ticked + if @ticks.has(cell) { 1 } else { 0 }, others + 1)
}

// ## The server

data Term {
  room: Classroom,
  students: List<TestClient>,
  student_ids: List<Text>,
  sheet_ids: List<Text>,
}

fn Term.new() -> Term {
  room = Classroom()
  students = names.map(name => room.enroll(name))
  student_ids = names.map(name => room.student_id(name))
  sheet_ids = List.filled_by(sheet_count, _ => room.add_sheet("Limits", problem_ids.size))

  // Ann's turns and credit in another course mustn't count in this one.
  elsewhere = Classroom(tutor_name: "tom")
  _ = students[0].send(Server.enrolling.join(elsewhere.code()))
  other_sheet = elsewhere.add_sheet("Groups", problem_ids.size)
  tick(students[0], other_sheet, problem_ids)
  elsewhere.lock(other_sheet)
  Term { room, students, student_ids, sheet_ids }
}

fn Term.send(self, action: Action, cell: Cell) {
  (sheet_id, name) = (@sheet_ids[cell.sheet], names[cell.student])
  tutor = @room.tutor
  match action {
    :tick | :untick => {
      student = @students[cell.student]
      shown = problems_of(student, sheet_id).first_where(own => own.problem.id == cell.problem)
      student.send(
        Server.ticks.set(sheet_id, cell.problem, action == :tick, shown?.revision else 0)
      )
    }
    // This comes from a screen that shows the sheet as it was set.
    :stale_tick => tick(@students[cell.student], sheet_id, [cell.problem])
    :reword => @room.edit_sheet(sheet_id, (edit details) => {
      details.problems = details.problems.map(it => if it.id == cell.problem {
        Problem { ..it, statement: "{it.statement}x" }
      } else {
        it
      })
    })
    :leave_out_problem => @room.edit_sheet(sheet_id, (edit details) => {
      all = sheet_of("Limits", problem_ids.size).problems
      details.problems = all.filter(it => it.id != cell.problem).map(original => {
        details.problems.first_where(it => it.id == original.id) else original
      })
    })
    :lock => @room.lock(sheet_id)
    :finish_others_and_lock => {
      named = tutor.send(Server.class.unfinished(sheet_id)).map(it => it.id)
      tutor.send(@room.lock_call(sheet_id, named))
    }
    :call => @room.call(sheet_id, cell.problem, name)
    :held_up | :unprepared => @room.record(sheet_id, cell.problem, name, action == :held_up)
    :undo_held_up | :undo_unprepared => {
      @room.undo(sheet_id, cell.problem, name, action == :undo_held_up)
    }
    :finish => @room.finish(sheet_id)
    :resume => @room.resume(sheet_id)
    :remove => @room.remove(name)
    :restore => @room.restore(name)
    :set_present | :set_absent | :set_excused | :stale_attendance => {
      saved = @room.report(name).results[cell.sheet].attendance
      attendance = if action == :stale_attendance {
        Attendance.all[(Int(saved) + 1) % 3]
      } else {
        saved
      }

      shown = ShownAttendance { sheet_id, student_id: @student_ids[cell.student], attendance }
      tutor.send(Server.attendance.set(shown, attendance_after(action)))
    }
  }
}

fn Term.position_of(self, student_id: Text) -> Int {
  @student_ids.find(student_id) else panic("not one of the course's students")
}

fn Term.shown_turns(self) -> Map<Cell, Turn> {
  var turns = Map<Cell, Turn>()
  for sheet, sheet_id in @sheet_ids {
    for shown in @room.board(sheet_id).problems {
      for presenter in shown.presenters {
        student = @position_of(presenter.student.id)
        turns[Cell { sheet, problem: shown.problem.id, student }] = presenter.turn
      }
    }
  }

  turns
}

// ## Comparing them

fn Term.take_step(self, edit model: Model, action: Action, cell: Cell) {
  if not model.accepts(action, cell) {
    is_shut_out = action is :tick | :untick | :stale_tick and model.removed.has(cell.student)
    expect @send(action, cell) fails e and e.kind == if is_shut_out { :not_found } else { :invalid }
    return
  }

  @send(action, cell)
  model.apply(action, cell)
  model.adopt_proposals(@shown_turns())
  for shown in @room.board(@sheet_ids[cell.sheet]).problems {
    for student, id in @student_ids {
      is_changed = model.changed_ticks.has(Cell { ..cell, problem: shown.problem.id, student })
      expect shown.changed_for.has(id) == is_changed
    }
  }

  for row in @room.tutor.send(Server.roster.list(@room.id)) {
    model.check_standing(@position_of(row.member.id), row)
  }

  for student, client in @students {
    if model.removed.has(student) { continue }
    for own in problems_of(client, @sheet_ids[cell.sheet]) {
      expect own.figure.map(it => (it.ticked, it.class_size))
        == model.figure(Cell { ..cell, problem: own.problem.id, student })
    }
  }
}

// A drawn list of steps seldom gets far into a class, so this draws a long one from a seed. Each
// week begins with ticking. After that come any steps, on that sheet or an earlier one.
test "a term's refusals, proposals, verdicts, changed ticks, figures and credit match a model" (
  seed: u64,
) with scenarios {
  set_time_limit(5m)
  play(() => {
    term = Term()
    var model = Model {}, dice = random.new(seed), cells = List<Cell>()
    for sheet in 0..sheet_count {
      week = problem_ids.flat_map(problem => {
        List.filled_by(names.size, student => Cell { sheet, problem, student })
      })

      for cell in week {
        if dice.below(4) > 0 { term.take_step(edit model, :tick, cell) }
      }

      locking = if dice.below(2) == 0 { Action.lock } else { :finish_others_and_lock }
      away = if dice.below(2) == 0 { Action.set_absent } else { :set_excused }
      for action in [
        Action.reword,
        away,
        :tick,
        :stale_tick,
        :untick,
        :leave_out_problem,
        locking,
      ] {
        if dice.below(3) > 0 {
          term.take_step(edit model, action, week[dice.below(week.size)])
        }
      }

      cells.extend(week)
      for _ in 0..25 {
        action = Action.all[dice.below(Action.all.size)]
        fitting = cells.filter(cell => model.accepts(action, cell))
        choices = if fitting.is_empty() or dice.below(4) == 0 { cells } else { fitting }
        term.take_step(edit model, action, choices[dice.below(choices.size)])
      }
    }
  })
}
