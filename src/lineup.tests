import server/scenarios
import ./board { BoardProblem }
import ./class { Slot }
import ./classroom { Classroom, tick, ticks_of }
import ./main { play }
import ./roster
import ./sheets

type Position = Int where 0 <= it <= 2

type Step =
  | call
  | held_up
  | unprepared
  | undo_held_up
  | undo_unprepared
  | remove
  | restore
  | finish
  | resume

const names: List<Text> = ["ann", "bo", "cy"]
const ticked: List<List<Int>> = [[1, 2, 3], [1, 2], [1]]

// Most generated steps are mistakes, as from a screen that's out of date.
test "whatever the tutor tries, it's done or explained, and the class still adds up" (
  steps: List<(Step, Position, Position)>,
) with scenarios {
  set_time_limit(2m)
  play(() => {
    room = Classroom()
    students = names.map(name => room.enroll(name))
    sheet_id = room.add_sheet("Limits", 3)
    for i, student in students { tick(student, sheet_id, ticked[i]) }
    room.lock(sheet_id)
    ids = names.map(name => room.student_id(name))

    for (step, problem, student) in steps {
      slot = room.slot(sheet_id, problem + 1, names[student])
      take_step(room, step, slot) catch refusal { expect refusal.kind is :invalid }
      is_in_class = room.tutor.send(Server.sheets.page(sheet_id)).sheet.stage == :locked
      for shown in room.board(sheet_id).problems { check_problem(shown, ids, is_in_class) }
    }

    for i, student in students {
      room.restore(names[i])
      expect ticks_of(student, sheet_id) == ticked[i]
    }
  })
}

fn take_step(room: Classroom, step: Step, slot: Slot) {
  room.tutor.send(match step {
    :call => Server.class.call(slot)
    :held_up | :unprepared => Server.class.record(slot, step == :held_up)
    :undo_held_up | :undo_unprepared => Server.class.undo(slot, step == :undo_held_up)
    :remove | :restore => Server.roster.set_removed(room.id, slot.student_id, step == :remove)
    :finish => Server.class.finish(slot.sheet_id)
    :resume => Server.class.resume(slot.sheet_id)
  })
}

fn check_problem(shown: BoardProblem, ids: [Text], is_in_class: Bool) {
  for presenter in shown.presenters {
    expect ids.find(presenter.student.id) is some(i) and ticked[i].has(shown.problem.id)
  }

  standing = shown.presenters.count(presenter => presenter.turn != :unprepared)
  if is_in_class {
    expect standing == 1 or (standing == 0 and shown.candidates.is_empty())
  } else {
    expect standing <= 1 and shown.presenters.all(presenter => presenter.turn != :called)
  }
}
