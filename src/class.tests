import calls { Edit }
import tasks
import server/scenarios { TestClient }
import ./classroom { Classroom, sheet_of, tick }
import ./main { play }
import ./sheets
import ./ticks

test "locking calls someone who ticked each problem, favoring those who presented least"
    with scenarios {
  play(() => {
    room = Classroom()
    (ann, bo, _) = (room.enroll("ann"), room.enroll("bo"), room.enroll("cy"))
    (first, second) = (room.add_sheet("Limits", 3), room.add_sheet("Series", 3))
    tick(ann, first, [1, 3])
    expect room.lineup(first) == ["", "", ""]
    room.lock(first)
    expect room.lineup(first) == ["ann called", "", "ann called"]

    tick(ann, second, [1, 2, 3])
    tick(bo, second, [1, 2])
    room.lock(second)
    expect room.lineup(second) == ["bo called", "bo called", "ann called"]
  })
}

test "ties are drawn by lot, so nobody can tell that they're safe" with scenarios {
  play(() => {
    room = Classroom()
    students = [room.enroll("ann"), room.enroll("bo")]
    var lineups = Set<List<Text>>()
    for week in 1..=3 {
      sheet = room.add_sheet("Sheet {week}", 20)
      for student in students { tick(student, sheet, List.filled_by(20, i => i + 1)) }
      room.lock(sheet)
      expect room.lineup(sheet).count(line => line == "ann called") == 10
      lineups.add(room.lineup(sheet))
    }

    expect lineups.size > 1
  })
}

test "only the tutor calls someone else, who has to have ticked the problem" with scenarios {
  play(() => {
    room = Classroom()
    (ann, bo, sheet) = (room.enroll("ann"), room.enroll("bo"), room.add_sheet("Limits", 2))
    tick(ann, sheet, [1, 2])
    tick(bo, sheet, [1])
    ann_for_1 = Server.class.call(room.slot(sheet, 1, "ann"))
    expect room.tutor.send(ann_for_1) fails e and e.message == "Lock the sheet first."

    room.lock(sheet)
    expect room.lineup(sheet) == ["bo called", "ann called"]
    expect bo.send(ann_for_1) fails e and e.kind is :forbidden
    bo_for_2 = Server.class.call(room.slot(sheet, 2, "bo"))
    expect room.tutor.send(bo_for_2) fails e and e.message.contains("who ticked that problem")
    room.tutor.send(ann_for_1)
    expect room.lineup(sheet) == ["ann called", "ann called"]
  })
}

test "nobody is called or judged for a problem that was taken off the sheet" with scenarios {
  play(() => {
    room = Classroom()
    (ann, sheet) = (room.enroll("ann"), room.add_sheet("Limits", 3))
    tick(ann, sheet, [1, 3])
    shortening = Edit.of(sheet_of("Limits", 3), sheet_of("Limits", 2))
    _ = room.tutor.send(Server.sheets.update(sheet, shortening))
    room.lock(sheet)

    slot = room.slot(sheet, 3, "ann")
    for attempt in [Server.class.call(slot), Server.class.record(slot, false)] {
      expect room.tutor.send(attempt) fails e and e.message == "That problem isn't on the sheet."
    }

    report = room.report("ann")
    expect report.standing.credited == 1 and report.turn_count == 1
  })
}

// Returns a locked sheet on which Ann is called for all three problems. Bo ticked the first two.
fn ann_at_the_board() -> (Classroom, Text, TestClient) {
  room = Classroom()
  (ann, bo, sheet) = (room.enroll("ann"), room.enroll("bo"), room.add_sheet("Limits", 3))
  tick(ann, sheet, [1, 2, 3])
  tick(bo, sheet, [1, 2])
  room.lock(sheet)
  for id in 1..=3 { room.ensure_called(sheet, id, "ann") }
  (room, sheet, ann)
}

test "an unprepared student's problems pass to others, and they can't be called back"
    with scenarios {
  play(() => {
    (room, sheet, _) = ann_at_the_board()
    room.record(sheet, 1, "ann", has_held_up: false)
    expect room.lineup(sheet) == ["ann unprepared, bo called", "bo called", ""]
    expect room.call(sheet, 3, "ann") fails e and e.kind is :invalid
  })
}

test "undoing a verdict puts the student back at the board" with scenarios {
  play(() => {
    (room, sheet, _) = ann_at_the_board()
    room.record(sheet, 1, "ann", has_held_up: false)
    undoing = Server.class.undo(room.slot(sheet, 1, "ann"), false)
    room.tutor.send(undoing)
    expect room.lineup(sheet) == ["ann called", "bo called", "ann called"]
    expect room.tutor.send(undoing) fails e and e.message == "That has already been undone."
  })
}

test "a problem that has been presented isn't given to anyone again" with scenarios {
  play(() => {
    (room, sheet, _) = ann_at_the_board()
    room.record(sheet, 1, "ann", has_held_up: false)
    room.record(sheet, 1, "bo", has_held_up: true)
    room.undo(sheet, 1, "ann", has_held_up: false)
    expect room.lineup(sheet) == ["bo held_up", "bo called", "ann called"]
    expect room.call(sheet, 1, "ann") fails e
      and e.message == "That problem has already been presented."
  })
}

test "only the tutor gives a verdict, and only on the student who is called" with scenarios {
  play(() => {
    (room, sheet, ann) = ann_at_the_board()
    slot = room.slot(sheet, 1, "ann")
    expect ann.send(Server.class.record(slot, true)) fails e and e.kind is :forbidden
    expect room.record(sheet, 1, "bo", has_held_up: false) fails e
      and e.message.contains("isn't waiting")
    room.record(sheet, 1, "ann", has_held_up: false)
    expect ann.send(Server.class.undo(slot, false)) fails e and e.kind is :forbidden
  })
}

test "of two verdicts that are sent at once, one is saved and the other refused" with scenarios {
  play(() => {
    (room, sheet, _) = ann_at_the_board()
    slot = room.slot(sheet, 3, "ann")
    simulate(only: [], () => {
      replies = tasks.map_index(2, i => room.tutor.post_call(Server.class.record(slot, i == 0)))
      expect replies.count(reply => reply.status() == 200) == 1
      verdict = if replies[0].status() == 200 { "ann held_up" } else { "ann unprepared" }
      expect room.lineup(sheet)[2] == verdict
    })
  })
}

test "a verdict is saved whole and once, even if the server crashes" with scenarios {
  play(() => {
    (room, sheet, _) = ann_at_the_board()
    verdict = Server.class.record(room.slot(sheet, 1, "ann"), false)
    same_call = room.tutor.with_header("idempotency-key", "verdict")
    _ = simulate(() => same_call.post_call(verdict))
    same_call.send(verdict)
    expect room.lineup(sheet) == ["ann unprepared, bo called", "bo called", ""]
  })
}

test "a finished class takes no verdicts or ticks, and resuming it doesn't unlock it"
    with scenarios {
  play(() => {
    (room, sheet, ann) = ann_at_the_board()
    expect ann.send(Server.class.finish(sheet)) fails e and e.kind is :forbidden
    room.finish(sheet)
    expect room.record(sheet, 1, "ann", has_held_up: false) fails e
      and e.message.contains("finished")
    expect ann.send(Server.ticks.set(sheet, 1, false, 0)) fails e and e.message.contains("locked")

    expect ann.send(Server.class.resume(sheet)) fails e and e.kind is :forbidden
    room.resume(sheet)
    expect ann.send(Server.ticks.set(sheet, 1, false, 0)) fails e and e.message.contains("locked")
  })
}

test "an open sheet can't be locked by finishing or resuming its class" with scenarios {
  play(() => {
    room = Classroom()
    sheet = room.add_sheet("Limits", 1)
    expect room.finish(sheet) fails e and e.kind is :invalid
    expect room.resume(sheet) fails e and e.kind is :invalid
  })
}
