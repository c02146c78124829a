// Locking a sheet while other classes of its course still have someone waiting.
import calls { CallErrorKind }
import tasks
import test_tabs { css }
import server/scenarios { TestClient, wait }
import ../share/progress { Stage }
import ./class
import ./classroom { Classroom, analysis, tick }
import ./courses
import ./enrolling
import ./main { play }
import ./roster
import ./sheets

// Ann is waiting for both problems of Week 1. She and Bo have ticked both of Week 2, which is open.
fn two_weeks() -> (Classroom, Text, Text) {
  room = Classroom()
  (ann, bo) = (room.enroll("ann"), room.enroll("bo"))
  (first, second) = (room.add_sheet("Week 1", 2, day: 2), room.add_sheet("Week 2", 2, day: 9))
  tick(ann, first, [1, 2])
  room.lock(first)
  for student in [ann, bo] { tick(student, second, [1, 2]) }
  (room, first, second)
}

fn stages(room: Classroom) -> List<Stage> {
  room.tutor.send(Server.sheets.list(room.id)).map(sheet => sheet.stage)
}

// Each student's credit and turns, in the order of their names.
fn results(room: Classroom) -> List<(Int, Int)> {
  rows = room.tutor.send(Server.roster.list(room.id)).sorted_by(row => row.member.name)
  rows.map(row => (row.standing.credited, row.turn_count))
}

test "finishing a forgotten class at the next lock keeps its waiting calls out of the draw"
    with scenarios, test_tabs {
  play(() => {
    (room, _, second) = two_weeks()
    desk = room.tutor.open_tab("/sheets/{second}")
    desk.click("Lock the sheet")
    expect desk.has_text(css("dialog"), "Week 1")
    desk.click("Finish and lock")
    expect stages(room) == [:finished, :locked]
    expect room.lineup(second).sorted() == ["ann called", "bo called"]
    expect results(room) == [(4, 1), (2, 1)]
  })
}

test "a class that's left running still counts in the draw" with scenarios, test_tabs {
  play(() => {
    (room, _, second) = two_weeks()
    desk = room.tutor.open_tab("/sheets/{second}")
    desk.click("Lock the sheet")
    desk.click("Lock and leave running")
    expect stages(room) == [:locked, :locked] and room.lineup(second) == ["bo called", "bo called"]
    expect results(room) == [(4, 2), (2, 2)]
  })
}

// The edit either reaches the screen first, or only the server knows of it.
test "a lock that's refused finishes nothing" with scenarios, test_tabs {
  play(() => {
    (room, first, second) = two_weeks()
    desk = room.tutor.open_tab("/sheets/{second}")
    desk.click("Lock the sheet")
    if each(false, true) {
      room.reword(second, 1, "Find the limit.")
      wait(2s)
      desk.click("Finish and lock")
    } else {
      desk.set_network(:late_request(1s))
      desk.click("Finish and lock")
      room.reword(second, 1, "Find the limit.")
    }

    wait(3s)
    expect desk.screen().contains("changed")
    expect stages(room) == [:locked, :open] and room.lineup(first) == ["ann called", "ann called"]

    for target in ["Lock the sheet", "Finish and lock"] { desk.click(target) }
    expect stages(room) == [:finished, :locked]
  })
}

test "a lock finishes only the classes that it named, and skips one that's finished meanwhile"
    with scenarios, test_tabs {
  play(() => {
    room = Classroom()
    ann = room.enroll("ann")
    [first, _, third, sheet] = [(Fate.waiting, 1), (:waiting, 2), (:open, 3), (:open, 4)].map(
      ((fate, day)) => sheet_with_fate(room, ann, fate, day)
    ) else panic("there are four")
    desk = room.tutor.open_tab("/sheets/{sheet}")
    desk.click("Lock the sheet")
    room.finish(first)
    room.lock(third)
    wait(2s)
    expect desk.texts(css("dialog li")) == ["Sheet 1, Mar 1, 2027", "Sheet 2, Mar 2, 2027"]
    desk.click("Finish and lock")
    expect stages(room) == [:finished, :finished, :locked, :locked]
    expect room.lineup(third) == ["ann called", "ann called"]
  })
}

test "a lock can't finish an open sheet, or a class in another course" with scenarios {
  play(() => {
    (room, first, second) = two_weeks()
    own = Classroom { ..room, id: room.tutor.send(Server.courses.start(analysis)) }
    toms = Classroom(tutor_name: "tom")
    for (elsewhere, kind) in [(own, CallErrorKind.invalid), (toms, CallErrorKind.not_found)] {
      other = elsewhere.add_sheet("Groups", 1)
      elsewhere.lock(other)
      expect room.tutor.send(room.lock_call(second, [first, other])) fails e and e.kind == kind
      expect stages(elsewhere) == [:locked]
    }

    expect room.tutor.send(room.lock_call(second, [first, second])) fails e and e.kind is :invalid
    expect stages(room) == [:locked, :open] and room.lineup(first) == ["ann called", "ann called"]
  })
}

test "finishing and locking are saved together, even if the server crashes" with scenarios {
  play(() => {
    (room, first, second) = two_weeks()
    locking = room.lock_call(second, [first])
    _ = simulate(() => room.tutor.post_call(locking))
    expect (stages(room), results(room)) is ([:locked, :open], [(2, 2), (0, 0)])
      | ([:finished, :locked], [(4, 1), (2, 1)])
  })
}

test "a lock goes through if it races a verdict on its class, and Finish class" with scenarios {
  play(() => {
    (room, first, second) = two_weeks()
    sent = [
      room.lock_call(second, [first]),
      Server.class.record(room.slot(first, 1, "ann"), true),
      Server.class.finish(first),
    ]

    simulate(only: [], () => {
      statuses = tasks.map_index(3, i => room.tutor.post_call(sent[i]).status())
      expect statuses[0] == 200 and stages(room) == [:finished, :locked]
      expect room.lineup(first) == [if statuses[1] == 200 { "ann held_up" } else { "" }, ""]
    })
  })
}

type Fate = open | unticked | waiting | half_presented | presented | finished | resumed

table Choice      | button: Str {
  finish_and_lock | "Finish and lock"
  leave_running   | "Lock and leave running"
  cancel          | "Cancel"
}

// Returns a sheet of two problems, which only Ann may have ticked.
fn sheet_with_fate(room: Classroom, ann: TestClient, fate: Fate, day: Int) -> Text {
  sheet = room.add_sheet("Sheet {day}", 2, day: day)
  if fate != :unticked { tick(ann, sheet, [1, 2]) }
  if fate != :open { room.lock(sheet) }
  if fate is :half_presented | :presented { room.record(sheet, 1, "ann", has_held_up: true) }
  if fate == :presented { room.record(sheet, 2, "ann", has_held_up: true) }
  if fate is :finished | :resumed { room.finish(sheet) }
  if fate == :resumed { room.resume(sheet) }
  sheet
}

test "no lock counts a waiting call that the tutor wasn't asked about, or ends any other class" (
  earlier: Fate,
  later: Fate,
  choice: Choice,
) with scenarios, test_tabs {
  set_time_limit(5m)
  play(() => {
    room = Classroom()
    ann = room.enroll("ann")
    others = [sheet_with_fate(room, ann, earlier, 2), sheet_with_fate(room, ann, later, 16)]
    sheet = room.add_sheet("This week", 1, day: 9)

    // The tutor has left a class running in another course too.
    elsewhere = Classroom { ..room, id: room.tutor.send(Server.courses.start(analysis)) }
    _ = ann.send(Server.enrolling.join(elsewhere.code()))
    _ = sheet_with_fate(elsewhere, ann, :waiting, 3)

    var expected_stages = stages(room), expected_lineups = others.map(id => room.lineup(id))
    var named = List<Text>()
    for i, fate in [earlier, later] {
      if fate is not :waiting | :half_presented | :resumed { continue }
      named.push(if i == 0 { "Sheet 2, Mar 2, 2027" } else { "Sheet 16, Mar 16, 2027" })
      if choice == :finish_and_lock {
        expected_stages[i * 2] = :finished
        expected_lineups[i] = expected_lineups[i].map(line => line.replace("ann called", ""))
      }
    }

    desk = room.tutor.open_tab("/sheets/{sheet}")
    desk.click("Lock the sheet")
    expect desk.texts(css("dialog li")) == named
    desk.click(if named.is_empty() and choice != :cancel { "Lock it" } else { choice.button })

    if choice != :cancel { expected_stages[1] = :locked }
    expect stages(room) == expected_stages and others.map(id => room.lineup(id)) == expected_lineups
    expect stages(elsewhere) == [:locked] and desk.count(css("dialog")) == 0
  })
}
