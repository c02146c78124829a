// Locking a sheet while other classes of its course still have someone waiting.
import test_tabs { css }
import server/scenarios
import ../share/progress { Stage }
import ./classroom { Classroom, tick }
import ./main { play }
import ./roster
import ./sheets

// Ann is waiting for both problems of Week 1. She and Bo have ticked both of Week 2, which is open.
fn two_weeks() -> (Classroom, Text, Text) {
  room = Classroom()
  (ann, bo) = (room.enroll("ann"), room.enroll("bo"))
  (first, second) = (room.add_sheet("Week 1", 2, day: 2), room.add_sheet("Week 2", 2, day: 9))
  tick(ann, first, [1, 2])
  room.lock(first)
  for student in [ann, bo] { tick(student, second, [1, 2]) }
  (room, first, second)
}

fn stages(room: Classroom) -> List<Stage> {
  room.tutor.send(Server.sheets.list(room.id)).map(sheet => sheet.stage)
}

// Each student's credit and turns, in the order of their names.
fn results(room: Classroom) -> List<(Int, Int)> {
  rows = room.tutor.send(Server.roster.list(room.id)).sorted_by(row => row.member.name)
  rows.map(row => (row.standing.credited, row.turn_count))
}

test "finishing a forgotten class at the next lock keeps its waiting calls out of the draw"
    with scenarios, test_tabs {
  play(() => {
    (room, _, second) = two_weeks()
    desk = room.tutor.open_tab("/sheets/{second}")
    desk.click("Lock the sheet")
    expect desk.has_text(css("dialog"), "Week 1")
    desk.click("Finish and lock")
    expect stages(room) == [:finished, :locked]
    expect room.lineup(second).sorted() == ["ann called", "bo called"]
    expect results(room) == [(4, 1), (2, 1)]
  })
}
