import server/scenarios
import ./classroom { Classroom, tick }
import ./main { play }

test "locking calls someone who ticked each problem, favoring those who presented least"
    with scenarios {
  play(() => {
    room = Classroom()
    (ann, bo, _) = (room.enroll("ann"), room.enroll("bo"), room.enroll("cy"))
    (first, second) = (room.add_sheet("Limits", 3), room.add_sheet("Series", 3))
    tick(ann, first, [1, 3])
    expect room.lineup(first) == ["", "", ""]
    room.lock(first)
    expect room.lineup(first) == ["ann called", "", "ann called"]

    tick(ann, second, [1, 2, 3])
    tick(bo, second, [1, 2])
    room.lock(second)
    expect room.lineup(second) == ["bo called", "bo called", "ann called"]
  })
}

test "ties are drawn by lot, so nobody can tell that they're safe" with scenarios {
  play(() => {
    room = Classroom()
    students = [room.enroll("ann"), room.enroll("bo")]
    var lineups = Set<List<Text>>()
    for week in 1..=3 {
      sheet = room.add_sheet("Sheet {week}", 20)
      for student in students { tick(student, sheet, List.filled_by(20, i => i + 1)) }
      room.lock(sheet)
      expect room.lineup(sheet).count(line => line == "ann called") == 10
      lineups.add(room.lineup(sheet))
    }

    expect lineups.size > 1
  })
}

test "only the tutor calls someone else, who has to have ticked the problem" with scenarios {
  play(() => {
    room = Classroom()
    (ann, bo, sheet) = (room.enroll("ann"), room.enroll("bo"), room.add_sheet("Limits", 2))
    tick(ann, sheet, [1, 2])
    tick(bo, sheet, [1])
    ann_for_1 = Server.class.call(room.slot(sheet, 1, "ann"))
    expect room.tutor.send(ann_for_1) fails e and e.message == "Lock the sheet first."

    room.lock(sheet)
    expect room.lineup(sheet) == ["bo called", "ann called"]
    expect bo.send(ann_for_1) fails e and e.kind is :forbidden
    bo_for_2 = Server.class.call(room.slot(sheet, 2, "bo"))
    expect room.tutor.send(bo_for_2) fails e and e.message.contains("who ticked that problem")
    room.tutor.send(ann_for_1)
    expect room.lineup(sheet) == ["ann called", "ann called"]
  })
}
