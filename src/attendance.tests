import calls { Seen }
import tasks
import server/scenarios { TestClient }
import ./account { signed_in }
import ./class
import ./classroom { Classroom, tick, ticks_of }
import ./main { play }
import ./sample_classes { ann_is_waiting }
import ./sheets
import ./ticks

fn candidates(room: Classroom, sheet_id: Str) -> List<List<Text>> {
  room.board(sheet_id).problems.map(problem => problem.candidates.map(it => it.name))
}

test "an absent student can tick but isn't called, and displaces no one when she's back"
    with scenarios {
  play(() => {
    room = Classroom()
    (ann, bo, sheet) = (room.enroll("ann"), room.enroll("bo"), room.add_sheet("Limits", 2))
    for student in [copy ann, bo] { tick(student, sheet, [1, 2]) }
    room.set_attendance(sheet, "ann", :absent)
    ann.send(Server.ticks.set(sheet, 1, false, 0))
    expect ticks_of(ann, sheet) == [2]
    tick(ann, sheet, [1])

    room.lock(sheet)
    expect room.lineup(sheet) == ["bo called", "bo called"]
    expect candidates(room, sheet) == [[], []]
    expect room.call(sheet, 1, "ann") fails e and e.kind is :invalid
    expect room.credit_and_turns("ann") == (0, 0) and room.report("ann").standing.locked == 2

    room.set_attendance(sheet, "ann", :present)
    expect room.credit_and_turns("ann") == (2, 0)
    expect room.lineup(sheet) == ["bo called", "bo called"]
    expect candidates(room, sheet) == [["ann"], ["ann"]]
  })
}

test "a presenter who isn't there is let off, and comes back to what has nobody" with scenarios {
  play(() => {
    (room, sheet, _, _) = ann_is_waiting()
    room.set_attendance(sheet, "ann", each(:absent, :excused))
    expect room.lineup(sheet) == ["bo called", "", "bo called"]
    expect room.credit_and_turns("ann") == (0, 0)
    room.set_attendance(sheet, "ann", :present)
    expect room.credit_and_turns("ann") == (2, 1)
    expect room.lineup(sheet) == ["bo called", "ann called", "bo called"]
  })
}

test "nobody is called in a finished class, and resuming it leaves out who is away" with scenarios {
  play(() => {
    (room, sheet, _, _) = ann_is_waiting()
    room.finish(sheet)
    for name in ["ann", "bo"] { room.set_attendance(sheet, name, :excused) }
    room.set_attendance(sheet, "bo", :present)
    expect room.lineup(sheet) == ["", "", ""]
    room.resume(sheet)
    expect room.lineup(sheet) == ["bo called", "", "bo called"]
  })
}

test "someone with a verdict can't be marked away until it's undone" with scenarios {
  play(() => {
    (room, sheet, _, _) = ann_is_waiting()
    room.record(sheet, 1, "ann", has_held_up: false)
    room.record(sheet, 3, "bo", has_held_up: true)
    for name in ["ann", "bo"] {
      for wanted in [Attendance.absent, :excused] {
        expect room.set_attendance(sheet, name, wanted) fails e
          and e.message.contains("Undo it before")
      }
    }

    expect room.lineup(sheet) == ["ann unprepared, bo called", "", "bo held_up"]
    room.undo(sheet, 1, "ann", has_held_up: false)
    room.set_attendance(sheet, "ann", :excused)
    expect room.lineup(sheet) == ["bo called", "", "bo held_up"]
    expect room.credit_and_turns("ann") == (0, 0)

    room.finish(sheet)
    expect room.set_attendance(sheet, "bo", :absent) fails e
      and e.message.contains("Resume the class")
  })
}

test "a change is accepted just if the screen showed the attendance that's saved" with scenarios {
  play(() => {
    (room, sheet, _, _) = ann_is_waiting()
    for saved in Attendance.all {
      for attendance in Attendance.all {
        for wanted in Attendance.all {
          room.set_attendance(sheet, "ann", saved)
          call = Server.attendance.set(
            ShownAttendance { ..room.shown_attendance(sheet, "ann"), attendance },
            wanted,
          )
          expect (room.tutor.post_call(call).status() == 200) == (attendance == saved)
          expect room.shown_attendance(sheet, "ann").attendance
            == if attendance == saved { wanted } else { saved }
        }
      }
    }
  })
}

test "only the tutor takes attendance, and only of the course's students" with scenarios {
  play(() => {
    (room, sheet, ann, bo) = ann_is_waiting()
    room.set_attendance(sheet, "ann", :excused)
    shown = room.shown_attendance(sheet, "ann")

    // A wrong guess gets the same answer as the right one.
    for attendance in Attendance.all {
      call = Server.attendance.set(ShownAttendance { ..shown, attendance }, :present)
      for student in [copy ann, copy bo] {
        expect student.send(call) fails e and e.kind is :forbidden
      }

      expect signed_in("admin").send(call) fails e and e.kind is :not_found
    }

    expect room.shown_attendance(sheet, "ann").attendance == :excused
    stranger = ShownAttendance { sheet_id: sheet, student_id: "mal", attendance: :present }
    expect room.tutor.send(Server.attendance.set(stranger, :absent)) fails e
      and e.kind is :not_found
  })
}

test "a removed student's attendance can be corrected, and doesn't get them called" with scenarios {
  play(() => {
    (room, sheet, _, _) = ann_is_waiting()
    room.set_attendance(sheet, "ann", :absent)
    shown = room.shown_attendance(sheet, "ann")
    room.remove("ann")
    room.tutor.send(Server.attendance.set(shown, :present))
    expect room.lineup(sheet) == ["bo called", "", "bo called"]
    expect room.credit_and_turns("ann") == (2, 0)
  })
}

test "a sheet that has attendance can be deleted, and then takes no more" with scenarios {
  play(() => {
    room = Classroom()
    (ann, sheet) = (room.enroll("ann"), room.add_sheet("Limits", 1))
    room.set_attendance(sheet, "ann", :excused)
    late = Server.attendance.set(room.shown_attendance(sheet, "ann"), :absent)
    room.tutor.send(Server.sheets.delete(Seen.of(ann.send(Server.sheets.page(sheet)).sheet)))
    expect room.tutor.send(late) fails e and e.kind is :not_found
  })
}

test "of an absence, an excuse and a verdict that are sent at once, just one is saved"
    with scenarios {
  play(() => {
    (room, sheet, _, _) = ann_is_waiting()
    racing = [
      Server.attendance.set(room.shown_attendance(sheet, "ann"), :absent),
      Server.attendance.set(room.shown_attendance(sheet, "ann"), :excused),
      Server.class.record(room.slot(sheet, 2, "ann"), true),
    ]

    simulate(only: [], () => {
      statuses = tasks.map_index(3, i => room.tutor.post_call(racing[i]).status())
      expect statuses.count(status => status == 200) == 1 and statuses.all(status => status < 500)
      winner = statuses.find(200) else panic("one was saved")
      expect room.shown_attendance(sheet, "ann").attendance
        == [Attendance.absent, :excused, :present][winner]
      expect room.lineup(sheet)[1] == if winner == 2 { "ann held_up" } else { "" }
    })
  })
}

test "an absence and its draw are saved together, even if the server crashes" with scenarios {
  play(() => {
    (room, sheet, _, _) = ann_is_waiting()
    absence = Server.attendance.set(room.shown_attendance(sheet, "ann"), :absent)
    same_call = room.tutor.with_header("idempotency-key", "absence")
    _ = simulate(() => same_call.post_call(absence))
    same_call.send(absence)
    expect room.lineup(sheet) == ["bo called", "", "bo called"]
  })
}
