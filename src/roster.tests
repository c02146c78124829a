import test_tabs { BrowserTab, css }
import server/scenarios { wait }
import ./account { signed_in }
import ./classroom { Classroom, tick, ticks_of }
import ./courses
import ./enrolling
import ./main { play }
import ./people
import ./sample_classes { midterm, three_weeks }

fn column(desk: BrowserTab, number: Int) -> List<Text> {
  desk.texts(css("tbody tr > :nth-child({number})"))
}

test "the tutor sees where everyone stands, and opens one student's term"
    with scenarios, test_tabs {
  play(() => {
    (room, _, _) = midterm()
    desk = room.tutor.open_tab("/courses/{room.id}/students")
    expect desk.texts(css(".row-link")) == ["ann", "bo", "cy"]
    expect column(desk, 2) == ["66%", "50%", "0%"]
    expect column(desk, 3) == ["4", "3", "0"]
    expect column(desk, 4) == ["3", "4", "7"]
    expect column(desk, 5) == ["1", "1", "0"]
    expect column(desk, 8) == ["On track", "Behind", "Out of reach"]

    desk.click("bo")
    expect desk.is_visible("bo@example.com") and desk.texts(css(".key-number")) == ["50%", "4", "1"]
  })
}

test "the list counts the locked sheets that each student missed" with scenarios, test_tabs {
  play(() => {
    (room, _) = three_weeks()
    _ = room.enroll("di")
    for week in 4..=5 { room.lock(room.add_sheet("Week {week}", 4, day: week)) }
    for sheet in room.sheet_ids() { room.set_attendance(sheet, "di", :excused) }

    room.set_attendance(room.add_sheet("Still open", 1, day: 6), "cy", each(:absent, :excused))

    // That sheet is one more than was planned, and gives Di a term again.
    desk = room.tutor.open_tab("/courses/{room.id}/students")
    expect desk.texts(css("thead th"))[5..7] == ["Absent", "Excused"]
    expect column(desk, 6) == ["1", "0", "0", "0"] and column(desk, 7) == ["0", "1", "0", "5"]
    expect column(desk, 4)[3] == "1" and column(desk, 8)[3] == "On track"

    last = copy room.sheet_ids()[5]
    room.set_attendance(last, "di", :excused)
    room.lock(last)
    wait(2s)
    expect column(desk, 4)[3] == "–" and column(desk, 8)[3] == "Not assessed"
  })
}

test "a student can't list, open or remove another" with scenarios {
  play(() => {
    (room, ann, _) = midterm()
    expect ann.send(Server.roster.list(room.id)) fails e and e.kind is :forbidden
    for row in room.tutor.send(Server.roster.list(room.id)) {
      id = row.member.id
      expect ann.send(Server.roster.student(room.id, id)) fails e and e.kind is :forbidden
      expect ann.send(Server.roster.set_removed(room.id, id, true)) fails e and e.kind is :forbidden
    }
  })
}

test "a removed student is shut out and replaced, and comes back with their ticks"
    with scenarios, test_tabs {
  play(() => {
    room = Classroom()
    (ann, bo) = (room.enroll("ann"), room.enroll("bo"))
    (locked, open) = (room.add_sheet("Limits", 2), room.add_sheet("Series", 2))
    tick(ann, locked, [1, 2])
    tick(bo, locked, [1])
    room.lock(locked)
    room.call(locked, 1, "ann")

    desk = room.tutor.open_tab("/courses/{room.id}/students")
    for target in ["ann", "Remove from the course", "Remove them"] { desk.click(target) }
    expect room.lineup(locked) == ["bo called", ""]
    expect room.board(locked).problems.map(it => it.tick_count) == [1, 0]
    expect ann.send(Server.courses.mine()).is_empty()
    expect tick(ann, open, [1]) fails e and e.kind is :not_found
    expect ann.send(Server.enrolling.join(room.code())) fails e and e.message.contains("removed")

    desk.click("Students")
    expect desk.texts(css(".row-link")) == ["bo"] and desk.texts(css(".removed a")) == ["ann"]
    for target in ["ann", "Let back in"] { desk.click(target) }
    expect ticks_of(ann, locked) == [1, 2] and room.lineup(locked) == ["bo called", "ann called"]
  })
}

test "a student whose account is disabled is called and credited, until he's removed"
    with scenarios {
  play(() => {
    room = Classroom()
    room.set_pass_mark(60)
    sheet = room.add_sheet("Limits", 2)
    tick(room.enroll("bo"), sheet, [1, 2])
    signed_in("admin").send(Server.people.set_disabled(room.student_id("bo"), true))
    room.lock(sheet)
    expect room.lineup(sheet) == ["bo called", "bo called"]
    expect room.report("bo").standing.credited == 2

    room.remove("bo")
    expect room.lineup(sheet) == ["", ""]
  })
}

test "the list is searched by address or by name, in either case" with scenarios, test_tabs {
  play(() => {
    room = Classroom()
    for (address, name) in [("ann", "Ann Lee"), ("ray7", "Bo Diaz"), ("cy", "Cy Young")] {
      _ = room.enroll(address, shown_as: name)
    }

    desk = room.tutor.open_tab("/courses/{room.id}/students")
    searches: List<(Text, List<Text>)> = [("ray7", ["Bo Diaz"]), ("LEE", ["Ann Lee"]), ("zzz", [])]
    for (typed, listed) in searches {
      desk.type("Search students", typed)
      wait(1s)
      expect desk.texts(css(".row-link")) == listed
    }
  })
}
