// Students who share a name, on the tutor's sheet screen.
import test_tabs { css }
import server/scenarios { wait }
import ./class { Slot }
import ./classroom { Classroom, tick }
import ./main { play }

// Makes this student the presenter of problem 1, if the draw didn't.
fn call_up(room: Classroom, sheet_id: Str, name: Str) {
  student_id = room.student_id(name)
  if room.board(sheet_id).problems[0].presenters[0].student.id == student_id { return }
  room.tutor.send(Server.class.call(Slot { sheet_id, problem_id: 1, student_id }))
}

test "two Anns are shown with their addresses, until one is removed" with scenarios, test_tabs {
  play(() => {
    room = Classroom()
    sheet = room.add_sheet("Limits", 1)
    tick(room.enroll("ann", shown_as: "Ann Lee"), sheet, [1])
    tick(room.enroll("al", shown_as: "ann  lee"), sheet, [1])
    tick(room.enroll("bo", shown_as: "Bo"), sheet, [1])
    room.lock(sheet)
    call_up(room, sheet, "ann")

    desk = room.tutor.open_tab("/sheets/{sheet}")
    expect desk.has_text(css(".who"), "ann@example.com")
    desk.click("Someone else for problem 1")
    expect desk.texts(css("[role=menuitem]"))
      == ["Bo (0 turns)", "ann lee, al@example.com (0 turns)"]
    desk.press("escape")
    desk.click("Who ticked what")
    expect desk.texts(css("tbody .email")).sorted() == ["al@example.com", "ann@example.com"]
    expect not desk.received_text().contains("bo@example.com")

    room.remove("al")
    wait(2s)
    expect desk.is_visible("Ann Lee") and not desk.screen().contains("@")
    desk.click("Problems")
    expect desk.is_visible("Held up: Ann Lee, problem 1") and not desk.screen().contains("@")
  })
}
