// A class, through the tutor's page and the students'.
import test_tabs { css, in_row }
import server/scenarios { becomes_true, wait }
import ../share/progress { Turn }
import ./classroom { Classroom, tick }
import ./main { play }

test "the tutor watches the ticks come in" with scenarios, test_tabs {
  play(() => {
    room = Classroom()
    (ann, bo, _) = (room.enroll("ann"), room.enroll("bo"), room.enroll("cy"))
    sheet = room.add_sheet("Limits", 3)
    desk = room.tutor.open_tab("/sheets/{sheet}")
    tick(ann, sheet, [1, 3])
    tick(bo, sheet, [1])
    wait(2s)
    expect desk.texts(css(".tally small")) == ["2 of 3 ticked", "0 of 3 ticked", "1 of 3 ticked"]
    expect desk.count(css(".presenter")) == 0

    desk.click("Who ticked what")
    expect desk.texts(css("tbody tr > :first-child")) == ["ann", "bo", "cy"]
    expect desk.texts(css("tbody tr > :nth-child(5)")) == ["2", "1", "0"]
    expect desk.name_of(in_row("ann", css(":nth-child(4) > .square"))) == "Problem 3: ticked"
    expect desk.name_of(in_row("bo", css(":nth-child(4) > .square"))) == "Problem 3: not ticked"
  })
}

test "the tutor runs a class, and each student sees only their own part" with scenarios, test_tabs {
  play(() => {
    room = Classroom()
    (anna, boris) = (room.enroll("anna"), room.enroll("boris"))
    sheet = room.add_sheet("Limits", 2)
    tick(anna, sheet, [1, 2])
    tick(boris, sheet, [1])
    (desk, tab) = (room.tutor.open_tab("/sheets/{sheet}"), boris.open_tab("/sheets/{sheet}"))
    desk.click("Lock the sheet")
    desk.click("Lock it")
    expect desk.texts(css(".who strong")) == ["boris", "anna"]
    expect becomes_true(2s, () => tab.texts(css(".tick .badge")) == ["You're up"])
    expect tab.has_text(css(".alert"), "you're up for problem 1.")

    desk.click("Unprepared: boris, problem 1")
    desk.click("Go back")
    expect room.lineup(sheet) == ["boris called", "anna called"]
    desk.click("Unprepared: boris, problem 1")
    desk.click("Yes, unprepared")
    wait(1s)
    desk.click("Held up: anna, problem 1")
    expect desk.texts(css(".who strong")) == ["boris", "anna", "anna"]
    expect desk.texts(css(".who small"))[..2]
      == ["First turn at the board", "1 other turn this term"]
    expect desk.texts(css(".presenter .badge")) == ["Unprepared", "Held up"]
    expect tab.is_visible("Your ticks on this sheet are canceled.")
    expect not tab.received_text().contains("anna")

    wait(1s)
    desk.click("Undo: boris, problem 1")
    expect becomes_true(2s, () => tab.is_visible("You've ticked 1 of 2."))
  })
}

test "the tutor picks someone else, from those who ticked the problem" with scenarios, test_tabs {
  play(() => {
    room = Classroom()
    sheet = room.add_sheet("Limits", 4)
    tick(room.enroll("ann"), sheet, [1, 2, 3])
    tick(room.enroll("bo"), sheet, [1, 4])
    tick(room.enroll("cy"), sheet, [1])
    _ = room.enroll("di")
    room.lock(sheet)

    desk = room.tutor.open_tab("/sheets/{sheet}")
    expect desk.is_disabled("Someone else for problem 2")
    desk.click("Someone else for problem 1")
    expect desk.texts(css("[role=menuitem]")) == ["bo (1 turn)", "ann (2 turns)"]
    desk.click("bo (1 turn)")
    expect desk.texts(css(".who strong")) == ["bo", "ann", "ann", "bo"]
  })
}

test "a problem that the class didn't reach isn't counted as a turn" with scenarios, test_tabs {
  play(() => {
    room = Classroom()
    sheet = room.add_sheet("Limits", 2)
    tick(room.enroll("ann"), sheet, [1, 2])
    room.lock(sheet)
    room.record(sheet, 1, "ann", has_held_up: true)

    desk = room.tutor.open_tab("/sheets/{sheet}")
    desk.click("Finish class")
    expect desk.is_visible("Finish with 1 problem not presented?")
    desk.click("Finish")
    expect desk.texts(css(".who small")) == ["First turn at the board"]
    expect desk.is_visible("Not presented.") and not desk.is_visible("Undo: ann, problem 1")

    desk.click("Resume class")
    expect room.lineup(sheet) == ["ann held_up", "ann called"]
  })
}

test "an undo that arrives late doesn't take back a different verdict" with scenarios, test_tabs {
  play(() => {
    room = Classroom()
    sheet = room.add_sheet("Limits", 1)
    tick(room.enroll("ann"), sheet, [1])
    room.lock(sheet)
    room.record(sheet, 1, "ann", has_held_up: true)
    desk = room.tutor.open_tab("/sheets/{sheet}")
    desk.set_network(:late_request(20s))
    desk.click("Undo: ann, problem 1")

    // The tutor gives up on that screen, and corrects the verdict from her phone.
    room.undo(sheet, 1, "ann", has_held_up: true)
    room.record(sheet, 1, "ann", has_held_up: false)
    wait(1m)
    expect room.lineup(sheet) == ["ann unprepared"]
    expect desk.screen().contains("nothing was undone")
  })
}

test "no press that arrives late changes a verdict that its screen didn't show"
    with scenarios, test_tabs {
  set_time_limit(5m)
  presses: List<(Turn, List<Text>)> = [
    (:called, ["Held up: ann, problem 1"]),
    (:called, ["Unprepared: ann, problem 1", "Yes, unprepared"]),
    (:called, ["Someone else for problem 1", "bo (2 turns)"]),
    (:called, ["Finish class", "Finish"]),
    (:held_up, ["Undo: ann, problem 1"]),
    (:unprepared, ["Undo: ann, problem 1"]),
  ]

  (shown, targets) = presses[each(0..presses.size)]
  newer = each(Turn.held_up, Turn.unprepared)
  if newer == shown { return }
  play(() => {
    room = Classroom()
    sheet = room.add_sheet("Limits", 3)
    tick(room.enroll("ann"), sheet, [1])
    tick(room.enroll("bo"), sheet, [1, 2, 3])
    room.lock(sheet)
    if shown != :called { room.record(sheet, 1, "ann", has_held_up: shown == :held_up) }
    desk = room.tutor.open_tab("/sheets/{sheet}")
    desk.set_network(:late_request(20s))
    for target in targets { desk.click(target) }

    if shown != :called { room.undo(sheet, 1, "ann", has_held_up: shown == :held_up) }

    room.record(sheet, 1, "ann", has_held_up: newer == :held_up)
    wait(1m)
    expect room.lineup(sheet)[0].starts_with("ann {newer.name}")
  })
}

test "a problem's divider spans its card, with or without a presenter" with scenarios, test_tabs {
  play(() => {
    room = Classroom()
    sheet = room.add_sheet("Limits", 2)
    tick(room.enroll("ann"), sheet, [1])
    room.lock(sheet)
    rows = room.tutor.open_tab("/sheets/{sheet}").bounding_boxes(css(".presenter"))
    expect rows[0].width == rows[1].width
  })
}
