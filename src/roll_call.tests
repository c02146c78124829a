// Attendance, through the tutor's page and the students'.
import test_tabs { BrowserTab, css }
import server/scenarios { wait }
import ./attendance { ann_is_waiting, credit_and_turns }
import ./classroom { Classroom }
import ./main { play }

fn pressed(desk: BrowserTab) -> List<Text> { desk.texts(css(".attendance [aria-pressed=true]")) }

test "the Attendance tab lists the current students by name, and counts each kind"
    with scenarios, test_tabs {
  play(() => {
    room = Classroom()
    sheet = room.add_sheet("Limits", 1)
    desk = room.tutor.open_tab("/sheets/{sheet}")
    desk.click("Attendance")
    expect desk.is_visible("0 present · 0 absent · 0 excused")

    for i, name in ["Zoe", "bo", "Émile", "Ann", "Rex", "Cy", "Di"] {
      _ = room.enroll("student{i}", shown_as: name)
    }

    room.mark(sheet, "student4", :absent)
    room.remove("student4")
    wait(2s)
    for target in ["Absent: bo", "Excused: Zoe", "Absent: Cy", "Absent: Ann", "Present: Ann"] {
      desk.click(target)
    }

    expect desk.texts(css("tbody .name")) == ["Ann", "bo", "Cy", "Di", "Émile", "Zoe"]
    expect pressed(desk) == ["Present", "Absent", "Absent", "Present", "Present", "Excused"]
    expect desk.is_visible("3 present · 2 absent · 1 excused")
  })
}

test "namesakes on the Attendance tab are told apart by their addresses" with scenarios, test_tabs {
  play(() => {
    room = Classroom()
    for name in ["ann", "al"] { _ = room.enroll(name, shown_as: "Ann") }
    _ = room.enroll("bo")
    sheet = room.add_sheet("Limits", 1)
    desk = room.tutor.open_tab("/sheets/{sheet}")
    for target in ["Attendance", "Absent: Ann <al@example.com>"] { desk.click(target) }
    expect desk.texts(css("tbody .email")).sorted() == ["al@example.com", "ann@example.com"]
    expect ["ann", "al"].map(name => room.shown(sheet, name).attendance) == [:present, :absent]
  })
}

test "Not here passes on a presenter's problems, and she can still arrive"
    with scenarios, test_tabs {
  play(() => {
    (room, sheet, _, _) = ann_is_waiting()
    desk = room.tutor.open_tab("/sheets/{sheet}")
    desk.click("Not here: ann, problem 1")
    expect room.lineup(sheet) == ["bo called", "", "bo called"]
    expect credit_and_turns(room, "ann") == (0, 0)

    desk.click("Attendance")
    expect pressed(desk) == ["Absent", "Present"]
    for target in ["Present: ann", "Problems"] { desk.click(target) }
    expect desk.texts(css(".who strong")) == ["bo", "ann", "bo"]
    expect credit_and_turns(room, "ann") == (2, 1)
  })
}

test "a double click or tap on Not here doesn't catch the student who takes over"
    with scenarios, test_tabs {
  is_touch = each(false, true)
  play(() => {
    (room, sheet, _, _) = ann_is_waiting()
    desk = room.tutor.open_tab("/sheets/{sheet}")
    if is_touch {
      desk.tap("Not here: ann, problem 1")
      wait(200ms)
      desk.tap("Not here: bo, problem 1")
    } else {
      desk.double_click("Not here: ann, problem 1")
    }

    wait(2s)
    expect ["ann", "bo"].map(name => room.shown(sheet, name).attendance) == [:absent, :present]
  })
}

test "Not here, on a screen that hasn't caught up, leaves an excused student excused"
    with scenarios, test_tabs {
  play(() => {
    (room, sheet, _, _) = ann_is_waiting()
    laptop = room.tutor.open_tab("/sheets/{sheet}")
    laptop.set_network(:late_request(20s))
    room.mark(sheet, "ann", :excused)
    laptop.click("Not here: ann, problem 1")
    wait(1m)
    expect laptop.screen().contains("They've been marked excused since, so nothing was saved.")
    expect room.shown(sheet, "ann").attendance == :excused
  })
}

test "Not here says why it can't mark someone who has already presented" with scenarios, test_tabs {
  play(() => {
    (room, sheet, _, _) = ann_is_waiting()
    room.record(sheet, 1, "ann", has_held_up: true)
    desk = room.tutor.open_tab("/sheets/{sheet}")
    desk.click("Not here: ann, problem 2")
    expect desk.screen().contains("They have a verdict on this sheet.")
    expect room.lineup(sheet) == ["ann held_up", "ann called", "bo called"]
  })
}

fn fits_a_phone(tab: BrowserTab, controls: Str) -> Bool {
  tab.resize(320, 700)
  boxes = tab.bounding_boxes(css(controls))
  not boxes.is_empty()
    and boxes.all(box => box.x >= 0.0 and box.x + box.width <= 320.0)
    and not tab.overflows_horizontally(css("html"))
}

test "the tutor takes a large class's attendance on a phone" with scenarios, test_tabs {
  set_time_limit(2m)
  play(() => {
    (room, sheet, _, _) = ann_is_waiting()
    for i in 10..40 {
      _ = room.enroll("student{i}", shown_as: "{"Long".repeat(20)} {i}")
    }

    _ = room.enroll("zoe")
    phone = room.tutor.open_tab("/sheets/{sheet}")
    expect fits_a_phone(phone, ".presenter button, [role=tab]")
    phone.click("Attendance")
    expect fits_a_phone(phone, ".attendance button")
    phone.click("Excused: zoe")
    expect room.shown(sheet, "zoe").attendance == :excused
  })
}
