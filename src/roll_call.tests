// Attendance, through the tutor's page and the students'.
import test_tabs { BrowserTab, css }
import server/scenarios { wait }
import ../share/progress { Attendance }
import ./classroom { Classroom, ticks_of }
import ./main { play }
import ./sample_classes { ann_is_waiting, three_weeks }

fn pressed(desk: BrowserTab) -> List<Text> { desk.texts(css(".attendance [aria-pressed=true]")) }

test "the Attendance tab lists the current students by name, and counts each kind"
    with scenarios, test_tabs {
  play(() => {
    room = Classroom()
    sheet = room.add_sheet("Limits", 1)
    desk = room.tutor.open_tab("/sheets/{sheet}")
    desk.click("Attendance")
    expect desk.is_visible("0 present · 0 absent · 0 excused")

    for i, name in ["Zoe", "bo", "Émile", "Ann", "Rex", "Cy", "Di"] {
      _ = room.enroll("student{i}", shown_as: name)
    }

    room.set_attendance(sheet, "student4", :absent)
    room.remove("student4")
    wait(2s)
    for target in ["Absent: bo", "Excused: Zoe", "Absent: Cy", "Absent: Ann", "Present: Ann"] {
      desk.click(target)
    }

    expect desk.texts(css("tbody .name")) == ["Ann", "bo", "Cy", "Di", "Émile", "Zoe"]
    expect pressed(desk) == ["Present", "Absent", "Absent", "Present", "Present", "Excused"]
    expect desk.is_visible("3 present · 2 absent · 1 excused")
  })
}

test "namesakes on the Attendance tab are told apart by their addresses" with scenarios, test_tabs {
  play(() => {
    room = Classroom()
    for name in ["ann", "al"] { _ = room.enroll(name, shown_as: "Ann") }
    _ = room.enroll("bo")
    sheet = room.add_sheet("Limits", 1)
    desk = room.tutor.open_tab("/sheets/{sheet}")
    for target in ["Attendance", "Absent: Ann <al@example.com>"] { desk.click(target) }
    expect desk.texts(css("tbody .email")).sorted() == ["al@example.com", "ann@example.com"]
    expect ["ann", "al"].map(name => room.shown_attendance(sheet, name).attendance)
      == [:present, :absent]
  })
}

test "Not here passes on a presenter's problems, and she can still arrive"
    with scenarios, test_tabs {
  play(() => {
    (room, sheet, _, _) = ann_is_waiting()
    desk = room.tutor.open_tab("/sheets/{sheet}")
    desk.click("Not here: ann, problem 1")
    expect room.lineup(sheet) == ["bo called", "", "bo called"]
    expect room.credit_and_turns("ann") == (0, 0)

    desk.click("Attendance")
    expect pressed(desk) == ["Absent", "Present"]
    for target in ["Present: ann", "Problems"] { desk.click(target) }
    expect desk.texts(css(".who strong")) == ["bo", "ann", "bo"]
    expect room.credit_and_turns("ann") == (2, 1)
  })
}

test "a double click or tap on Not here doesn't catch the student who takes over"
    with scenarios, test_tabs {
  is_touch = each(false, true)
  play(() => {
    (room, sheet, _, _) = ann_is_waiting()
    desk = room.tutor.open_tab("/sheets/{sheet}")
    if is_touch {
      desk.tap("Not here: ann, problem 1")
      wait(200ms)
      desk.tap("Not here: bo, problem 1")
    } else {
      desk.double_click("Not here: ann, problem 1")
    }

    wait(2s)
    expect ["ann", "bo"].map(name => room.shown_attendance(sheet, name).attendance)
      == [:absent, :present]
  })
}

test "Not here, on a screen that hasn't caught up, leaves an excused student excused"
    with scenarios, test_tabs {
  play(() => {
    (room, sheet, _, _) = ann_is_waiting()
    laptop = room.tutor.open_tab("/sheets/{sheet}")
    laptop.set_network(:late_request(20s))
    room.set_attendance(sheet, "ann", :excused)
    laptop.click("Not here: ann, problem 1")
    wait(1m)
    expect laptop.screen().contains("They've been marked excused since, so nothing was saved.")
    expect room.shown_attendance(sheet, "ann").attendance == :excused
  })
}

test "Not here says why it can't mark someone who has already presented" with scenarios, test_tabs {
  play(() => {
    (room, sheet, _, _) = ann_is_waiting()
    room.record(sheet, 1, "ann", has_held_up: true)
    desk = room.tutor.open_tab("/sheets/{sheet}")
    desk.click("Not here: ann, problem 2")
    expect desk.screen().contains("They have a verdict on this sheet.")
    expect room.lineup(sheet) == ["ann held_up", "ann called", "bo called"]
  })
}

test "a student sees her own attendance on a sheet, and can tick it while it's open"
    with scenarios, test_tabs {
  (kind, effect) = each(
    (Attendance.present, "ticks earn credit, unless they're canceled."),
    (:absent, "ticks earn nothing, and its problems still count as missed."),
    (:excused, "ticks earn nothing, and its problems come off the share and the term's total."),
  )

  play(() => {
    room = Classroom()
    (ann, sheet) = (room.enroll("ann"), room.add_sheet("Limits", 2))
    room.set_attendance(sheet, "ann", kind)
    tab = ann.open_tab("/sheets/{sheet}")
    notice = css(".attendance-notice")
    expect tab.texts(notice)
      == ["You're marked {kind.name}. Once this sheet is locked, its {effect}"]
    tab.click("Problem 2")
    wait(1s)
    room.lock(sheet)
    wait(2s)
    expect tab.texts(notice) == ["You're marked {kind.name}. This sheet's {effect}"]
    expect ticks_of(ann, sheet) == [2]
  })
}

test "a student's course screen has their attendance on each sheet" with scenarios, test_tabs {
  play(() => {
    (room, students) = three_weeks()
    [ann, bo, cy] = students.map(it => it.open_tab("/courses/{room.id}")) else panic("not three")
    expect ann.texts(css(".own-attendance")) == ["Present", "Absent", "Present"]
    expect ann.texts(css(".outcome"))[1] == "0 of 4 credited"
    expect ann.has_text(css(".meaning"), "still count as missed")
    expect bo.texts(css(".own-attendance")) == ["Present", "Excused", "Present"]
    expect bo.texts(css(".outcome"))[1] == "Not counted"
    expect bo.has_text(css(".meaning"), "come off the share")
    expect cy.count(css(".meaning")) == 0 and ann.count(css(".attendance button")) == 0
  })
}

test "the tutor corrects attendance from a student's page, on a phone" with scenarios, test_tabs {
  play(() => {
    (room, _) = three_weeks()
    _ = room.add_sheet("Week 4", 4, day: 4)
    phone = room.tutor.open_tab("/courses/{room.id}/students/{room.student_id("ann")}")
    expect fits_a_phone(phone, ".attendance button")
    expect pressed(phone) == ["Present", "Present", "Absent", "Present"]
    for target in ["Excused: Week 1", "Present: Week 2", "Absent: Week 4"] { phone.click(target) }
    expect pressed(phone) == ["Absent", "Present", "Present", "Excused"]
    expect phone.texts(css(".key-number")) == ["75%", "4", "0"]
  })
}

fn fits_a_phone(tab: BrowserTab, controls: Str) -> Bool {
  tab.resize(320, 700)
  boxes = tab.bounding_boxes(css(controls))
  not boxes.is_empty()
    and boxes.all(box => box.x >= 0.0 and box.x + box.width <= 320.0)
    and not tab.overflows_horizontally(css("html"))
}

test "the tutor takes a large class's attendance on a phone" with scenarios, test_tabs {
  set_time_limit(2m)
  play(() => {
    (room, sheet, _, _) = ann_is_waiting()
    for i in 10..40 {
      _ = room.enroll("student{i}", shown_as: "{"Long".repeat(20)} {i}")
    }

    _ = room.enroll("zoe")
    phone = room.tutor.open_tab("/sheets/{sheet}")
    expect fits_a_phone(phone, ".presenter button, [role=tab]")
    phone.click("Attendance")
    expect fits_a_phone(phone, ".attendance button")
    phone.click("Excused: zoe")
    expect room.shown_attendance(sheet, "zoe").attendance == :excused
  })
}
