import calls { Edit, Seen }
import tasks
import test_tabs { BrowserTab, css, role }
import server/scenarios { TestClient, kill, start, wait }
import ../share/sheet_details { Statement }
import ./account { joined }
import ./classroom { Classroom, sheet_of, tick, ticks_of }
import ./main { play }
import ./sheets

test "only a student ticks, and only problems that are on the sheet" with scenarios {
  play(() => {
    room = Classroom()
    (ann, sheet) = (room.enroll("ann"), room.add_sheet("Limits", 3))
    expect tick(room.tutor, sheet, [1]) fails e and e.message == "Only students tick problems."
    expect tick(joined("mal"), sheet, [1]) fails e and e.kind is :not_found
    expect tick(ann, sheet, [4]) fails e and e.message == "That problem is no longer on the sheet."
  })
}

test "ticks from several devices at once are all kept, even through a restart" with scenarios {
  play(() => {
    room = Classroom()
    (ann, sheet) = (room.enroll("ann"), room.add_sheet("Limits", 4))
    _ = tasks.map_index(3, i => ann.post_call(Server.ticks.set(sheet, i + 1, true, 0)))
    kill()
    start([])
    expect ticks_of(ann, sheet) == [1, 2, 3]
  })
}

test "ticks stay with their problems when the sheet is edited, and don't stop its deletion"
    with scenarios {
  play(() => {
    room = Classroom()
    (ann, sheet) = (room.enroll("ann"), room.add_sheet("Limits", 3))
    tick(ann, sheet, [1, 3])
    var shorter = sheet_of("Limits", 3)
    shorter.problems = [Problem { id: 2, label: "1" }, Problem { id: 3, label: "2" }]
    _ = room.tutor.send(Server.sheets.update(sheet, Edit.of(sheet_of("Limits", 3), shorter)))
    expect ticks_of(ann, sheet) == [3]

    room.tutor.send(Server.sheets.delete(Seen.of(ann.send(Server.sheets.page(sheet)).sheet)))
    expect tick(ann, sheet, [2]) fails e and e.message.contains("has been deleted")
  })
}

// ## Through the page

test "a student ticks and unticks, whatever the network does" with scenarios, test_tabs {
  play(() => {
    room = Classroom()
    (ann, sheet) = (room.enroll("ann"), room.add_sheet("Limits", 4))
    tab = ann.open_tab("/sheets/{sheet}")
    tab.set_network(each(:ok, :lost_request(1), :lost_reply(1), :repeat(5s)))
    for label in [1, 2, 4, 1] { tab.click("Problem {label}") }
    wait(45s)
    expect ticks_of(ann, sheet) == [2, 4]
    expect tab.is_checked("Problem 2") and not tab.is_checked("Problem 1")
    expect tab.texts(css(".tick-count")) == ["You've ticked 2 of 4."]
  })
}

test "a tick that can't be saved is never counted, and goes back" with scenarios, test_tabs {
  play(() => {
    room = Classroom()
    tab = room.enroll("ann").open_tab("/sheets/{room.add_sheet("Limits", 4)}")
    tab.set_network(:offline)
    tab.click("Problem 1")
    expect tab.is_checked("Problem 1") and tab.texts(css(".tick-count")) == ["Saving…"]
    wait(1m)
    expect not tab.is_checked("Problem 1") and tab.screen().contains("can't be reached")
  })
}

// ## Reading a problem

test "clicking or tapping a problem's text leaves its tick, and its heading and box change it"
    with scenarios, test_tabs {
  play(() => {
    room = Classroom()
    (ann, sheet) = (room.enroll("ann"), room.add_sheet("Limits", 2))
    statements: [Statement] = ["Find the limit.", "Sum the series."]
    for i, statement in statements { room.reword(sheet, i + 1, statement) }
    tick(ann, sheet, [1], revision: 1)
    tab = ann.open_tab("/sheets/{sheet}")
    for statement in statements {
      text = css(".math-text", text: statement)
      for clicks in 1..=3 {
        if clicks >= 2 { tab.double_click(text) }
        if clicks != 2 { tab.click(text) }
        check_ticks(tab, ann, sheet, [1])
      }
    }

    tab.resize(390, 800)
    for statement in statements {
      tab.tap(css(".math-text", text: statement))
      check_ticks(tab, ann, sheet, [1])
    }

    tab.reload()
    check_ticks(tab, ann, sheet, [1])
    tab.tap(css("strong", text: "Problem 2"))
    check_ticks(tab, ann, sheet, [1, 2])
    tab.tap(role(:checkbox, "Problem 1"))
    check_ticks(tab, ann, sheet, [2])
    tab.press_in(role(:checkbox, "Problem 1"), "space")
    check_ticks(tab, ann, sheet, [1, 2])
  })
}

// The sheet has two problems.
fn check_ticks(tab: BrowserTab, student: TestClient, sheet_id: Str, ticked: [Int]) {
  wait(2s)
  expect ticks_of(student, sheet_id) == ticked
  for id in 1..=2 {
    expect tab.is_checked(role(:checkbox, "Problem {id}")) == ticked.has(id)
  }
}

type Gesture = click | double_click | right_click | select | tap | swipe

// It begins at that point of the target.
fn perform(tab: BrowserTab, gesture: Gesture, target: Str, x: F64, y: F64) {
  tab.point_at(target, x, y)
  match gesture {
    :double_click => tab.double_click(target)
    :right_click => tab.right_click(target)
    :click | :select => {
      tab.pointer_down()
      if gesture == :select { tab.point_at(target, 100.0, -15.0) }
      tab.pointer_up()
    }
    :tap | :swipe => {
      tab.finger_down(target, x, y)
      if gesture == :swipe { tab.finger_move(target, 100.0, y) }
      tab.finger_up()
    }
  }
}

test "nothing that's done anywhere on a problem's text sends a tick" with scenarios, test_tabs {
  set_time_limit(5m)
  statement = each("Find the limit.", "Solve $$x+y=1$$ for $x$.", "${"1+".repeat(40)}1$")
  play(() => {
    room = Classroom()
    (ann, sheet) = (room.enroll("ann"), room.add_sheet("Limits", 2))
    room.reword(sheet, 1, statement)
    tick(ann, sheet, [1], revision: 1)
    tab = ann.open_tab("/sheets/{sheet}")
    tab.resize(390, 800)
    wait(1s)

    // With no network, a change would still be on its way, even if a second one undid it.
    tab.set_network(:offline, optional: true)
    text = tab.bounding_box(css(".math-text"))
    for gesture in Gesture.all {
      for x in [2.0, text.width / 2.0, text.width - 2.0] {
        for y in [2.0, text.height / 2.0, text.height - 2.0] {
          perform(tab, gesture, css(".math-text"), x, y)
          expect tab.texts(css(".tick-count")) == ["You've ticked 1 of 2."]
        }
      }
    }
  })
}

test "a problem's box and heading are big enough for a finger" with scenarios, test_tabs {
  play(() => {
    room = Classroom()
    sheet = room.add_sheet("Limits", 2)
    room.reword(sheet, 1, "Find the limit.")
    phone = room.enroll("ann").open_tab("/sheets/{sheet}")
    phone.resize(390, 800)
    expect phone.bounding_boxes(css(".ticks label"))
        .count(it => it.width >= 44.0 and it.height >= 44.0)
      == 2
  })
}
