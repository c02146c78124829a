import calls { Edit, Seen }
import tasks
import test_tabs { BrowserTab, css, role }
import server/scenarios { TestClient, kill, start, wait }
import ../share/sheet_details { Statement }
import ./account { joined }
import ./classroom { Classroom, sheet_of, tick, ticks_of }
import ./main { play }
import ./sheets

test "only a student ticks, and only problems that are on the sheet" with scenarios {
  play(() => {
    room = Classroom()
    (ann, sheet) = (room.enroll("ann"), room.add_sheet("Limits", 3))
    expect tick(room.tutor, sheet, [1]) fails e and e.message == "Only students tick problems."
    expect tick(joined("mal"), sheet, [1]) fails e and e.kind is :not_found
    expect tick(ann, sheet, [4]) fails e and e.message == "That problem is no longer on the sheet."
  })
}

test "ticks from several devices at once are all kept, even through a restart" with scenarios {
  play(() => {
    room = Classroom()
    (ann, sheet) = (room.enroll("ann"), room.add_sheet("Limits", 4))
    _ = tasks.map_index(3, i => ann.post_call(Server.ticks.set(sheet, i + 1, true, 0)))
    kill()
    start([])
    expect ticks_of(ann, sheet) == [1, 2, 3]
  })
}

test "ticks stay with their problems when the sheet is edited, and don't stop its deletion"
    with scenarios {
  play(() => {
    room = Classroom()
    (ann, sheet) = (room.enroll("ann"), room.add_sheet("Limits", 3))
    tick(ann, sheet, [1, 3])
    var shorter = sheet_of("Limits", 3)
    shorter.problems = [Problem { id: 2, label: "1" }, Problem { id: 3, label: "2" }]
    _ = room.tutor.send(Server.sheets.update(sheet, Edit.of(sheet_of("Limits", 3), shorter)))
    expect ticks_of(ann, sheet) == [3]

    room.tutor.send(Server.sheets.delete(Seen.of(ann.send(Server.sheets.page(sheet)).sheet)))
    expect tick(ann, sheet, [2]) fails e and e.message.contains("has been deleted")
  })
}

// ## Through the page

test "a student ticks and unticks, whatever the network does" with scenarios, test_tabs {
  play(() => {
    room = Classroom()
    (ann, sheet) = (room.enroll("ann"), room.add_sheet("Limits", 4))
    tab = ann.open_tab("/sheets/{sheet}")
    tab.set_network(each(:ok, :lost_request(1), :lost_reply(1), :repeat(5s)))
    for label in [1, 2, 4, 1] { tab.click("Problem {label}") }
    wait(45s)
    expect ticks_of(ann, sheet) == [2, 4]
    expect tab.is_checked("Problem 2") and not tab.is_checked("Problem 1")
    expect tab.texts(css(".tick-count")) == ["You've ticked 2 of 4."]
  })
}

test "a tick that can't be saved is never counted, and goes back" with scenarios, test_tabs {
  play(() => {
    room = Classroom()
    tab = room.enroll("ann").open_tab("/sheets/{room.add_sheet("Limits", 4)}")
    tab.set_network(:offline)
    tab.click("Problem 1")
    expect tab.is_checked("Problem 1") and tab.texts(css(".tick-count")) == ["Saving…"]
    wait(1m)
    expect not tab.is_checked("Problem 1") and tab.screen().contains("can't be reached")
  })
}

// ## Reading a problem

test "clicking or tapping a problem's text leaves its tick, and its heading and box change it"
    with scenarios, test_tabs {
  play(() => {
    room = Classroom()
    (ann, sheet) = (room.enroll("ann"), room.add_sheet("Limits", 2))
    statements: [Statement] = ["Find the limit.", "Sum the series."]
    for i, statement in statements { room.reword(sheet, i + 1, statement) }
    tick(ann, sheet, [1], revision: 1)
    tab = ann.open_tab("/sheets/{sheet}")
    for statement in statements {
      text = css(".math-text", text: statement)
      for clicks in 1..=3 {
        if clicks >= 2 { tab.double_click(text) }
        if clicks != 2 { tab.click(text) }
        check_ticks(tab, ann, sheet, [1])
      }
    }

    tab.resize(390, 800)
    for statement in statements {
      tab.tap(css(".math-text", text: statement))
      check_ticks(tab, ann, sheet, [1])
    }

    tab.reload()
    check_ticks(tab, ann, sheet, [1])
    tab.tap(css("strong", text: "Problem 2"))
    check_ticks(tab, ann, sheet, [1, 2])
    tab.tap(role(:checkbox, "Problem 1"))
    check_ticks(tab, ann, sheet, [2])
    tab.press_in(role(:checkbox, "Problem 1"), "space")
    check_ticks(tab, ann, sheet, [1, 2])
  })
}

// The sheet has two problems.
fn check_ticks(tab: BrowserTab, student: TestClient, sheet_id: Str, ticked: [Int]) {
  wait(2s)
  expect ticks_of(student, sheet_id) == ticked
  for id in 1..=2 {
    expect tab.is_checked(role(:checkbox, "Problem {id}")) == ticked.has(id)
  }
}
