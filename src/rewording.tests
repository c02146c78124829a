// What becomes of a tick when its problem's text changes.
import random
import tasks
import test_tabs { BrowserTab, css }
import time
import server/scenarios { becomes_true, kill, start, wait }
import ./classroom { Classroom, problems_of, tick, ticks_of }
import ./main { play }
import ./roster
import ./sheets
import ./ticks
import ../share/sheet_details { Problem, Statement }

const changed_badge = "Changed since you ticked it"

// The positions of the rows that have that badge, counting from 1.
fn changed_rows(tab: BrowserTab) -> List<Int> {
  [1, 2].filter(row => tab.has_text(css(".ticks > :nth-child({row})"), changed_badge))
}

test "a tick on a reworded problem is marked, until it's confirmed or the sheet is locked"
    with scenarios, test_tabs {
  play(() => {
    room = Classroom()
    [ann, bo, cy] = ["ann", "bo", "cy"].map(name => room.enroll(name)) else panic("there are three")
    (sheet, _) = (room.add_sheet("Limits", 2), room.add_sheet("Series", 2))
    for student in [copy ann, copy bo] { tick(student, sheet, [1, 2]) }
    room.edit_sheet(sheet, (edit details) => {
      details.problems = [
        Problem { id: 1, label: "1", statement: "Find the limit." },
        Problem { id: 2, label: "2a" },
      ]
      details.class_date = time.Date.of(2027, 3, 3) else panic("March has that day")
    })

    tick(cy, sheet, [1], revision: 1)

    tabs = [ann, bo, cy].map(student => student.open_tab("/sheets/{sheet}"))
    expect tabs.map(tab => changed_rows(tab)) == [[1], [1], []]
    homes = [ann, bo, cy].map(student => student.open_tab("/courses/{room.id}"))
    expect homes.map(tab => tab.texts(css(".alert a"))) == [["Limits"], ["Limits"], []]
    expect homes[0].attribute(css(".alert a"), "href") == "/sheets/{sheet}"

    tabs[1].click("Confirm problem 1")
    wait(2s)
    expect changed_rows(tabs[1]).is_empty() and tabs[1].is_checked("Problem 1")
    expect homes.map(tab => tab.count(css(".alert"))) == [1, 0, 0]

    room.lock(sheet)
    wait(2s)
    expect tabs.map(tab => changed_rows(tab)) == [[1], [], []]
    expect not tabs[0].is_visible("Confirm problem 1") and homes[0].count(css(".alert")) == 0
    expect tick(ann, sheet, [1], revision: 1) fails e and e.message.contains("locked")
    expect room.board(sheet).problems.map(it => it.changed_for) == [[room.student_id("ann")], []]
    rows = room.tutor.send(Server.roster.list(room.id)).sorted_by(row => row.member.name)
    expect rows.map(row => row.standing.credited) == [2, 2, 1]
  })
}

test "the tutor sees the mark beside a presenter and in Someone else, and it doesn't sway the draw"
    with scenarios, test_tabs {
  play(() => {
    room = Classroom()
    (ann, bo, sheet) = (room.enroll("ann"), room.enroll("bo"), room.add_sheet("Limits", 2))
    tick(ann, sheet, [1])
    tick(bo, sheet, [1, 2])
    room.reword(sheet, 1, "Find the limit.")
    tick(bo, sheet, [1], revision: 1)
    room.lock(sheet)

    desk = room.tutor.open_tab("/sheets/{sheet}")
    expect room.lineup(sheet) == ["ann called", "bo called"]
    expect desk.texts(css(".who")).map(who => who.contains("Changed since they ticked it"))
      == [true, false]
    desk.click("Someone else for problem 1")
    desk.click("bo (1 turn)")
    expect desk.count(css(".who .badge")) == 0
    desk.click("Someone else for problem 1")
    expect desk.texts(css("[role=menuitem]")) == ["ann (0 turns) Changed since they ticked it"]
  })
}

test "a tick from a screen that showed the older text is marked, and so is each later change"
    with scenarios, test_tabs {
  play(() => {
    room = Classroom()
    (ann, sheet) = (room.enroll("ann"), room.add_sheet("Limits", 2))
    tab = ann.open_tab("/sheets/{sheet}")
    tab.set_network(:late_request(10s))
    tab.click("Problem 1")
    room.reword(sheet, 1, "Find the limit.")
    tab.set_network(:ok)
    wait(1m)
    expect ticks_of(ann, sheet) == [1] and changed_rows(tab) == [1]

    expect tab.is_visible("Find the limit.")
    tab.click("Confirm problem 1")
    wait(2s)
    expect changed_rows(tab).is_empty()
    room.reword(sheet, 1, "Sum the series.")
    kill()
    start([])
    tab.reload()
    expect changed_rows(tab) == [1]
  })
}

test "a slow tick is marked as soon as its screen shows the newer text" with scenarios, test_tabs {
  play(() => {
    room = Classroom()
    (ann, sheet) = (room.enroll("ann"), room.add_sheet("Limits", 2))
    tab = ann.open_tab("/sheets/{sheet}")
    tab.set_network(:late_request(20s))
    tab.click("Problem 1")
    room.reword(sheet, 1, "Find the limit.")
    expect becomes_true(1m, () => tab.is_visible("Find the limit."))
    expect tab.is_checked("Problem 1") and changed_rows(tab) == [1]
    wait(1m)  // by when the first try has arrived too
    expect changed_rows(tab) == [1]
  })
}

test "a slow Confirm restores a tick that she has since removed on another device"
    with scenarios, test_tabs {
  play(() => {
    room = Classroom()
    (ann, sheet) = (room.enroll("ann"), room.add_sheet("Limits", 2))
    tick(ann, sheet, [1])
    room.reword(sheet, 1, "Find the limit.")
    tab = ann.open_tab("/sheets/{sheet}")
    expect changed_rows(tab) == [1]
    tab.set_network(:late_request(5s))
    tab.click("Confirm problem 1")

    ann.send(Server.ticks.set(sheet, 1, false, 1))
    expect ticks_of(ann, sheet).is_empty()
    wait(1m)
    expect ticks_of(ann, sheet) == [1] and not problems_of(ann, sheet)[0].is_changed
    expect tab.is_checked("Problem 1") and changed_rows(tab).is_empty()
  })
}

test "a tick can't be for a text that's yet to be written" with scenarios {
  play(() => {
    room = Classroom()
    (ann, sheet) = (room.enroll("ann"), room.add_sheet("Limits", 1))
    expect tick(ann, sheet, [1], revision: 1) fails e and e.kind is :invalid
  })
}

test "a tick that races a rewording is marked, whichever comes first" with scenarios {
  play(() => {
    room = Classroom()
    (students, sheet) = (["ann", "bo"].map(name => room.enroll(name)), room.add_sheet("Limits", 1))
    simulate(only: [], () => {
      _ = tasks.map_index(3, i => {
        if i == 2 {
          room.reword(sheet, 1, "Find the limit.")
        } else {
          tick(students[i], sheet, [1])
        }
      })

      for student in students { expect problems_of(student, sheet)[0].is_changed }
    })
  })
}

// ## Any edits, and any presses

type Change = reword | reword_and_reverse | take_off_and_put_back | renumber | reorder | retitle

// Returns whether that changed the text of the problem that has this id.
fn make_change(
  room: Classroom,
  sheet_id: Str,
  change: Change,
  id: Int,
  statement: Statement,
) -> Bool {
  earlier = room.tutor.send(Server.sheets.to_edit(sheet_id)).problems
  earlier_text = earlier.first_where(it => it.id == id)?.statement else panic("it's on the sheet")
  match change {
    :reword => {
      room.reword(sheet_id, id, statement)
      return statement != earlier_text
    }
    :reword_and_reverse => {
      room.reword(sheet_id, id, "For a moment.")
      room.reword(sheet_id, id, earlier_text)
      return true
    }
    :take_off_and_put_back => {
      room.edit_sheet(sheet_id, (edit it) => {
        it.problems = earlier.filter(other => other.id != id)
      })

      restored = earlier.map(it => if it.id == id { Problem { ..it, statement } } else { it })
      room.edit_sheet(sheet_id, (edit it) => { it.problems = restored })
      return true
    }
    :renumber => room.edit_sheet(sheet_id, (edit it) => {
      it.problems =
        earlier.map(other => Problem { ..other, label: if other.label == "1" { "2" } else { "1" } })
    })
    :reorder => room.edit_sheet(sheet_id, (edit it) => { it.problems = earlier.reversed() })
    :retitle => room.edit_sheet(sheet_id, (edit it) => { it.title = "Sheet {id}" })
  }

  false
}

// A change that's made while a press is on its way is one that the student's screen didn't show.
test "a tick is marked just if its text has changed since the student's screen showed it" (
  seed: u64,
) with scenarios, test_tabs {
  set_time_limit(5m)
  play(() => {
    room = Classroom()
    (ann, sheet) = (room.enroll("ann"), room.add_sheet("Limits", 2))
    (tab, home) = (ann.open_tab("/sheets/{sheet}"), ann.open_tab("/courses/{room.id}"))
    var dice = random.new(seed), ticked = Set<Int>(), changed = Set<Int>()
    var shown = room.tutor.send(Server.sheets.to_edit(sheet)).problems
    for _ in 0..15 {
      if dice.below(2) == 0 {
        pressed = copy shown[dice.below(2)]
        tab.set_network(:late_request(1s))
        if changed.swap_remove(pressed.id) and dice.below(3) > 0 {
          tab.click("Confirm problem {pressed.label}")
        } else {
          tab.click("Problem {pressed.label}")
          if not ticked.swap_remove(pressed.id) { ticked.add(pressed.id) }
        }
      }

      id = 1 + dice.below(2)
      statement: Statement = if dice.below(2) == 0 { "Find the limit." } else { "find the limit. " }
      if make_change(room, sheet, Change.all[dice.below(Change.all.size)], id, statement)
          and ticked.has(id) {
        changed.add(id)
      }

      tab.set_network(:ok)
      wait(3s)
      shown = room.tutor.send(Server.sheets.to_edit(sheet)).problems
      for problem in shown {
        expect tab.is_checked("Problem {problem.label}") == ticked.has(problem.id)
      }

      expect changed_rows(tab) == [1, 2].filter(row => changed.has(shown[row - 1].id))
      expect home.count(css(".alert a")) == min(1, changed.size)
    }
  })
}
