import calls { Edit, Seen }
import tasks
import test_tabs { css }
import server/scenarios { becomes_true, kill, start, wait }
import ./class
import ./classroom { Classroom, sheet_of, tick, ticks_of }
import ./main { play }
import ./sheets
import ./ticks

const too_late = "This sheet has been locked, so its ticks can't change."

test "nothing on a locked sheet can be changed, even after a restart" with scenarios {
  play(() => {
    room = Classroom()
    (ann, sheet) = (room.enroll("ann"), room.add_sheet("Limits", 3))
    tick(ann, sheet, [1])
    room.lock(sheet)
    kill()
    start([])

    expect tick(ann, sheet, [2]) fails e and e.message == too_late
    expect ann.send(Server.ticks.set(sheet, 1, false, 0)) fails e and e.message == too_late
    expect tick(room.enroll("bo"), sheet, [1]) fails e and e.message == too_late
    expect ticks_of(ann, sheet) == [1]

    shown = ann.send(Server.sheets.page(sheet)).sheet
    change = Edit.of(shown.details, sheet_of("Limits", 1))
    expect room.tutor.send(Server.sheets.update(sheet, change)) fails e
      and e.message.contains("locked")
    expect room.tutor.send(Server.sheets.delete(Seen.of(shown))) fails e
      and e.message.contains("locked")
  })
}

test "a sheet stays open until the tutor locks it, whatever its date" with scenarios {
  play(() => {
    room = Classroom()
    (ann, sheet) = (room.enroll("ann"), room.add_sheet("Limits", 3, day: 1))
    seen = Seen.of(ann.send(Server.sheets.page(sheet)).sheet)
    expect ann.send(Server.class.lock(seen, [])) fails e and e.kind is :forbidden
    wait(25h)
    tick(ann, sheet, [3])
    expect ticks_of(ann, sheet) == [3]
  })
}

test "of the ticks that race the lock, just those that were accepted are kept" with scenarios {
  play(() => {
    room = Classroom()
    (students, sheet) =
      (["ann", "bo", "cy"].map(name => room.enroll(name)), room.add_sheet("Limits", 1))
    simulate(only: [], () => {
      locking = room.lock_call(sheet)
      replies = tasks.map_index(4, i => {
        if i == 3 {
          room.tutor.post_call(locking)
        } else {
          students[i].post_call(Server.ticks.set(sheet, 1, true, 0))
        }
      })

      expect replies[3].status() == 200
      for i, student in students {
        expect ticks_of(student, sheet).has(1) == (replies[i].status() == 200)
      }
    })
  })
}

test "a student whose tick arrives after the lock is told, and sees it go"
    with scenarios, test_tabs {
  play(() => {
    room = Classroom()
    (ann, sheet) = (room.enroll("ann"), room.add_sheet("Limits", 2))
    (tab, desk) = (ann.open_tab("/sheets/{sheet}"), room.tutor.open_tab("/sheets/{sheet}"))
    tab.click("Problem 1")
    wait(1s)
    desk.click("Lock the sheet")
    expect desk.has_text(css("dialog"), "Its class isn't until Mar 2, 2027.")
    tab.set_network(:late_request(2s))
    tab.click("Problem 2")
    desk.click("Lock it")

    expect becomes_true(10s, () => tab.is_visible(too_late) and tab.is_disabled("Problem 1"))
    expect tab.is_checked("Problem 1") and not tab.is_checked("Problem 2")
    expect not desk.is_visible("Edit") and not desk.is_visible("Delete")
  })
}
