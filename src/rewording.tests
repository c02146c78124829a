// What becomes of a tick when its problem's text changes.
import test_tabs { BrowserTab, css }
import time
import server/scenarios { wait }
import ./classroom { Classroom, tick }
import ./main { play }
import ./roster
import ../share/sheet_details { Problem }

const mark = "Changed since you ticked it"

// The positions of the rows that have the mark, counting from 1.
fn marked_rows(tab: BrowserTab) -> List<Int> {
  [1, 2].filter(row => tab.has_text(css(".ticks > :nth-child({row})"), mark))
}

test "a tick on a reworded problem is marked, until it's confirmed or the sheet is locked"
    with scenarios, test_tabs {
  play(() => {
    room = Classroom()
    [ann, bo, cy] = ["ann", "bo", "cy"].map(name => room.enroll(name)) else panic("there are three")
    (sheet, _) = (room.add_sheet("Limits", 2), room.add_sheet("Series", 2))
    for student in [copy ann, copy bo] { tick(student, sheet, [1, 2]) }
    room.edit_sheet(sheet, (edit details) => {
      details.problems = [
        Problem { id: 1, label: "1", statement: "Find the limit." },
        Problem { id: 2, label: "2a" },
      ]
      details.class_date = time.Date.of(2027, 3, 3) else panic("March has that day")
    })

    tick(cy, sheet, [1])

    tabs = [ann, bo, cy].map(student => student.open_tab("/sheets/{sheet}"))
    expect tabs.map(tab => marked_rows(tab)) == [[1], [1], []]
    homes = [ann, bo, cy].map(student => student.open_tab("/courses/{room.id}"))
    expect homes.map(tab => tab.texts(css(".alert a"))) == [["Limits"], ["Limits"], []]
    expect homes[0].attribute(css(".alert a"), "href") == "/sheets/{sheet}"

    tabs[1].click("Confirm problem 1")
    wait(2s)
    expect marked_rows(tabs[1]).is_empty() and tabs[1].is_checked("Problem 1")
    expect homes.map(tab => tab.count(css(".alert"))) == [1, 0, 0]

    room.lock(sheet)
    wait(2s)
    expect tabs.map(tab => marked_rows(tab)) == [[1], [], []]
    expect not tabs[0].is_visible("Confirm problem 1") and homes[0].count(css(".alert")) == 0
    expect tick(ann, sheet, [1]) fails e and e.message.contains("locked")
    rows = room.tutor.send(Server.roster.list(room.id)).sorted_by(row => row.member.name)
    expect rows.map(row => row.standing.credited) == [2, 2, 1]
  })
}
