import test_tabs { css }
import server/scenarios { wait }
import ../share/sheet_details { Problem, Problems }
import ./classroom { Classroom, sheet_of }
import ./main { play }

test "a sheet needs problems, which have ids and numbers of their own" {
  first = Problem { id: 1, label: "1" }
  expect Problems.of([first, Problem { id: 2, label: "2" }]) is not none
  expect Problems.of([first, Problem { id: 1, label: "2" }]) is none
  expect Problems.of([first, Problem { id: 2, label: "1 " }]) is none
  expect Problems.of([]) is none
}

test "a student can read a sheet but not change it, and another tutor can do neither"
    with scenarios {
  play(() => {
    room = Classroom()
    (ann, other_tutor) = (room.enroll("ann"), Classroom(tutor_name: "mal").tutor)
    id = room.add_sheet("Limits", 3)
    shown = ann.send(Server.sheets.page(id)).sheet
    expect shown.details == sheet_of("Limits", 3)
    expect other_tutor.send(Server.sheets.page(id)) fails e and e.kind is :not_found

    change = Edit.of(shown.details, sheet_of("Easier", 1))
    for (caller, kind) in [
      (ann, calls.CallErrorKind.forbidden),
      (other_tutor, calls.CallErrorKind.not_found),
    ] {
      expect caller.send(Server.sheets.add(room.id, shown.details)) fails e and e.kind == kind
      expect caller.send(Server.sheets.update(id, change)) fails e and e.kind == kind
      expect caller.send(Server.sheets.delete(Seen.of(shown))) fails e and e.kind == kind
    }
  })
}

test "a sheet isn't overwritten or deleted from a screen that's out of date" with scenarios {
  play(() => {
    room = Classroom()
    id = room.add_sheet("Limits", 3)
    stale = room.tutor.send(Server.sheets.page(id)).sheet
    _ = room.tutor.send(Server.sheets.update(id, Edit.of(stale.details, sheet_of("Limits", 4))))

    overwrite = Server.sheets.update(id, Edit.of(stale.details, sheet_of("Series", 3)))
    expect room.tutor.send(overwrite) fails e and e.code == "changed_elsewhere"
    expect room.tutor.send(Server.sheets.delete(Seen.of(stale))) fails e
      and e.code == "changed_elsewhere"
  })
}

test "sheets are listed in the order of their classes" with scenarios {
  play(() => {
    room = Classroom()
    _ = room.add_sheet("Series", 2, day: 9)
    _ = room.add_sheet("Limits", 3, day: 2)
    expect room.tutor.send(Server.sheets.list(room.id)).map(it => it.title) == ["Limits", "Series"]
  })
}

// ## Through the page

test "a tutor sets the next week's sheet, edits it and deletes it" with scenarios, test_tabs {
  play(() => {
    room = Classroom()
    _ = room.add_sheet("Limits", 2, day: 2)
    desk = room.tutor.open_tab("/courses/{room.id}")
    desk.click("New sheet")
    expect desk.value("Title") == "Sheet 2" and desk.value("Date of the class") == "2027-03-09"
    desk.click("Add a problem")
    desk.type("Text in row 3", `Show that $\sqrt2$ is irrational.`)
    expect desk.texts(css("msqrt")) == ["2"]
    desk.click("Open it for ticking")
    expect desk.count(css(".problem")) == 3
    expect desk.is_visible("For the class on Tuesday, March 9, 2027")

    desk.click("Edit")
    desk.click("Remove row 1")
    desk.type("Link to the full sheet, if it's elsewhere", "https://example.com/2.pdf")
    desk.click("Save")
    expect desk.count(css(".problem")) == 2 and desk.texts(css("msqrt")) == ["2"]
    expect desk.attribute("Full sheet", "href") == "https://example.com/2.pdf"

    desk.click("Delete")
    desk.click("Delete it")
    expect desk.texts(css(".list a")) == ["Limits"]
  })
}

test "two problems with one number are explained" with scenarios, test_tabs {
  play(() => {
    room = Classroom()
    desk = room.tutor.open_tab("/courses/{room.id}/new-sheet")
    desk.type("Number in row 2", "1")
    desk.click("Open it for ticking")
    expect desk.screen().contains("each with a number of its own")
    expect room.tutor.send(Server.sheets.list(room.id)).is_empty()
  })
}

test "a thirtieth problem is the last, and a link that isn't to the web saves nothing"
    with scenarios, test_tabs {
  play(() => {
    room = Classroom()
    id = room.add_sheet("Limits", 29)
    desk = room.tutor.open_tab("/sheets/{id}/edit")
    desk.click("Add a problem")
    expect desk.value("Number in row 30") == "30" and desk.is_disabled("Add a problem")

    desk.type("Link to the full sheet, if it's elsewhere", "ftp://example.com/a.pdf")
    desk.click("Save")
    expect desk.is_visible("Enter an address that begins with https://.")
    expect room.tutor.send(Server.sheets.to_edit(id)) == sheet_of("Limits", 29)
  })
}

test "a new sheet that's half written is still there after a reload" with scenarios, test_tabs {
  play(() => {
    room = Classroom()
    desk = room.tutor.open_tab("/courses/{room.id}/new-sheet")
    desk.type("Text in row 1", "Find the limit.")
    desk.click("Add a problem")
    wait(3s)
    desk.reload()
    expect desk.value("Text in row 1") == "Find the limit." and desk.is_visible("Remove row 6")
  })
}

type Interruption = reload | look_elsewhere | close_tab

test "an interrupted sheet is saved as it was written, and its problems keep their ids"
    with scenarios, test_tabs {
  play(() => {
    room = Classroom()
    id = room.add_sheet("Limits", 2)
    address: Text = each("/courses/{room.id}/new-sheet", "/sheets/{id}/edit")
    var desk = room.tutor.open_tab(address)
    desk.click("Remove row 1")
    desk.type("Text in row 1", "Find the limit.")
    desk.click("Add a problem")
    desk.type("Text in row 2", "Sum the series.")
    wait(3s)
    match each(Interruption.reload, :look_elsewhere, :close_tab) {
      :reload => desk.reload()
      :look_elsewhere => {
        desk.click("Your account")
        desk.back()
      }
      :close_tab => {
        desk.close()
        desk = room.tutor.open_tab(address)
      }
    }

    wait(3s)
    desk.click(css("footer .primary"))
    newest = copy room.sheet_ids().reversed()[0]
    saved = room.tutor.send(Server.sheets.to_edit(newest)).problems
    expect saved.map(it => "{it.label}. {it.statement}")
      == ["2. Find the limit.", "3. Sum the series."]
    expect saved[0].id == 2 and saved[1].id != 1

    // What's been saved doesn't come back as next week's sheet.
    desk.visit("/courses/{room.id}/new-sheet")
    expect desk.value("Text in row 1") == ""
  })
}

test "a canceled edit is gone, but one that a lock cut short can still be read"
    with scenarios, test_tabs {
  play(() => {
    room = Classroom()
    id = room.add_sheet("Limits", 2)
    desk = room.tutor.open_tab("/sheets/{id}/edit")
    desk.type("Text in row 1", "Find the limit.")
    wait(3s)
    desk.click("Cancel")
    desk.click("Edit")
    expect desk.value("Text in row 1") == ""

    desk.type("Text in row 1", "Sum the series.")
    wait(3s)
    room.lock(id)
    desk.reload()
    wait(3s)
    expect desk.screen().contains("has been locked") and desk.screen().contains("Sum the series.")
  })
}
