import calls { Edit, Seen }
import test_tabs { BrowserTab, css }
import server/scenarios { TestClient, becomes_true, wait }
import ../share/progress { Attendance }
import ./classroom { Classroom, tick }
import ./main { play }
import ./sample_classes { midterm, three_weeks }

test "a student sees their share, and how many more they need" with scenarios, test_tabs {
  play(() => {
    (room, ann, _) = midterm()
    tab = ann.open_tab("/courses/{room.id}")
    expect tab.texts(css(".key-numbers dd"))
      == ["66%", "4 of 6 on locked sheets", "3", "with 4 still to come", "1"]
    expect tab.is_visible("On track")
      and tab.is_visible("Passing takes 62%, which is 7 of the term's 10 problems.")
    expect tab.texts(css(".list a")) == ["Integrals", "Series", "Limits"]
    expect tab.texts(css(".outcome")) == ["1 of 2 ticked", "1 of 3 credited", "3 of 3 credited"]
    for (part, length) in [(".credited", "40"), (".missed", "20"), (".pass-line", "70")] {
      expect tab.attribute(css(part), "style") is some(style) and style.contains(length)
    }
  })
}

test "being found unprepared costs that sheet alone, and an undo gives it back"
    with scenarios, test_tabs {
  play(() => {
    (room, _, bo) = midterm()
    tab = bo.open_tab("/courses/{room.id}")
    expect tab.texts(css(".key-number")) == ["50%", "4", "1"] and tab.is_visible("Behind")
    expect tab.is_visible("with 4 still to come") and tab.is_visible("3 missed")
    expect tab.texts(css(".outcome")) == ["0 of 2 ticked", "Ticks canceled", "3 of 3 credited"]
    expect tab.name_of(css(".squares .square-unprepared")) == "Problem 2: unprepared"
    expect tab.name_of(css(".squares .square-canceled")) == "Problem 3: canceled"
    expect tab.count(css(".squares .square-ticked")) == 3

    series = copy room.sheet_ids()[1]
    room.undo(series, 2, "bo", has_held_up: false)
    expect becomes_true(2s, () => tab.texts(css(".key-number"))[..2] == ["83%", "2"])
  })
}

test "before any sheet is locked, a student has no share yet" with scenarios, test_tabs {
  play(() => {
    room = Classroom()
    tab = room.enroll("ann").open_tab("/courses/{room.id}")
    expect tab.texts(css(".key-number")) == ["–", "6", "0"]
      and tab.is_visible("No sheet has been set yet.")
  })
}

test "the tutor sees how many students ticked something on each sheet" with scenarios, test_tabs {
  play(() => {
    (room, _, _) = midterm()
    desk = room.tutor.open_tab("/courses/{room.id}")
    expect desk.is_visible("8 problems set, of 10 planned")
    expect desk.texts(css(".outcome"))
      == ["1 of 3 students ticked", "2 of 3 students ticked", "2 of 3 students ticked"]
  })
}

test "an absence counts against a student, and an excuse shortens their term"
    with scenarios, test_tabs {
  play(() => {
    (room, students) = three_weeks()
    [ann, bo, cy] = students.map(it => it.open_tab("/courses/{room.id}")) else panic("not three")
    expect ann.texts(css(".key-numbers dd"))
      == ["50%", "6 of 12 on locked sheets", "6", "with 8 still to come", "0"]
    expect ann.is_visible("Behind") and ann.screen().contains("12 of the term's 20 problems")

    expect bo.texts(css(".key-numbers dd"))
      == ["75%", "6 of 8 on locked sheets", "4", "with 8 still to come", "0"]
    expect bo.is_visible("On track") and bo.screen().contains("10 of the term's 16 problems")
    expect bo.is_visible("4 problems were excused, and left out of these figures.")
    for (part, length) in [(".credited", "37.5"), (".missed", "12.5"), (".pass-line", "62.5")] {
      expect bo.attribute(css(part), "style") is some(style) and style.contains(length)
    }

    expect cy.texts(css(".key-numbers dd"))[1..3] == ["9 of 12 on locked sheets", "3"]
    expect cy.screen().contains("12 of the term's 20") and not cy.screen().contains("excused")
  })
}

test "a latecomer who is excused from every sheet ends up not assessed" with scenarios, test_tabs {
  play(() => {
    (room, _) = three_weeks()
    tab = room.enroll("di").open_tab("/courses/{room.id}")
    expect tab.is_visible("Out of reach")

    for sheet in room.sheet_ids() { room.set_attendance(sheet, "di", :excused) }

    fourth = room.add_sheet("Week 4", 4, day: 4)
    for wanted in [Attendance.present, :excused] {
      room.set_attendance(fourth, "di", wanted)
      wait(2s)
      expect tab.texts(css(".key-number")) == ["–", "5", "0"] and tab.is_visible("On track")
      expect tab.screen().contains("5 of the term's 8 problems")
    }

    room.lock(fourth)
    wait(2s)
    expect tab.texts(css(".key-number"))[1] == "3" and tab.screen().contains("3 of the term's 4")

    fifth = room.add_sheet("Week 5", 4, day: 5)
    room.lock(fifth)
    room.set_attendance(fifth, "di", :excused)
    wait(2s)
    expect tab.texts(css(".key-number")) == ["–", "–", "0"] and tab.is_visible("Not assessed")
    expect tab.count(css(".bar")) == 0 and tab.screen().contains("20 problems were excused")
  })
}

// The pass mark is 60% of ten problems. Ann ticked all six of a sheet, which is finished. Returns
// that sheet and her course screen.
fn ann_has_enough() -> (Classroom, Text, BrowserTab) {
  room = Classroom()
  room.set_pass_mark(60)
  (ann, sheet) = (room.enroll("ann"), room.add_sheet("Limits", 6))
  tick(ann, sheet, [1, 2, 3, 4, 5, 6])
  room.lock(sheet)
  room.finish(sheet)
  tab = ann.open_tab("/courses/{room.id}")
  expect tab.is_visible("Enough to pass")
  (room, sheet, tab)
}

test "a sheet beyond the plan takes a pass away, until it's deleted" with scenarios, test_tabs {
  play(() => {
    (room, _, tab) = ann_has_enough()
    extra = room.add_sheet("Series", 5, day: 9)
    wait(2s)
    expect tab.is_visible("On track") and tab.texts(css(".key-number"))[1] == "1"
    expect tab.is_visible("Passing takes 60%, which is 7 of the term's 11 problems.")

    shown = room.tutor.send(Server.sheets.page(extra)).sheet
    room.tutor.send(Server.sheets.delete(Seen.of(shown)))
    wait(2s)
    expect tab.is_visible("Enough to pass")
  })
}

test "an excuse takes away a pass that rested on that sheet, until she's present again"
    with scenarios, test_tabs {
  play(() => {
    (room, sheet, tab) = ann_has_enough()
    room.set_attendance(sheet, "ann", :excused)
    wait(2s)
    expect tab.is_visible("On track") and tab.texts(css(".key-number"))[..2] == ["–", "3"]
    expect tab.is_visible("Passing takes 60%, which is 3 of the term's 4 problems.")

    room.set_attendance(sheet, "ann", :present)
    wait(2s)
    expect tab.is_visible("Enough to pass") and tab.texts(css(".key-number"))[0] == "100%"
  })
}
