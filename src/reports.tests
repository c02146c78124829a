import test_tabs { css }
import server/scenarios { TestClient, becomes_true }
import ./class
import ./classroom { Classroom, tick }
import ./main { play }

// Six of the term's ten problems are locked, and passing takes seven. Ann has credit for four. Bo
// ticked five, but was found unprepared on the second sheet, which leaves him the three from the
// first. Cy has ticked nothing.
pub fn midterm() -> (Classroom, TestClient, TestClient) {
  room = Classroom()
  room.set_pass_mark(62)
  (ann, bo, _) = (room.enroll("ann"), room.enroll("bo"), room.enroll("cy"))
  limits = room.add_sheet("Limits", 3, day: 2)
  tick(ann, limits, [1, 2, 3])
  tick(bo, limits, [1, 2, 3])
  room.lock(limits)
  room.tutor.send(Server.class.finish(limits))

  series = room.add_sheet("Series", 3, day: 9)
  tick(ann, series, [1])
  tick(bo, series, [2, 3])
  room.lock(series)
  room.record(series, 1, "ann", has_held_up: true)
  room.record(series, 2, "bo", has_held_up: false)

  tick(ann, room.add_sheet("Integrals", 2, day: 16), [2])
  (room, ann, bo)
}

test "a student sees their share, and how many more they need" with scenarios, test_tabs {
  play(() => {
    (room, ann, _) = midterm()
    tab = ann.open_tab("/courses/{room.id}")
    expect tab.texts(css(".figures dd"))
      == ["66%", "4 of 6 on locked sheets", "3", "with 4 still to come", "1"]
    expect tab.is_visible("On track")
      and tab.is_visible("Passing takes 62%, which is 7 of the term's 10 problems.")
    expect tab.texts(css(".list a")) == ["Integrals", "Series", "Limits"]
    expect tab.texts(css(".outcome")) == ["1 of 2 ticked", "1 of 3 credited", "3 of 3 credited"]
    for (part, length) in [(".credited", "40"), (".missed", "20"), (".pass-line", "70")] {
      expect tab.attribute(css(part), "style") is some(style) and style.contains(length)
    }
  })
}

test "being found unprepared costs that sheet alone, and an undo gives it back"
    with scenarios, test_tabs {
  play(() => {
    (room, _, bo) = midterm()
    tab = bo.open_tab("/courses/{room.id}")
    expect tab.texts(css(".figure")) == ["50%", "4", "1"] and tab.is_visible("Behind")
    expect tab.is_visible("with 4 still to come") and tab.is_visible("3 missed")
    expect tab.texts(css(".outcome")) == ["0 of 2 ticked", "Ticks canceled", "3 of 3 credited"]
    expect tab.name_of(css(".marks .mark-unprepared")) == "Problem 2: unprepared"
    expect tab.name_of(css(".marks .mark-canceled")) == "Problem 3: canceled"
    expect tab.count(css(".marks .mark-ticked")) == 3

    series = copy room.tutor.send(Server.sheets.list(room.id))[1].id
    room.tutor.send(Server.class.undo(room.slot(series, 2, "bo"), false))
    expect becomes_true(2s, () => tab.texts(css(".figure"))[..2] == ["83%", "2"])
  })
}

test "before any sheet is locked, a student has no share yet" with scenarios, test_tabs {
  play(() => {
    room = Classroom()
    tab = room.enroll("ann").open_tab("/courses/{room.id}")
    expect tab.texts(css(".figure")) == ["–", "6", "0"]
      and tab.is_visible("No sheet has been set yet.")
  })
}

test "the tutor sees how many students ticked something on each sheet" with scenarios, test_tabs {
  play(() => {
    (room, _, _) = midterm()
    desk = room.tutor.open_tab("/courses/{room.id}")
    expect desk.is_visible("8 problems set, of 10 planned")
    expect desk.texts(css(".outcome"))
      == ["1 of 3 students ticked", "2 of 3 students ticked", "2 of 3 students ticked"]
  })
}
