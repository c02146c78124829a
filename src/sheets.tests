import server/scenarios
import ../share/sheet_details { Problem, Problems }
import ./classroom { Classroom, sheet_of }
import ./main { play }

test "a sheet needs problems, which have ids and numbers of their own" {
  first = Problem { id: 1, label: "1" }
  expect Problems.of([first, Problem { id: 2, label: "2" }]) is not none
  expect Problems.of([first, Problem { id: 1, label: "2" }]) is none
  expect Problems.of([first, Problem { id: 2, label: "1 " }]) is none
  expect Problems.of([]) is none
}

test "a student can read a sheet but not change it, and another tutor can do neither"
    with scenarios {
  play(() => {
    room = Classroom()
    (ann, other_tutor) = (room.enroll("ann"), Classroom(tutor_name: "mal").tutor)
    id = room.add_sheet("Limits", 3)
    shown = ann.send(Server.sheets.one(id))
    expect shown.details == sheet_of("Limits", 3)
    expect other_tutor.send(Server.sheets.one(id)) fails e and e.kind is :not_found

    change = Edit.of(shown.details, sheet_of("Easier", 1))
    for (caller, kind) in [
      (ann, calls.CallErrorKind.forbidden),
      (other_tutor, calls.CallErrorKind.not_found),
    ] {
      expect caller.send(Server.sheets.add(room.id, shown.details)) fails e and e.kind == kind
      expect caller.send(Server.sheets.update(id, change)) fails e and e.kind == kind
      expect caller.send(Server.sheets.delete(Seen.of(shown))) fails e and e.kind == kind
    }
  })
}

test "a sheet isn't overwritten or deleted from a screen that's out of date" with scenarios {
  play(() => {
    room = Classroom()
    id = room.add_sheet("Limits", 3)
    stale = room.tutor.send(Server.sheets.one(id))
    _ = room.tutor.send(Server.sheets.update(id, Edit.of(stale.details, sheet_of("Limits", 4))))

    overwrite = Server.sheets.update(id, Edit.of(stale.details, sheet_of("Series", 3)))
    expect room.tutor.send(overwrite) fails e and e.code == "changed_elsewhere"
    expect room.tutor.send(Server.sheets.delete(Seen.of(stale))) fails e
      and e.code == "changed_elsewhere"
  })
}

test "sheets are listed in the order of their classes" with scenarios {
  play(() => {
    room = Classroom()
    _ = room.add_sheet("Series", 2, day: 9)
    _ = room.add_sheet("Limits", 3, day: 2)
    expect room.tutor.send(Server.sheets.list(room.id)).map(it => it.title) == ["Limits", "Series"]
  })
}
