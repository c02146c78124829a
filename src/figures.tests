import tasks
import test_tabs { css }
import server/scenarios { TestClient, becomes_true, kill, start }
import ./account { joined }
import ./classroom { Classroom, problems_of, tick }
import ./main { play }
import ./roster
import ./ticks
import ./enrolling

const twelve: List<Text> = [
  "cy", "di", "ed", "flo", "gus", "ann", "hal", "ida", "jo", "kit", "lu", "bo",
]

// Problem 1 is ticked by the first `counts[0]` of the students, and so on.
fn tick_in_order(students: [TestClient], sheet_id: Str, counts: [Int]) {
  for at, count in counts {
    for student in students[..count] { tick(student, sheet_id, [at + 1]) }
  }
}

// What the server sends for each problem, as in "9/12", or "-" if it sends no figure.
fn sent_to(student: TestClient, sheet_id: Str) -> Text {
  problems_of(student, sheet_id)
    .map(own => own.figure.map(it => "{it.ticked}/{it.class_size}") else "-")
    .join(" ")
}

fn shown_to(student: TestClient, sheet_id: Str) -> List<Text> {
  tab = student.open_tab("/sheets/{sheet_id}")
  expect tab.is_visible("Problem 1")
  shown = tab.texts(css(".class-ticks"))
  tab.close()
  shown
}

test "students see the figures once the sheet is locked, whatever becomes of the ticks"
    with scenarios, test_tabs {
  set_time_limit(2m)
  play(() => {
    room = Classroom()
    (students, sheet) = (twelve.map(name => room.enroll(name)), room.add_sheet("Limits", 3))
    tick_in_order(students, sheet, [9, 6, 4])
    ann_bo_and_cy = [5, 11, 0].map(at => copy students[at])
    for student in ann_bo_and_cy {
      expect sent_to(student, sheet) == "- - -" and shown_to(student, sheet).is_empty()
    }

    room.lock(sheet)
    expected: List<Text> = ["9 of 12 ticked", "6 of 12 ticked", "4 of 12 ticked"]
    for student in ann_bo_and_cy { expect shown_to(student, sheet) == expected }

    room.ensure_called(sheet, 1, "ann")
    room.record(sheet, 1, "ann", has_held_up: false)
    room.set_attendance(sheet, "cy", :absent)
    for student in ann_bo_and_cy { expect shown_to(student, sheet) == expected }

    room.finish(sheet)
    kill()
    start([])
    for student in ann_bo_and_cy { expect shown_to(student, sheet) == expected }
    for name in ["ann", "cy"] { expect room.report(name).standing.credited == 0 }
  })
}

test "a figure counts the ticks that stood at locking, on its own sheet" with scenarios, test_tabs {
  set_time_limit(2m)
  play(() => {
    room = Classroom()
    (students, first) = (twelve.map(name => room.enroll(name)), room.add_sheet("Limits", 3))
    tick_in_order(students, first, [9, 6, 4])
    room.lock(first)

    (second, bo) = (room.add_sheet("Series", 3), students[11])
    tick_in_order(students, second, [8, 7, 5])
    students[0].send(Server.ticks.set(second, 2, false, 0))
    room.reword(second, 1, "Sum the series.")
    room.edit_sheet(second, (edit details) => {
      details.problems = details.problems.filter(it => it.id != 3)
    })

    expect sent_to(bo, second) == "- -" and sent_to(bo, first) == "9/12 6/12 4/12"
    tab = bo.open_tab("/sheets/{second}")
    expect tab.count(css(".class-ticks")) == 0
    room.lock(second)
    expect becomes_true(10s, () => tab.count(css(".class-ticks")) > 0)
    expect tab.texts(css(".class-ticks")) == ["8 of 12 ticked", "6 of 12 ticked"]
    expect not tab.screen().contains("Problem 3")
  })
}

// ## Where a figure would give a tick away

// Its sheet is open, and has a problem for each of the counts.
fn class_of(size: Int, counts: [Int]) -> (Classroom, List<TestClient>, Text) {
  room = Classroom()
  students = twelve[..size].map(name => room.enroll(name))
  sheet = room.add_sheet("Limits", counts.size)
  tick_in_order(students, sheet, counts)
  (room, students, sheet)
}

test "there's no figure where all of the others ticked the problem, or none did"
    with scenarios, test_tabs {
  play(() => {
    (room, students, sheet) = class_of(4, [0, 1, 2, 3, 4])
    room.lock(sheet)
    expect sent_to(students[0], sheet) == "- - 2/4 3/4 -"
    expect sent_to(students[3], sheet) == "- 1/4 2/4 - -"
    expect students[3].open_tab("/sheets/{sheet}").texts(css(".tick:has(.class-ticks) strong"))
      == ["Problem 2", "Problem 3"]
  })
}

test "a class of two has no figures, and a class of one has them all" with scenarios {
  play(() => {
    (room, students, sheet) = class_of(2, [0, 1, 2])
    room.lock(sheet)
    for student in students { expect sent_to(student, sheet) == "- - -" }
    room.remove("di")
    expect sent_to(students[0], sheet) == "0/1 1/1 1/1"
  })
}

test "someone who joins later is counted, and brings no hidden figure into view" with scenarios {
  play(() => {
    (room, students, sheet) = class_of(3, [2, 3])
    room.lock(sheet)
    zed = room.enroll("zed")
    expect sent_to(students[0], sheet) == "2/4 -" and sent_to(zed, sheet) == "2/4 -"
    expect sent_to(students[2], sheet) == "- -"
    room.remove("zed")
    expect sent_to(students[0], sheet) == "2/3 -"
  })
}

test "a removal takes the figures off the sheets that were locked, until it's undone"
    with scenarios {
  play(() => {
    (room, students, first) = class_of(5, [3])
    (cy, second) = (students[0], room.add_sheet("Series", 1))
    tick_in_order(students, second, [3])
    room.lock(first)
    room.remove("di")
    room.lock(second)
    kill()
    start([])
    expect (sent_to(cy, first), sent_to(cy, second)) == ("-", "2/4")

    // Now it's the second sheet's figure that would show Di's tick, which is no secret from her.
    room.restore("di")
    expect (sent_to(cy, first), sent_to(cy, second)) == ("3/5", "-")
    expect sent_to(students[1], second) == "3/5"
  })
}

test "whichever of a lock, a tick, a join and a removal comes first, the figure is true"
    with scenarios {
  set_time_limit(2m)
  play(() => {
    (room, students, sheet) = class_of(5, [3])
    racing = [
      (copy room.tutor, room.lock_call(sheet)),
      (copy students[3], Server.ticks.set(sheet, 1, true, 0)),
      (copy room.tutor, Server.roster.set_removed(room.id, room.student_id("di"), true)),
    ]

    (zed, code) = (joined("zed"), room.code())
    simulate(only: [], () => {
      statuses = tasks.map_index(4, i => if i < racing.size {
        racing[i].0.post_call(racing[i].1).status()
      } else {
        zed.post_call(Server.enrolling.join(code)).status()
      })

      expect [0, 2, 3].all(i => statuses[i] == 200) and statuses[1] < 500
      ticked = if statuses[1] == 200 { 4 } else { 3 }

      // There's a figure either without Di or with her, and never both.
      without = sent_to(students[0], sheet)
      room.restore("di")
      with_her = sent_to(students[0], sheet)
      expect (without, with_her) == ("{ticked - 1}/5", "-")
        or (without, with_her) == ("-", "{ticked}/6")
    })
  })
}
