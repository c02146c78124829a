// Students who share a name, on the tutor's sheet screen.
import test_tabs { BrowserTab, css }
import server/scenarios { wait }
import ./classroom { Classroom, tick }
import ./main { play }

test "two Anns are shown with their addresses, until one is removed" with scenarios, test_tabs {
  play(() => {
    room = Classroom()
    sheet = room.add_sheet("Limits", 1)
    tick(room.enroll("ann", shown_as: "Ann Lee"), sheet, [1])
    tick(room.enroll("al", shown_as: "ann  lee"), sheet, [1])
    tick(room.enroll("bo", shown_as: "Bo"), sheet, [1])
    room.lock(sheet)
    room.ensure_called(sheet, 1, "ann")

    desk = room.tutor.open_tab("/sheets/{sheet}")
    expect desk.has_text(css(".who"), "ann@example.com")
    desk.click("Someone else for problem 1")
    expect desk.texts(css("[role=menuitem]"))
      == ["Bo (0 turns)", "ann lee <al@example.com> (0 turns)"]
    desk.press("escape")
    desk.click("Who ticked what")
    expect desk.texts(css("tbody .email")).sorted() == ["al@example.com", "ann@example.com"]
    expect not desk.received_text().contains("bo@example.com")

    room.remove("al")
    wait(2s)
    expect desk.is_visible("Ann Lee") and not desk.screen().contains("@")
    desk.click("Problems")
    expect desk.is_visible("Held up: Ann Lee, problem 1") and not desk.screen().contains("@")
  })
}

test "a removed Ann's verdict is labeled, so that it isn't taken for her namesake's"
    with scenarios, test_tabs {
  play(() => {
    room = Classroom()
    sheet = room.add_sheet("Limits", 2)
    for i, name in ["ann", "al"] { tick(room.enroll(name, shown_as: "Ann"), sheet, [i + 1]) }
    room.lock(sheet)
    for i, name in ["ann", "al"] { room.record(sheet, i + 1, name, has_held_up: true) }

    room.remove("al")
    desk = room.tutor.open_tab("/sheets/{sheet}")
    expect desk.texts(css(".who strong")) == ["Ann", "Ann (removed)"]
    expect desk.is_visible("Undo: Ann (removed), problem 2")
    expect not desk.received_text().contains("al@example.com")

    room.restore("al")
    wait(2s)
    expect desk.texts(css(".who strong")) == ["Ann <ann@example.com>", "Ann <al@example.com>"]
  })
}

// Spellings of one name have the same number.
table Spelling | typed: Str               | number: Int {
  plain        | "Åsa Lee"                | 1
  capitals     | "åSA LEE"                | 1
  spaced       | " Åsa \u{a0}\tLee "      | 1
  decomposed   | "A\u{30a}sa Lee"         | 1
  braille      | "Åsa\u{2800}Lee\u{2800}" | 1
  run_together | "ÅsaLee"                 | 2
  unaccented   | "Asa Lee"                | 3
}

// Someone who has `failed_and_left` was found unprepared, so the screen still names them.
type Part = ticked | only_joined | left | failed_and_left

test "just the current students who share a name get an address, wherever they're named" (
  first: (Spelling, Part),
  second: (Spelling, Part),
  third: (Spelling, Part),
) with scenarios, test_tabs {
  set_time_limit(5m)
  play(() => {
    room = Classroom()
    sheet = room.add_sheet("Limits", 1)
    drawn = [(Spelling.plain, Part.ticked), first, second, third]
    for i, (spelling, part) in drawn {
      student = room.enroll("student{i}", shown_as: spelling.typed)
      if part != :only_joined { tick(student, sheet, [1]) }
    }

    room.lock(sheet)
    for i, (_, part) in drawn {
      if part == :failed_and_left {
        room.ensure_called(sheet, 1, "student{i}")
        room.record(sheet, 1, "student{i}", has_held_up: false)
      }

      if part is :left | :failed_and_left { room.remove("student{i}") }
    }

    desk = room.tutor.open_tab("/sheets/{sheet}")
    current = drawn.filter(((_, part)) => part is :ticked | :only_joined)
    for i, (spelling, part) in drawn {
      address: Text = "student{i}@example.com"
      has_namesake = current.count(((other, _)) => other.number == spelling.number) > 1
      if part is :left | :failed_and_left or not has_namesake {
        expect not desk.received_text().contains(address)
      } else if part == :ticked {
        check_named_with(desk, room, sheet, "student{i}")
      }
    }
  })
}

fn check_named_with(desk: BrowserTab, room: Classroom, sheet_id: Str, name: Str) {
  address: Text = "{name}@example.com"
  if not desk.has_text(css(".waiting .who"), address) {
    desk.click("Someone else for problem 1")
    expect desk.texts(css("[role=menuitem]")).count(item => item.contains(address)) == 1
    desk.press("escape")
    room.ensure_called(sheet_id, 1, name)
    wait(2s)
  }

  expect desk.has_text(css(".waiting .who"), address)
  expect desk.name_of(css(".waiting button", text: "Held up")).contains(address)
  expect desk.name_of(css(".waiting button", text: "Unprepared")).contains(address)
  desk.click(css(".waiting button", text: "Unprepared"))
  expect desk.has_text(css("dialog"), address)
  desk.click("Go back")
}

// ## Characters that show nothing

test "Ann Lees who differ only in what doesn't show have their addresses"
    with scenarios, test_tabs {
  play(() => {
    room = Classroom()
    sheet = room.add_sheet("Limits", 1)
    names: [Str] = ["Ann Lee", "Ann Lee\u{200b}", "Ann L\u{2060}ee", "Ann Leeds"]
    for i, name in names { tick(room.enroll("student{i}", shown_as: name), sheet, [1]) }
    room.lock(sheet)
    room.ensure_called(sheet, 1, "student3")

    desk = room.tutor.open_tab("/sheets/{sheet}")
    for i in 0..3 { check_named_with(desk, room, sheet, "student{i}") }
    for view in ["Who ticked what", "Attendance"] {
      desk.click(view)
      expect desk.texts(css("tbody .email")).sorted()
        == List.filled_by(3, i => "student{i}@example.com")
    }

    expect not desk.received_text().contains("student3@")

    room.remove("student1")
    room.remove("student2")
    wait(2s)
    for view in ["Attendance", "Who ticked what", "Problems"] {
      desk.click(view)
      expect desk.screen().contains("Ann Lee") and not desk.screen().contains("@")
    }
  })
}

// One of each family.
table Invisible    | typed: Str {
  zero_width_space | "\u{200b}"
  non_joiner       | "\u{200c}"
  joiner           | "\u{200d}"
  word_joiner      | "\u{2060}"
  byte_order_mark  | "\u{feff}"
  soft_hyphen      | "\u{ad}"
  grapheme_joiner  | "\u{34f}"
  direction_mark   | "\u{200f}"
  reversal         | "\u{202e}"
  isolate          | "\u{2067}"
  invisible_times  | "\u{2062}"
  variation        | "\u{fe0f}"
  hangul_filler    | "\u{3164}"
  tag              | "\u{e0041}"
  annotation       | "\u{fff9}"
  object           | "\u{fffc}"
  control          | "\u{1}"
  delete           | "\u{7f}"
}

type Insertions = List<(Invisible, u8)> where it.size <= 10

fn with_inserted(name: Str, insertions: Insertions) -> Text {
  var parts = name.chars.list().map(char => "{char}")
  for (invisible, at) in insertions { parts.insert(Int(at) % (parts.size + 1), invisible.typed) }
  parts.join("")
}

test "what shows nothing neither parts two names nor joins them, wherever it is" (
  first: (Spelling, Insertions),
  second: (Spelling, Insertions),
) with scenarios {
  play(() => {
    room = Classroom()
    sheet = room.add_sheet("Limits", 1)
    for i, (spelling, insertions) in [first, second] {
      _ = room.enroll("student{i}", shown_as: with_inserted(spelling.typed, insertions))
    }

    for row in room.board(sheet).students {
      expect (row.student.value.email is not none) == (first.0.number == second.0.number)
    }
  })
}

// It would turn "eeL nnA" into another Ann Lee, or the address after a name back to front.
test "a character that reverses text never reaches the sheet screen" with scenarios {
  play(() => {
    room = Classroom()
    sheet = room.add_sheet("Limits", 1)
    tick(room.enroll("mal", shown_as: "\u{2067}\u{202e}eeL nnA"), sheet, [1])
    room.lock(sheet)
    expect room.board(sheet).students[0].student.value.name == "eeL nnA"
    expect room.lineup(sheet) == ["eeL nnA called"]
  })
}
