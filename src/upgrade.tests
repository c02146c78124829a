// Starts this build on data that an earlier release saved.
import test_tabs { css }
import server/scenarios { TestClient, anonymous, checkpoint, kill, start }
import ./account { mailed_code, signed_in }
import ./classroom { Classroom, analysis, problems_of, ticks_of }
import ./courses
import ./gradebook
import ./main { play_on }
import ./people { set_approved_by_admin }
import ./reset
import ./roster

// The last release that had no approvals wrote this. Tess teaches Ann and Bo. On Limits, which is
// locked, Ann has held up and is waiting again, and Bo was unprepared. Ann has a tick on Series.
const journal: [u8] = embed "../test/before_approvals/state.1"

// A scene can't check a password that a real server saved, so this replaces it.
fn returning(name: Str) -> TestClient {
  since = checkpoint()
  anonymous().send(Server.reset.send_link("{name}@example.com"))
  anonymous().send(Server.reset.set_password(mailed_code(name, since), "a-password"))
  signed_in(name)
}

// Each of these releases saved one course, which Tess teaches.
fn saved_classroom() -> Classroom {
  tutor = returning("tess")
  id = copy tutor.send(Server.courses.mine())[0].course.id
  Classroom { tutor, id }
}

test "an earlier release's tutors are approved, until that's withdrawn" with scenarios {
  play_on([("data/state.1", journal)], () => {
    (tess, ann, _) = (returning("tess"), returning("ann"), returning("admin"))
    _ = tess.send(Server.courses.start(analysis))
    expect ann.send(Server.courses.start(analysis)) fails e and e.kind is :forbidden

    set_approved_by_admin("tess", false)
    kill()
    start([])
    expect tess.send(Server.courses.start(analysis)) fails e and e.kind is :forbidden
  })
}

test "an earlier release's course keeps its ticks, unmarked, and its turns and credit"
    with scenarios {
  play_on([("data/state.1", journal)], () => {
    (room, ann) = (saved_classroom(), returning("ann"))
    [limits, series] = room.sheet_ids() else panic("it has two")
    expect room.lineup(limits) == ["ann held_up", "ann called", "bo unprepared"]
    expect ticks_of(ann, series) == [1] and not problems_of(ann, series)[0].is_changed
    room.reword(series, 1, "Sum the series.")
    expect problems_of(ann, series)[0].is_changed
    rows = room.tutor.send(Server.roster.list(room.id))
    expect rows.map(it => (it.standing.credited, it.turn_count)) == [(2, 2), (0, 1)]
  })
}

// The last release that had no attendance wrote this. On Limits, which is finished, Ann held up and
// Bo was unprepared. On Series, Ann is waiting twice and Bo has held up. Integrals is open. That
// release gave Ann 3 credits and 3 turns, and Bo 1 and 2, and required 6 of each.
const journal_before_attendance: [u8] = embed "../test/before_attendance/state.1"

test "an earlier release's students are present, and an excuse outlasts a removal and a restart"
    with scenarios, test_tabs {
  play_on([("data/state.1", journal_before_attendance)], () => {
    room = saved_classroom()
    for name in ["ann", "bo"] {
      expect room.report(name).results.all(it => it.attendance == :present)
    }

    expect room.spreadsheet_rows() == ["3,6,no,3,50,0,0,1,2,0", "1,6,no,2,16,0,0,canceled,1,0"]

    series = copy room.sheet_ids()[1]
    room.set_attendance(series, "ann", :excused)
    room.remove("ann")
    kill()
    start([])
    room.restore("ann")
    expect room.spreadsheet_rows()[0] == "1,5,no,1,33,0,1,1,excused,0"

    room.remove("bo")
    desk = room.tutor.open_tab("/sheets/{series}")
    expect desk.texts(css(".who strong")) == ["bo (removed)"] and not desk.screen().contains("@")
    desk.click("Attendance")
    expect desk.texts(css("tbody .name")) == ["ann"]
    expect desk.is_visible("0 present · 0 absent · 1 excused")
  })
}

// The last release that had no figures wrote this. Tess teaches s01 to s20. On Limits, which is
// finished, the first thirteen ticked problem 1 and the first seven problem 2.
const journal_before_figures: [u8] = embed "../test/before_figures/state.1"

// What that release gave for it.
fn spreadsheet_before_figures() -> Text {
  heading = "\u{feff}Student,Email,Credited,Required,Has enough,Turns,Share,Absent,Excused,Limits"
  rows = List.filled_by(20, i => {
    (name, credited) = ("s{(i + 1).zero_pad(2)}", if i < 7 { 2 } else if i < 13 { 1 } else { 0 })
    row = "{name},{name}@example.com,{credited},6,no,0,{credited * 50},0,0,{credited}"
    "\"{row.replace(",", "\",\"")}\"\r\n"
  })

  "{heading}\r\n{rows.join("")}"
}

test "an earlier release's finished sheet has figures, which fit a phone"
    with scenarios, test_tabs {
  play_on([("data/state.1", journal_before_figures)], () => {
    room = saved_classroom()
    sheet = copy room.sheet_ids()[0]
    student = returning("s10")
    phone = student.open_tab("/sheets/{sheet}")
    phone.resize(390, 800)
    expect phone.texts(css(".class-ticks")) == ["13 of 20 ticked", "7 of 20 ticked"]
    expect phone.bounding_boxes(css(".class-ticks"))
      .all(it => it.x >= 0.0 and it.x + it.width <= 390.0)
    expect not phone.overflows_horizontally(css("html"))
    expect room.tutor.send(Server.gradebook.as_csv(room.id)) == spreadsheet_before_figures()

    // "12 of 19" would give away a tick on an old sheet too.
    room.remove("s01")
    expect problems_of(student, sheet).all(own => own.figure is none)
  })
}

// The last release that ran displayed formulas together wrote this. Ann is "Ann Lee", and Al is
// that with a zero-width space after it. Both have ticked both problems of Algebra, which is open.
const journal_before_invisible_names: [u8] = embed "../test/before_invisible_names/state.1"

test "an earlier release's problems read rightly and its Ann Lees get addresses, with no tick changed"
    with scenarios, test_tabs {
  play_on([("data/state.1", journal_before_invisible_names)], () => {
    room = saved_classroom()
    sheet = copy room.sheet_ids()[0]
    students = [returning("ann"), returning("al")]
    for student in students {
      expect problems_of(student, sheet).map(own => (own.is_ticked, own.is_changed))
        == [(true, false), (true, false)]
    }

    desk = room.tutor.open_tab("/sheets/{sheet}")
    for tab in [students[0].open_tab("/sheets/{sheet}"), copy desk] {
      expect tab.texts(css("math")) == ["x+y=1", "2x−y=3", "∀x ∃y (x<y)", "ℕ"]
      formulas = tab.bounding_boxes(css("math"))
      expect formulas[0].y + formulas[0].height < formulas[1].y
      expect not tab.screen().contains("Changed")
    }

    desk.click("Who ticked what")
    expect desk.texts(css("tbody .email")).sorted() == ["al@example.com", "ann@example.com"]
    desk.click("Edit")
    expect desk.value("Text in row 1") == "Solve the system $$x+y=1$$ $$2x-y=3$$"
    expect desk.value("Text in row 2") == `Is $\forall x~\exists y~(x<y)$ true in $\mathbb N$?`
  })
}
