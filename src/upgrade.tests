// Starts this build on data that an earlier release saved.
import server/scenarios { TestClient, anonymous, checkpoint, kill, start }
import ./account { mailed_code, signed_in }
import ./classroom { Classroom, analysis, problems_of, ticks_of }
import ./courses
import ./main { play_on }
import ./people { set_approved_by_admin }
import ./reset
import ./roster
import ./sheets

// The last release that had no approvals wrote this. Tess teaches Ann and Bo. On Limits, which is
// locked, Ann has held up and is waiting again, and Bo was unprepared. Ann has a tick on Series.
const journal: [u8] = embed "../test/before_approvals/state.1"

// A scene can't check a password that a real server saved, so this replaces it.
fn returning(name: Str) -> TestClient {
  since = checkpoint()
  anonymous().send(Server.reset.send_link("{name}@example.com"))
  anonymous().send(Server.reset.set_password(mailed_code(name, since), "a-password"))
  signed_in(name)
}

test "an earlier release's tutors are approved, until that's withdrawn" with scenarios {
  play_on([("data/state.1", journal)], () => {
    (tess, ann, _) = (returning("tess"), returning("ann"), returning("admin"))
    _ = tess.send(Server.courses.start(analysis))
    expect ann.send(Server.courses.start(analysis)) fails e and e.kind is :forbidden

    set_approved_by_admin("tess", false)
    kill()
    start([])
    expect tess.send(Server.courses.start(analysis)) fails e and e.kind is :forbidden
  })
}

test "an earlier release's course keeps its ticks, unmarked, and its turns and credit"
    with scenarios {
  play_on([("data/state.1", journal)], () => {
    (tess, ann) = (returning("tess"), returning("ann"))
    room = Classroom { tutor: copy tess, id: tess.send(Server.courses.mine())[0].course.id }
    [limits, series] =
      tess.send(Server.sheets.list(room.id)).map(it => it.id) else panic("it has two")
    expect room.lineup(limits) == ["ann held_up", "ann called", "bo unprepared"]
    expect ticks_of(ann, series) == [1] and not problems_of(ann, series)[0].is_changed
    room.reword(series, 1, "Sum the series.")
    expect problems_of(ann, series)[0].is_changed
    rows = tess.send(Server.roster.list(room.id))
    expect rows.map(it => (it.standing.credited, it.turn_count)) == [(2, 2), (0, 1)]
  })
}
