import calls { Edit, ExportCall }
import server/access_test { Customer }
import server/scenarios { TestClient, anonymous }
import server/two_worlds
import ../share/progress { Attendance, Stage }
import ./account { joined, signed_in }
import ./attendance { ShownAttendance }
import ./class { Slot }
import ./classroom { Classroom, problems_of, sheet_of, tick }
import ./main { play }
import ./people { invited, set_approved_by_admin }
import ./sheets
import ./ticks

// This fails if a user can see or change what's another's, or use what's only for staff. It finds
// each export by itself. What the app is meant to share is listed here.
test "each route keeps users apart" with scenarios {
  set_time_limit(5m)
  access_test.run(play, set_up_users, [
    :shared("/_calls/account/join"),
    :shared("/_calls/reset/*"),
    // A course's code works for whoever has it.
    :shared_input("/_calls/enrolling/invitation /_calls/enrolling/join", "typed_code"),
  ])
}

// The test above lets a `:shared` route send anything. This one plays a scene twice, changing only
// a secret, and fails if any route then sends an outsider something different.
test "only staff can tell what a member's email address is" with scenarios {
  set_time_limit(5m)
  two_worlds.run(play, worlds => {
    (admin, (bo, _)) = (signed_in("admin"), invited("bo"))
    set_approved_by_admin("bo", true)
    _ = worlds.secretly_either(
      owner: admin,
      outsiders: [bo, anonymous()],
      () => admin.post_call(Server.people.invite("Ann", "ann@example.com", :member)),
      () => admin.post_call(Server.people.invite("Ann", "amy@example.com", :member)),
    )
  })
}

// They're approved, so that they can also look for a secret from a course of their own.
fn enroll_outsider(room: Classroom, name: Str) -> TestClient {
  student = room.enroll(name)
  set_approved_by_admin(name, true)
  student
}

test "only the tutor can tell that Ann has ticked a problem" with scenarios {
  set_time_limit(5m)
  two_worlds.run(play, worlds => {
    room = Classroom()
    (ann, bo, sheet) =
      (room.enroll("ann"), enroll_outsider(room, "bo"), room.add_sheet("Limits", 2))
    tick(bo, sheet, [1])
    outsiders = [bo, signed_in("admin"), anonymous()]
    _ = worlds.secretly(
      owner: ann,
      outsiders: outsiders,
      () => ann.post_call(Server.ticks.set(sheet, 1, true, 0)),
    )

    change = Edit.of(sheet_of("Limits", 2), sheet_of("Limits", 1))
    for outsider in outsiders {
      expect outsider.send(Server.sheets.update(sheet, change)) fails _
    }
  })
}

test "only the tutor can tell whether Ann's tick is marked as changed" with scenarios {
  set_time_limit(5m)
  two_worlds.run(play, worlds => {
    room = Classroom()
    (ann, bo, sheet) =
      (room.enroll("ann"), enroll_outsider(room, "bo"), room.add_sheet("Limits", 1))
    for student in [copy ann, copy bo] { tick(student, sheet, [1]) }
    room.reword(sheet, 1, "Find the limit.")
    _ = worlds.secretly(
      owner: ann,
      outsiders: [bo, signed_in("admin")],
      () => ann.post_call(Server.ticks.set(sheet, 1, true, 1)),
    )
  })
}

test "only the tutor can tell how Ann's presentation went" with scenarios {
  set_time_limit(5m)
  two_worlds.run(play, worlds => {
    room = Classroom()
    (ann, bo, sheet) =
      (room.enroll("ann"), enroll_outsider(room, "bo"), room.add_sheet("Limits", 2))
    tick(ann, sheet, [1])
    tick(bo, sheet, [2])
    room.lock(sheet)
    slot = room.slot(sheet, 1, "ann")
    _ = worlds.secretly_either(
      owner: ann,
      outsiders: [copy bo],
      () => room.tutor.post_call(Server.class.record(slot, true)),
      () => room.tutor.post_call(Server.class.record(slot, false)),
    )

    for call in tutor_calls(slot) { expect bo.send(call) fails e and e.kind is :forbidden }
  })
}

fn shown_present(slot: Slot) -> ShownAttendance {
  ShownAttendance { sheet_id: slot.sheet_id, student_id: slot.student_id, attendance: :present }
}

// Bo may learn his own turns, so he didn't tick the problem that Ann is let off.
test "only the tutor can tell whether Ann is present, absent or excused" with scenarios {
  set_time_limit(10m)
  (stage, first, second) = each(
    (Stage.open, Attendance.present, Attendance.absent),
    (:locked, :present, :absent),
    (:finished, :absent, :excused),
  )

  two_worlds.run(play, worlds => {
    room = Classroom()
    (ann, bo, sheet) =
      (room.enroll("ann"), enroll_outsider(room, "bo"), room.add_sheet("Limits", 2))
    tick(ann, sheet, [1])
    tick(bo, sheet, [2])
    slot = room.slot(sheet, 1, "ann")
    if stage != :open { room.lock(sheet) }
    if stage == :finished { room.finish(sheet) }
    outsiders = [bo, signed_in("admin")]
    _ = worlds.secretly_either(
      owner: ann,
      outsiders: outsiders,
      () => room.tutor.post_call(Server.attendance.set(shown_present(slot), first)),
      () => room.tutor.post_call(Server.attendance.set(shown_present(slot), second)),
    )

    change = Edit.of(sheet_of("Limits", 2), sheet_of("Limits", 1))
    for outsider in outsiders {
      expect outsider.send(Server.sheets.update(sheet, change)) fails _
      for call in tutor_calls(slot) { expect outsider.send(call) fails _ }
    }
  })
}

fn tutor_calls(slot: Slot) -> List<ExportCall<()>> {
  [
    Server.attendance.set(shown_present(slot), :absent),
    Server.class.call(slot),
    Server.class.record(slot, true),
    Server.class.undo(slot, true),
    Server.class.finish(slot.sheet_id),
    Server.class.resume(slot.sheet_id),
  ]
}

// Bo may learn his own turns, so Ann has enough others that he gets problem 1 in both worlds. Her
// secret is whether she ticked that one too, or problem 4, which nobody else did.
test "only the tutor can tell what Ann ticked, once the sheet is locked or finished"
    with scenarios {
  set_time_limit(10m)
  stage = each(Stage.locked, Stage.finished)
  two_worlds.run(play, worlds => {
    room = Classroom()
    (ann, bo, sheet) =
      (room.enroll("ann"), enroll_outsider(room, "bo"), room.add_sheet("Limits", 4))
    tick(ann, sheet, [2, 3])
    tick(bo, sheet, [1])
    _ = worlds.secretly_either(
      owner: ann,
      outsiders: [copy bo],
      () => ann.post_call(Server.ticks.set(sheet, 1, true, 0)),
      () => ann.post_call(Server.ticks.set(sheet, 4, true, 0)),
    )

    room.lock(sheet)
    expect room.lineup(sheet)[0] == "bo called"
    room.record(sheet, 2, "ann", has_held_up: true)
    if stage == :finished { room.finish(sheet) }
    for call in tutor_calls(room.slot(sheet, 1, "ann")) {
      expect bo.send(call) fails e and e.kind is :forbidden
    }
  })
}

// Bo is shown a figure for problem 1, which Di ticks and Ed doesn't. The secret is whether it's Ann
// or Cy who ticks it too. Bo reads it before and after the class changes.
test "a figure doesn't tell Bo who ticked, even beside the one from before a removal or a return"
    with scenarios {
  set_time_limit(10m)
  is_removed_at_locking = each(false, true)
  two_worlds.run(play, worlds => {
    room = Classroom()
    (ann, cy, di, _) = (room.enroll("ann"), room.enroll("cy"), room.enroll("di"), room.enroll("ed"))
    (bo, sheet) = (enroll_outsider(room, "bo"), room.add_sheet("Limits", 1))
    tick(di, sheet, [1])
    _ = worlds.secretly_either(
      owner: room.tutor,
      outsiders: [copy bo],
      () => ann.post_call(Server.ticks.set(sheet, 1, true, 0)),
      () => cy.post_call(Server.ticks.set(sheet, 1, true, 0)),
    )

    // With both away, the first figure is the same in each world.
    if is_removed_at_locking {
      for name in ["ann", "cy"] { room.remove(name) }
    }

    room.lock(sheet)
    expect problems_of(bo, sheet)[0].figure is not none
    if is_removed_at_locking { room.restore("ann") } else { room.remove("ann") }
    _ = problems_of(bo, sheet)
  })
}

test "a later arrival doesn't let Bo tell whether all of the others ticked, or none"
    with scenarios {
  set_time_limit(10m)
  two_worlds.run(play, worlds => {
    room = Classroom()
    (ann, bo, sheet) =
      (room.enroll("ann"), enroll_outsider(room, "bo"), room.add_sheet("Limits", 1))
    _ = worlds.secretly(
      owner: ann,
      outsiders: [copy bo],
      () => ann.post_call(Server.ticks.set(sheet, 1, true, 0)),
    )

    room.lock(sheet)
    _ = room.enroll("zed")
    _ = problems_of(bo, sheet)
  })
}

// Rex isn't even to learn of his own turn, which he only gets if Ann doesn't tick problem 1.
test "a removed student can't tell what Ann ticked, at any stage" with scenarios {
  set_time_limit(10m)
  stage = each(Stage.open, Stage.locked, Stage.finished)
  two_worlds.run(play, worlds => {
    room = Classroom()
    (ann, rex, sheet) =
      (room.enroll("ann"), enroll_outsider(room, "rex"), room.add_sheet("Limits", 2))
    tick(rex, sheet, [1, 2])
    _ = worlds.secretly(
      owner: ann,
      outsiders: [copy rex],
      () => ann.post_call(Server.ticks.set(sheet, 1, true, 0)),
    )

    slot = room.slot(sheet, 1, "rex")
    if stage != :open { room.lock(sheet) }
    if stage == :finished { room.finish(sheet) }
    room.remove("rex")
    expect tick(rex, sheet, [1]) fails e and e.kind is :not_found
    for call in tutor_calls(slot) { expect rex.send(call) fails e and e.kind is :not_found }
  })
}

// List what a lower role may use after `except`, so that a route that's added later is refused too.
const only_for_admins = """
  /_calls/people/* except /_calls/people/list /_calls/people/invite /_calls/people/withdraw
  /_calls/people/set_disabled /_calls/people/set_approved
  """

const only_for_tutors = """
  /_calls/attendance/* /_calls/class/* /_calls/gradebook/* /_calls/roster/* /_calls/sheets/*
  except /_calls/sheets/list /_calls/sheets/page
  """

// This is called for each of two courses, on one server. If the test can't make an export work, it
// prints a line to add here, and a release waits for that.
fn set_up_users(name: Str) -> Customer {
  room = Classroom(tutor_name: name)
  student = room.enroll("student-{name}")
  (signed_out, admin) = (joined("old-{name}"), signed_in("admin"))
  expect signed_out.post("/_calls/sign_out", "").status() == 204
  ((clerk, _), (leaver, leaver_id)) =
    (invited("clerk-{name}", :staff), invited("left-{name}", :staff))
  admin.send(Server.people.invite("new-{name}", "new-{name}@example.com", :member))
  hold_classes(room, student, name)
  Customer {
    people: [copy room.tutor, copy student],
    staff: [copy admin, copy clerk],
    staff_only: ["/_calls/people/*"],
    refused: [
      (signed_out, "/_calls/account/my_name"),
      (clerk, only_for_admins),
      (student, only_for_tutors),
    ],
    leavers: [(leaver, admin.new_call(Server.people.set_disabled(leaver_id, true)))],
  }
}

// Leaves a sheet at each stage, and sends each of the tutor's calls once.
fn hold_classes(room: Classroom, student: TestClient, name: Str) {
  [open, locked, finished] = ["Open", "Locked", "Finished"].map(
    stage => room.add_sheet("{stage} for {name}", 2)
  ) else panic("there are three")
  for sheet in [open, copy locked, copy finished] { tick(student, sheet, [1, 2]) }
  room.lock(finished)
  room.finish(finished)

  tick(room.enroll("other-{name}"), locked, [1])
  for wanted in [Attendance.absent, :excused, :present] {
    room.set_attendance(finished, "other-{name}", wanted)
  }

  room.lock(locked)
  slot = room.slot(locked, 1, "student-{name}")
  room.tutor.send(Server.class.call(slot))
  for has_held_up in [true, false] {
    room.tutor.send(Server.class.record(slot, has_held_up))
    room.tutor.send(Server.class.undo(slot, has_held_up))
  }
}
