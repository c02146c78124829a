// These tests break each rule in `State.rules` on purpose. The mutations never do, so nothing else
// would notice if a rule were weakened or removed.
import ../share/sheet_details { Problem }
import ./classroom { sheet_of }

// Tess teaches a course. Ann and Bo take it, and Rex has been removed from it. It has an open sheet
// and a locked one, and on each of them Ann has ticked the first problem. Staff have approved
// Ann, and withdrawn Rex's approval.
fn sample_state() -> State {
  var db = State {}
  db.approvals.insert("ann", true)
  db.approvals.insert("rex", false)
  db.courses.insert("course", course_of("tess"))
  for student_id in ["ann", "bo"] { enroll(edit db, student_id) }
  enroll(edit db, "rex", is_removed: true)
  for stage in [Stage.open, Stage.locked] {
    db.sheets.insert(stage.name, Sheet { ..sheet_in("course"), stage })
    db.put_entry(stage.name, "ann", Entry { ticks: [1] })
  }

  db
}

// Returns the name of the rule that stops `user_id` from making this edit, if one does.
fn broken_rule(before: State, user_id: Str, role: Int = 0, make_edit: fn(edit State)) -> Text? {
  var after = copy before, tx = saved_state.fake_tx(user_id, Moment.epoch(), role)
  make_edit(edit after)
  saved_state.run_rules(before, after, edit tx)
  tx.broken_rule.map(rule => "{rule}")
}

// Returns whether the rules let `user_id` make this edit to the sample.
fn is_allowed(user_id: Str, role: Int = 0, make_edit: fn(edit State)) -> Bool {
  broken_rule(sample_state(), user_id, role, make_edit) is none
}

test "only staff can set someone else's name" {
  expect is_allowed("ann", current => current.names.put("ann", "Ann"))
  expect not is_allowed("bo", current => current.names.put("ann", "Ann"))
  expect is_allowed("bo", Role.staff.rank(), current => current.names.put("ann", "Ann"))
}

fn course_of(tutor_id: Str) -> Course {
  Course {
    tutor_id,
    join_code: "code of {tutor_id}",
    details: CourseDetails { title: "Analysis I" },
  }
}

fn start_course(edit db: State, tutor_id: Str) {
  db.courses.insert("new", Course { ..course_of(tutor_id), join_code: "new code" })
}

test "only staff, and those whom they've approved, start a course" {
  for id in ["ann", "tess"] { expect is_allowed(id, db => start_course(edit db, id)) }
  for id in ["bo", "rex"] { expect not is_allowed(id, db => start_course(edit db, id)) }
  expect is_allowed("rex", Role.staff.rank(), db => start_course(edit db, "rex"))
}

test "only staff change approval" {
  role = each(Role.member, Role.staff, Role.admin)
  is_staff = role != :member
  expect is_allowed("bo", role.rank(), db => db.approvals.put("bo", true)) == is_staff
  expect is_allowed("ann", role.rank(), db => db.approvals.put("tess", false)) == is_staff
  expect is_allowed("rex", role.rank(), db => db.approvals.remove("rex")) == is_staff
}

test "starting a course doesn't change its tutor's approval" {
  expect not is_allowed("bo", Role.staff.rank(), db => start_course(edit db, "bo"))
}

test "only its tutor changes a course" {
  expect is_allowed("ann", db => db.courses.put("new", course_of("ann")))
  expect not is_allowed("ann", db => db.courses.put("new", course_of("tess")))
  expect not is_allowed(each("ann", "tess"), db => db.courses.put("course", course_of("ann")))
}

fn enroll(edit db: State, student_id: Str, is_removed: Bool = false) {
  db.put_enrollment("course", student_id, Enrollment { email: "", is_removed })
}

// The locked sheets remember them, so that it takes some other rule to stop this.
fn drop_enrollment(edit db: State, student_id: Str) {
  enroll(edit db, student_id, is_removed: db.is_student("course", student_id))
  db.enrollments.remove(("course", student_id))
}

test "students join for themselves, and only the tutor removes or restores them" {
  expect is_allowed("cy", db => enroll(edit db, "cy"))
  expect not is_allowed(each("ann", "tess"), db => enroll(edit db, "cy"))
  expect not is_allowed("tess", db => enroll(edit db, "tess"))
  expect is_allowed("tess", db => enroll(edit db, "ann", is_removed: true))
  expect not is_allowed("bo", db => enroll(edit db, "ann", is_removed: true))
  expect not is_allowed("rex", db => enroll(edit db, "rex"))
  expect not is_allowed("rex", db => drop_enrollment(edit db, "rex"))
  readdressed = Enrollment { email: "new@example.com" }
  expect is_allowed("ann", db => db.enrollments.put(("course", "ann"), readdressed))
  expect not is_allowed(each("bo", "mal"), db => db.enrollments.put(("course", "ann"), readdressed))
}

fn sheet_in(course_id: Str) -> Sheet { Sheet { course_id, details: sheet_of("Limits", 3) } }

test "only a course's tutor changes its sheets" {
  expect is_allowed("tess", db => db.sheets.put("new", sheet_in("course")))
  expect not is_allowed("ann", db => db.sheets.put("new", sheet_in("course")))
  expect not is_allowed("ann", db => db.sheets.remove("open"))
  expect not is_allowed("tess", db => db.sheets.put("open", sheet_in("another course")))
}

test "nobody ticks or unticks for someone else" {
  ticked = Entry { ticks: [2] }
  expect is_allowed("ann", db => db.put_entry("open", "ann", ticked))
  expect not is_allowed(each("bo", "tess"), db => db.put_entry("open", "ann", ticked))
  expect not is_allowed("tess", db => db.entries.remove(("open", "ann")))
  outsider = each("rex", "tess", "mal")
  expect not is_allowed(outsider, db => db.put_entry("open", outsider, ticked))
}

test "a locked sheet is never unlocked, edited or deleted" {
  locked = Sheet { ..sheet_in("course"), stage: :locked }
  expect is_allowed("tess", db => db.sheets.put("open", locked))
  expect not is_allowed("tess", db => db.sheets.put("locked", sheet_in("course")))
  expect not is_allowed("tess", db => db.sheets.remove("locked"))
  shorter = Sheet { ..locked, details: sheet_of("Limits", 2) }
  expect not is_allowed("tess", db => db.sheets.put("locked", shorter))
}

test "ticks can't change after the sheet is locked" {
  student_id = each("ann", "bo")
  expect not is_allowed(student_id, db => db.put_entry("locked", student_id, Entry { ticks: [2] }))
  expect not is_allowed("ann", db => db.entries.remove(("locked", "ann")))
}

test "a locked sheet remembers its class, however often a student comes and goes" {
  (id, was) = each(("ann", Membership.enrolled), ("rex", :removed), ("cy", :not_joined))
  var db = sample_state()
  db.sheets.insert("finished", Sheet { ..sheet_in("course"), stage: :finished })
  for is_removed in [false, true, false, true] {
    enroll(edit db, id, is_removed: is_removed)
    for sheet_id in ["locked", "finished"] {
      expect db.membership_at_locking("course", sheet_id, id) == was
    }
  }

  _ = db.sheets.update("open", sheet => { sheet.stage = :locked })
  enroll(edit db, id)
  expect db.membership_at_locking("course", "open", id) == :removed
}

test "who was in the class when a sheet was locked never changes" {
  (enrolled, removed) = (Enrollment { email: "" }, Enrollment { email: "", is_removed: true })
  expect not is_allowed("cy", db => db.enrollments.put(("course", "cy"), enrolled))
  expect not is_allowed("tess", db => db.enrollments.put(("course", "rex"), enrolled))
  expect not is_allowed("tess", db => db.enrollments.put(("course", "ann"), removed))
  expect not is_allowed("tess", db => db.past_memberships.put(("locked", "ann"), :removed))
  expect not is_allowed("tess", db => db.past_memberships.put(("open", "ann"), :enrolled))

  var before = sample_state()
  enroll(edit before, "rex")
  for broken in [
    broken_rule(before, "tess", db => db.past_memberships.remove(("locked", "rex"))),
    broken_rule(before, "tess", db => db.past_memberships.put(("locked", "rex"), :enrolled)),
  ] {
    expect broken is some(rule) and rule.contains("who was in the class")
  }
}

test "a change to a problem's text raises its revision, and nothing lowers one" {
  var details = sheet_of("Limits", 3)
  details.problems = each(
    [Problem { id: 1, label: "1", statement: "Find the limit." }],
    [Problem { id: 2, label: "1" }],
  )
  expect is_allowed("tess", db => db.sheets.put("open", sheet_in("course").with_details(details)))
  expect not is_allowed("tess", db => db.sheets.put("open", Sheet {
    ..sheet_in("course"),
    details,
  }))

  expect not is_allowed_once_reworded("tess", db => db.sheets.put("open", sheet_in("course")))
}

// Like `is_allowed`, but on each sheet the first problem has changed since Ann ticked it.
fn is_allowed_once_reworded(user_id: Str, make_edit: fn(edit State)) -> Bool {
  var before = sample_state()
  for id in ["open", "locked"] {
    _ = before.sheets.update(id, sheet => { sheet.revisions[1] = 1 })
  }

  broken_rule(before, user_id, make_edit) is none
}

fn confirm(edit db: State, sheet_id: Str, revision: Size) {
  db.put_entry(sheet_id, "ann", Entry {}.with_tick(1, true, revision))
}

test "only its student confirms a tick, and never for a text that's yet to be written" {
  expect is_allowed_once_reworded("ann", db => confirm(edit db, "open", 1))
  expect not is_allowed_once_reworded("ann", db => confirm(edit db, "open", 2))
  expect not is_allowed_once_reworded(each("bo", "tess"), db => confirm(edit db, "open", 1))
}

test "marks are fixed at locking" {
  expect not is_allowed_once_reworded("ann", db => confirm(edit db, "locked", 1))
  expect not is_allowed("tess", db => {
    _ = db.sheets.update("locked", sheet => { sheet.revisions[1] = 1 })
  })
}

test "only a course's tutor changes attendance" {
  (sheet_id, user_id) = (each("open", "locked"), each("tess", "ann", "bo", "mal"))
  excused = Entry { ticks: [1], attendance: :excused }
  expect is_allowed(user_id, Role.admin.rank(), db => db.put_entry(sheet_id, "ann", excused))
    == (user_id == "tess")
}

test "a student can't clear an absence by dropping their entry" {
  var before = sample_state()
  before.put_entry("open", "bo", Entry { attendance: :absent })
  broken = broken_rule(before, "bo", db => db.entries.remove(("open", "bo")))
  expect broken is some(rule) and rule.contains("attendance")
}

fn called_entry() -> Entry { Entry { ticks: [1] }.with_turn(1, :called) }

test "only the tutor calls or judges a presenter, and only on a locked sheet" {
  expect is_allowed("tess", db => db.put_entry("locked", "ann", called_entry()))
  expect not is_allowed("tess", db => db.put_entry("open", "ann", called_entry()))
  expect not is_allowed(each("ann", "bo"), db => db.put_entry("locked", "ann", called_entry()))
}

test "a turn is for a problem that's on the sheet" {
  var before = sample_state()
  ticked = Entry { ticks: [1, 4] }
  before.put_entry("locked", "ann", ticked)
  called = ticked.with_turn(4, :called)
  broken = broken_rule(before, "tess", db => db.put_entry("locked", "ann", called))
  expect broken is some(rule) and rule.contains("on the sheet")
}

test "a problem has one presenter at a time" {
  var before = sample_state()
  before.put_entry("locked", "bo", Entry { ticks: [1] }.with_turn(1, each(:called, :held_up)))
  broken = broken_rule(before, "tess", db => db.put_entry("locked", "ann", called_entry()))
  expect broken is some(rule) and rule.contains("one presenter at a time")
}

// Returns whether Tess is stopped from making this edit while Ann is waiting to present.
fn leaves_stray_call(make_edit: fn(edit State)) -> Bool {
  var before = sample_state()
  before.sheets.insert("finished", Sheet { ..sheet_in("course"), stage: :finished })
  before.put_entry("finished", "ann", Entry { ticks: [1] })
  before.put_entry("locked", "ann", called_entry())
  before.put_entry("locked", "rex", Entry { ticks: [2] })
  rule = broken_rule(before, "tess", make_edit) else return false
  expect rule.contains("nobody waits")
  true
}

test "a removed student is never called" {
  rex_called = Entry { ticks: [2] }.with_turn(2, :called)
  expect leaves_stray_call(db => db.put_entry("locked", "rex", rex_called))
  expect leaves_stray_call(db => enroll(edit db, "ann", is_removed: true))
  expect leaves_stray_call(db => drop_enrollment(edit db, "ann"))
  expect not leaves_stray_call(db => enroll(edit db, "bo", is_removed: true))
}

test "nobody is left waiting in a finished class" {
  finished = Sheet { ..sheet_in("course"), stage: :finished }
  expect leaves_stray_call(db => db.put_entry("finished", "ann", called_entry()))
  expect leaves_stray_call(db => db.sheets.put("locked", finished))
  expect not leaves_stray_call(db => {
    db.put_entry("locked", "ann", called_entry().with_turn(1, :held_up))
    db.sheets.put("locked", finished)
  })
}

// Returns whether a server would start on the sample, if another build had made this edit to it.
fn would_start(make_edit: fn(edit State)) -> Bool {
  var db = sample_state()
  db.put_entry("locked", "ann", called_entry())
  make_edit(edit db)
  invariants.are_all_rows_valid(db)
}

test "a server doesn't start on turns that break an invariant" {
  expect would_start(_ => {})
  expect not would_start(db => db.put_entry("locked", "bo", called_entry()))
  expect not would_start(db => db.put_entry("open", "ann", called_entry()))
  expect not would_start(db => enroll(edit db, "ann", is_removed: true))
}

test "a turn that an earlier release saved for a removed problem blocks nothing" {
  stale = Entry { ticks: [2, 4] }.with_turn(4, each(:called, :held_up))
  expect would_start(db => db.put_entry("locked", "bo", stale))

  var before = sample_state()
  before.put_entry("locked", "bo", stale)
  called = stale.with_turn(2, :called)
  expect broken_rule(before, "tess", db => db.put_entry("locked", "bo", called)) is none
}
