// What the server saves, and the rules that it follows. Rows are held in memory, and each change is
// synced to a log on disk before the reply is sent.
import server/members
import server/private_rows { Private }
import server/saved_state
import server/store
import ../share/course_details { CourseDetails }
import ../share/progress { Stage }
import ../share/sheet_details { SheetDetails }
import ./entry { Entry }
import ./invariants
import ./roles { Role }
import ./rules
import ./verdicts

// A form shows the message that follows each `where`.
pub type UserName = Text
  where not it.is_blank() and it.char_count() <= 100, "Enter a name of up to 100 characters."

pub type EnrollmentKey = (Text, Text)  // a course's id and a student's
pub type EntryKey = (Text, Text)       // a sheet's id and a student's

pub data Course { tutor_id: Text, join_code: Text, details: CourseDetails }
pub data CourseIndexes { tutor: store.Index<Text>, join_code: store.Index<Text> }

pub CourseIndexes is store.Indexes<Text, Course> {
  fn add_keys(edit self, _id: Text, course: Course) {
    @tutor.add(course.tutor_id)
    @join_code.add_unique(course.join_code)
  }
}

// The address lets a tutor tell apart two students who have the same name. A removed student's row
// stays, so that the code doesn't let them back in.
pub data Enrollment { email: Text, is_removed: Bool = false }
pub data EnrollmentIndexes { student: store.Index<Text> }

pub EnrollmentIndexes is store.Indexes<EnrollmentKey, Enrollment> {
  fn add_keys(edit self, key: EnrollmentKey, enrollment: Enrollment) {
    if not enrollment.is_removed { @student.add(key.1) }
  }
}

pub type Membership = not_joined | enrolled | removed

pub data Sheet {
  course_id: Text,
  details: SheetDetails,
  stage: Stage = :open,

  // How often each problem's text has changed, by its id. This isn't in `details`, since those come
  // from the tutor's browser.
  revisions: Map<Int, Size> = Map(),
}

pub fn Sheet.revision(self, problem_id: Int) -> Size { @revisions.get(problem_id) else 0 }

// Taking a problem off counts as a change, since its ticks would return with it.
pub fn Sheet.with_details(self, details: SheetDetails) -> Sheet {
  // A problem's revision goes up just if its text changes, whatever else about the sheet does.
  claim every id: Int {
    spec is_changed = any was in @details.problems {
      was.id == id
        and every now in details.problems { now.id != id or now.statement != was.statement }
    }

    result.revision(id) == @revision(id) + if is_changed { 1 } else { 0 }
  }

  var revisions = @revisions
  for problem in @details.problems {
    if not details.problems.any(it => it.id == problem.id and it.statement == problem.statement) {
      revisions[problem.id] = @revision(problem.id) + 1
    }
  }

  Sheet { ..self, details, revisions }
}

// Both are by course id. `locked` includes the sheets that are finished.
pub data SheetIndexes { course: store.Index<Text>, locked: store.Index<Text> }

pub SheetIndexes is store.Indexes<Text, Sheet> {
  fn add_keys(edit self, _id: Text, sheet: Sheet) {
    @course.add(sheet.course_id)
    if sheet.stage != :open { @locked.add(sheet.course_id) }
  }
}

pub type State {
  // By user id. Show these to others, and not email addresses.
  pub names: store.Table<Text, UserName> = store.Table(),
  pub approvals: store.Table<Text, Bool> = store.Table(),  // by user id, and read by `is_approved`
  pub courses: store.Table<Text, Course, store.InMemory, CourseIndexes> = store.Table(),
  pub sheets: store.Table<Text, Sheet, store.InMemory, SheetIndexes> = store.Table(),
  pub enrollments: store.Table<EnrollmentKey, Enrollment, store.InMemory, EnrollmentIndexes> =
    store.Table(),

  // Each is owned by its student, and `access.entry` reads it.
  pub entries: store.Table<EntryKey, Private<Entry>> = store.Table(),

  // This only has the students whose membership has changed since that sheet was locked, so read it
  // with `membership_at_locking`.
  pub past_memberships: store.Table<EntryKey, Membership> = store.Table(),
}

pub State is store.Tables

// The rules and the code both call these two, so only their own claims would notice a slip in them.
pub fn State.is_tutor(self, course_id: Str, user_id: Str) -> Bool {
  claim result == (@courses.row(course_id)?.tutor_id == user_id)

  @courses.get(course_id) is some(course) and course.tutor_id == user_id
}

pub fn State.is_student(self, course_id: Str, user_id: Str) -> Bool {
  claim result == (@enrollments.row((course_id, user_id))?.is_removed == false)

  @enrollments.get((course_id, user_id)) is some(enrollment) and not enrollment.is_removed
}

pub fn State.membership(self, course_id: Str, user_id: Str) -> Membership {
  claim (result == :enrolled) == @is_student(course_id, user_id)
  claim (result == :not_joined) == (@enrollments.row((course_id, user_id)) is none)

  enrollment = @enrollments.get((course_id, user_id)) else return :not_joined
  if enrollment.is_removed { :removed } else { :enrolled }
}

pub fn State.membership_at_locking(
  self,
  course_id: Str,
  sheet_id: Str,
  user_id: Str,
) -> Membership {
  @past_memberships.get((sheet_id, user_id)) else @membership(course_id, user_id)
}

pub fn State.locked_sheet_ids(self, course_id: Str) -> List<Text> {
  // The rules call this too, so only its own claim would notice if it missed one.
  claim every id: Text {
    result.has(id)
      == (@sheets.row(id) is some(sheet) and sheet.course_id == course_id and sheet.stage != :open)
  }

  @sheets.all_with_key(it => it.locked, course_id).keys()
}

// The course's locked sheets go on knowing what the student was when each was locked.
pub fn State.put_enrollment(
  edit self,
  course_id: Str,
  student_id: Str,
  take enrollment: Enrollment,
) {
  was = @membership(course_id, student_id)
  @enrollments.put((course_id, student_id), enrollment)
  if @membership(course_id, student_id) == was { return }
  sheet_ids = @locked_sheet_ids(course_id)
  for at, sheet_id in sheet_ids {
    invariant every key: EntryKey {
      @past_memberships.row(key)
        == if key.1 == student_id and sheet_ids[..at].has(key.0) {
          some((old self).past_memberships.row(key) else was)
        } else {
          (old self).past_memberships.row(key)
        }
    }

    if not @past_memberships.has((sheet_id, student_id)) {
      @past_memberships.put((sheet_id, student_id), was)
    }
  }
}

// Whether they may start a course without being staff. A tutor who has no row started their course
// before that took approval, and is approved until staff say otherwise.
pub fn State.is_approved(self, user_id: Str) -> Bool {
  // The rules call this too, so only its own claim would notice if it let a stranger in.
  claim if result {
    @approvals.row(user_id) == true
      or (@approvals.row(user_id) is none
        and any id: Text { @courses.row(id)?.tutor_id == user_id })
  }

  @approvals.get(user_id) else (@courses.count_by(it => it.tutor, user_id) > 0)
}

pub fn State.is_tutor_for_sheet(self, sheet_id: Str, user_id: Str) -> Bool {
  @sheets.get(sheet_id) is some(sheet) and @is_tutor(sheet.course_id, user_id)
}

// How a claim speaks of a saved entry. It never runs, so it gives nothing away.
pub spec fn State.entry(self, key: EntryKey) -> Entry { ignoring_privacy(@entries.row(key)) }

// These two read anyone's private ticks, without asking who wants them. So main.stet lists the code
// that may use them, and all other code calls `access.entry`. A missing row counts as an empty one.
pub fn State.entry_ignoring_privacy(self, key: EntryKey) -> Entry {
  ignoring_privacy(@entries.get(key))
}

pub fn ignoring_privacy(row: Private<Entry>?) -> Entry {
  stored = row else return Entry {}
  stored.read(private_rows.read_as(stored.owner)) else panic("a row's owner can read it")
}

pub fn State.put_entry(edit self, sheet_id: Str, student_id: Str, take entry: Entry) {
  // It can't remove or replace a verdict.
  proved require every problem_id: Int {
    if verdicts.saved(self, (sheet_id, student_id), problem_id) is some(verdict) {
      entry.turns.get(problem_id) == verdict
    }
  }

  @entries.put((sheet_id, student_id), Private(student_id, entry))
}

// This can, so main.stet claims that only an undo calls it.
pub fn State.overwrite_entry(edit self, sheet_id: Str, student_id: Str, take entry: Entry) {
  @entries.put((sheet_id, student_id), Private(student_id, entry))
}

pub const database = saved_state.Database<State>.new()

// Users sign in with an email address that they've shown is theirs. Their session is in a cookie.
pub const store_options: saved_state.Options = saved_state.Options {
  members: members.Options {
    token_transport: :cookie,
    names: :confirmed_emails,
    // So that an admin who leaves can be removed by another.
    top_role: Role.admin.rank(),
  },
}

pub State is saved_state.Stored {
  keeps_members = true
  keeps_jobs = true
  staff_role = Role.staff.rank()  // The lowest rank for an export that takes `Staff`.

  // This runs after every change, whichever mutation, job or sign-up made it. If a rule is broken,
  // nothing is saved. state.tests breaks each one on purpose.
  fn rules(before: State, after: State, edit tx: saved_state.Tx) {
    // A new table won't compile until it's listed here. Give it a rule in rules.stet.
    State {
      names,
      approvals: _,
      courses: _,
      sheets: _,
      enrollments: _,
      entries: _,
      past_memberships: _,
    } = after

    is_staff = tx.role >= Role.staff.rank()
    only_own_name = names.all_changes(before.names, (member_id, _, _) => member_id == tx.user_id)
    tx.guard_rule("only staff can set someone else's name", only_own_name or is_staff)

    // Each rule below takes two statements. `keeps_rule` guards the change as it runs. The line
    // after it never runs, but has `stet prove` show that no route or job can break the rule. Each
    // rule has its own, so that a proof which fails points to that rule.
    kept_starting = tx.keeps_rule(
      "only staff, and those whom they've approved, start a course",
      rules.only_approved_start_courses(before, after, is_staff),
    )
    proved require kept_starting

    kept_approvals = tx.keeps_rule(
      "only staff change approval",
      rules.only_staff_change_approval(before, after, is_staff),
    )
    proved require kept_approvals

    kept_tutor_approval = tx.keeps_rule(
      "starting a course doesn't change its tutor's approval",
      rules.courses_leave_approval_alone(before, after, tx.user_id),
    )
    proved require kept_tutor_approval

    kept_courses = tx.keeps_rule(
      "only its tutor changes a course",
      rules.only_tutor_changes_course(before, after, tx.user_id),
    )
    proved require kept_courses

    kept_enrollments = tx.keeps_rule(
      "students join for themselves, and only the tutor removes or restores them",
      rules.students_join_for_themselves(before, after, tx.user_id),
    )
    proved require kept_enrollments

    kept_sheets = tx.keeps_rule(
      "only a course's tutor changes its sheets",
      rules.only_tutor_changes_sheets(before, after, tx.user_id),
    )
    proved require kept_sheets

    kept_own_ticks = tx.keeps_rule(
      "nobody ticks or unticks for someone else",
      rules.students_tick_for_themselves(before, after, tx.user_id),
    )
    proved require kept_own_ticks

    kept_locked_sheets = tx.keeps_rule(
      "a locked sheet is never unlocked, edited or deleted",
      rules.locked_sheets_are_fixed(before, after),
    )
    proved require kept_locked_sheets

    kept_locked_ticks = tx.keeps_rule(
      "ticks can't change after the sheet is locked",
      rules.locked_ticks_are_fixed(before, after),
    )
    proved require kept_locked_ticks

    kept_locked_classes = tx.keeps_rule(
      "who was in the class when a sheet was locked never changes",
      rules.class_at_locking_is_fixed(before, after),
    )
    proved require kept_locked_classes

    kept_revisions = tx.keeps_rule(
      "a change to a problem's text raises its revision, and nothing lowers one",
      rules.each_text_has_its_own_revision(before, after),
    )
    proved require kept_revisions

    kept_saved_texts = tx.keeps_rule(
      "a tick is never for a text that's yet to be written",
      rules.ticks_are_for_saved_texts(before, after),
    )
    proved require kept_saved_texts

    kept_attendance = tx.keeps_rule(
      "only a course's tutor changes attendance",
      rules.only_tutor_changes_attendance(before, after, tx.user_id),
    )
    proved require kept_attendance

    kept_turns = tx.keeps_rule(
      "only the tutor calls or judges a presenter, and only on a locked sheet",
      rules.only_tutor_changes_turns(before, after, tx.user_id),
    )
    proved require kept_turns

    kept_on_sheet = tx.keeps_rule(
      "a turn is for a problem that's on the sheet",
      rules.turns_are_on_the_sheet(before, after),
    )
    proved require kept_on_sheet

    // No change breaks what `State.invariants` guards, if the rows were valid before it. The `if`
    // leaves out the tests that break a rule on purpose.
    if not tx.skips_proof {
      proved require invariants.stays_valid(before, after)
    }
  }

  // These run after every change too. A start also runs them on the rows that another build saved.
  fn invariants(before: State, after: State, edit checks: saved_state.Checks) {
    checks.guard_rule(
      "a problem has one presenter at a time",
      invariants.one_presenter_each(before, after),
    )

    checks.guard_rule(
      "nobody waits to present once they're removed, or their class is finished",
      invariants.no_stray_calls(before, after),
    )

    // At a start, `before` is empty. This gives the proof in `rules` the valid rows that it begins
    // from.
    checks.guard_rule(
      "the saved turns are valid",
      before.entries.size() > 0 or invariants.are_all_rows_valid(after),
    )
  }
}
