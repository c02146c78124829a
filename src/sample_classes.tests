// Classes that are already under way, for the scenes of more than one feature.
import calls { Edit }
import server/scenarios { TestClient }
import ../share/course_details { CourseDetails }
import ./classroom { Classroom, analysis, tick }
import ./courses

// Ann is waiting for problems 1 and 2, and Bo for 3. He ticked 1 too.
pub fn ann_is_waiting() -> (Classroom, Text, TestClient, TestClient) {
  room = Classroom()
  (ann, bo, sheet) = (room.enroll("ann"), room.enroll("bo"), room.add_sheet("Limits", 3))
  tick(ann, sheet, [1, 2])
  tick(bo, sheet, [1, 3])
  room.lock(sheet)
  room.ensure_called(sheet, 1, "ann")
  (room, sheet, ann, bo)
}

// Six of the term's ten problems are locked, and passing takes seven. Ann has credit for four. Bo
// ticked five, but was found unprepared on the second sheet, which leaves him the three from the
// first. Cy has ticked nothing.
pub fn midterm() -> (Classroom, TestClient, TestClient) {
  room = Classroom()
  room.set_pass_mark(62)
  (ann, bo, _) = (room.enroll("ann"), room.enroll("bo"), room.enroll("cy"))
  limits = room.add_sheet("Limits", 3, day: 2)
  tick(ann, limits, [1, 2, 3])
  tick(bo, limits, [1, 2, 3])
  room.lock(limits)
  room.finish(limits)

  series = room.add_sheet("Series", 3, day: 9)
  tick(ann, series, [1])
  tick(bo, series, [2, 3])
  room.lock(series)
  room.record(series, 1, "ann", has_held_up: true)
  room.record(series, 2, "bo", has_held_up: false)

  tick(ann, room.add_sheet("Integrals", 2, day: 16), [2])
  (room, ann, bo)
}

// The pass mark is 60% of 20 problems. Weeks 1 to 3 have four each, and Ann, Bo and Cy each ticked
// three on each. Ann was absent from Week 2, and Bo excused. Returns those three students.
pub fn three_weeks() -> (Classroom, List<TestClient>) {
  room = Classroom()
  settings = CourseDetails { ..analysis, pass_percent: 60, planned_problems: 20 }
  _ = room.tutor.send(Server.courses.update(room.id, Edit.of(analysis, settings)))
  students = ["ann", "bo", "cy"].map(name => room.enroll(name))
  for week in 1..=3 {
    sheet = room.add_sheet("Week {week}", 4, day: week)
    for student in students { tick(student, sheet, [1, 2, 3]) }
    room.lock(sheet)
    room.finish(sheet)
  }

  second = copy room.sheet_ids()[1]
  room.set_attendance(second, "ann", :absent)
  room.set_attendance(second, "bo", :excused)
  expect room.lineup(second) == ["", "", "", ""]
  (room, students)
}
