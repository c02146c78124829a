// Calling students to the board. These read everyone's ticks, so they only work for the tutor.
import random
import sha256
import server/backend { User }
import ./access
import ./entry { Entry }
import ./fairness
import ./state { State }

// How many turns each student has had in the course. One that they're still waiting for counts, so
// that locking two sheets in a row doesn't call the same people twice.
pub fn turn_counts(db: State, user: User, course_id: Str) -> Map<Text, Size> {
  var counts = Map<Text, Size>()
  for (sheet_id, _) in access.sheets(db, user, course_id) {
    for student_id, entry in access.entries(db, user, sheet_id) {
      counts.get_or_insert(student_id, 0) += entry.turns.size
    }
  }

  counts
}

// The ids of the students who could be called for a problem.
pub fn candidates(
  db: State,
  course_id: Str,
  entries: Map<Text, Entry>,
  problem_id: Int,
) -> List<Text> {
  var ids = List<Text>()
  for student_id, entry in entries {
    if entry.may_be_called(problem_id) and db.is_student(course_id, student_id) {
      ids.push(student_id)
    }
  }

  ids
}

// Calls someone for each problem that has no presenter. `seed` draws the lots that break ties.
pub fn fill_vacancies(edit db: State, user: User, sheet_id: Str, seed: Str) {
  for (problem_id, student_id) in proposals(db, user, sheet_id, seed) {
    call(edit db, user, sheet_id, problem_id, student_id)
  }
}

// Returns pairs of a problem's id and a student's.
fn proposals(db: State, user: User, sheet_id: Str, seed: Str) -> List<(Int, Text)> {
  sheet = access.taught_sheet(db, user, sheet_id)
  entries = access.entries(db, user, sheet_id)
  vacant = sheet.details.problems.map(problem => problem.id).filter(id => is_vacant(entries, id))

  var choices = vacant.map(id => candidates(db, sheet.course_id, entries, id))
  var lots = random.new(sha256.sha256(seed).load_le64(0))
  for edit students in choices { lots.shuffle(edit students) }

  var pairs = List<(Int, Text)>()
  for i, chosen in fairness.propose(choices, turn_counts(db, user, sheet.course_id)) {
    if chosen is some(student_id) { pairs.push((vacant[i], student_id)) }
  }

  pairs
}

fn is_vacant(entries: Map<Text, Entry>, problem_id: Int) -> Bool {
  not entries.any((_, entry) => entry.turns.get(problem_id) is some(:called | :held_up))
}

// The student takes the place of anyone who was waiting to present that problem.
pub fn call(edit db: State, user: User, sheet_id: Str, problem_id: Int, student_id: Str) {
  stand_down(edit db, user, sheet_id, (id, _) => id == problem_id)
  entry = access.entry(db, user, sheet_id, student_id)
  db.put_entry(sheet_id, student_id, entry.with_turn(problem_id, :called))
}

// Withdraws the waiting calls that `is_withdrawn` picks by their problem's id and their student's.
pub fn stand_down(edit db: State, user: User, sheet_id: Str, is_withdrawn: fn(Int, Str) -> Bool) {
  for (_, student_id) in db.entries.keys_in(:under(sheet_id)) {
    entry = access.entry(db, user, sheet_id, student_id)
    relieved = entry.without_turns((id, turn) => turn == :called and is_withdrawn(id, student_id))
    if relieved != entry { db.put_entry(sheet_id, student_id, relieved) }
  }
}
