// Who presents what on one sheet. A mutation loads this, rearranges it and saves it. It has
// everyone's ticks, so only the tutor can load it.
import random
import sha256
import server/backend { User }
import ../share/progress { Turn }
import ./access
import ./entry { Entry }
import ./fairness
import ./rules
import ./state { State }

pub type Lineup {
  sheet_id: Text,
  pub readonly problem_ids: List<Int>,
  pub readonly entries: Map<Text, Entry>,  // by student id
  pub readonly enrolled: List<Text>,       // the ids of the students who are still in the course
  turns_elsewhere: Map<Text, Size>,        // on the course's other sheets, by student id
}

pub fn Lineup.load(db: State, user: User, sheet_id: Str) -> Lineup {
  sheet = access.taught_sheet(db, user, sheet_id)
  Lineup {
    sheet_id,
    problem_ids: sheet.details.problems.map(problem => problem.id),
    entries: access.entries(db, user, sheet_id),
    enrolled: access.student_ids(db, user, sheet.course_id),
    turns_elsewhere: count_other_turns(db, user, sheet.course_id, sheet_id),
  }
}

// A turn that a student is still waiting for counts, so that locking two sheets in a row doesn't
// call the same people twice.
fn count_other_turns(db: State, user: User, course_id: Str, sheet_id: Str) -> Map<Text, Size> {
  var counts = Map<Text, Size>()
  for (other_id, _) in access.sheets(db, user, course_id) {
    if other_id == sheet_id { continue }
    for student_id, entry in access.entries(db, user, other_id) {
      counts.get_or_insert(student_id, 0) += entry.turns.size
    }
  }

  counts
}

// This saves the turns alone, so nothing that's done to a lineup can change a tick.
pub fn Lineup.save(self, edit db: State, user: User) {
  claim rules.differ_only_in_turns(old db, db, user.id)

  if access.taught_sheet(db, user, @sheet_id).stage == :open {
    panic("an open sheet has no presenters")
  }

  for student_id, entry in @entries {
    invariant rules.differ_only_in_turns(old db, db, user.id)

    saved = access.entry(db, user, @sheet_id, student_id)
    if saved.turns != entry.turns {
      db.put_entry(@sheet_id, student_id, Entry { ..saved, turns: entry.turns })
    }
  }
}

// How many turns the student has had in the whole course.
pub fn Lineup.turn_count(self, student_id: Str) -> Size {
  (@turns_elsewhere.get(student_id) else 0) + (@entries.get(student_id)?.turns.size else 0)
}

// The ids of the students who could be called for a problem.
pub fn Lineup.candidates(self, problem_id: Int) -> List<Text> {
  // A student's ticks may include a problem that has since been taken off the sheet.
  if not @problem_ids.has(problem_id) { return [] }
  @enrolled.filter(id => @entries.get(id) is some(entry) and entry.may_be_called(problem_id))
}

pub fn Lineup.turn(self, problem_id: Int, student_id: Str) -> Turn? {
  @entries.get(student_id)?.turns.get(problem_id)
}

pub fn Lineup.is_presented(self, problem_id: Int) -> Bool {
  @entries.any((_, entry) => entry.turns.get(problem_id) is some(:held_up))
}

fn Lineup.is_vacant(self, problem_id: Int) -> Bool {
  not @entries.any((_, entry) => entry.turns.get(problem_id) is some(:called | :held_up))
}

// Calls someone for each problem that has no presenter. `seed` draws the lots that break ties.
pub fn Lineup.fill_vacancies(edit self, seed: Str) {
  vacant = @problem_ids.filter(id => @is_vacant(id))
  var choices = vacant.map(id => @candidates(id))
  var lots = random.new(sha256.sha256(seed).load_le64(0))
  for edit students in choices { lots.shuffle(edit students) }

  proposed = fairness.propose(choices, Map.of(@enrolled, id => (id, @turn_count(id))))
  for i, chosen in proposed {
    if chosen is some(student_id) { @call(vacant[i], student_id) }
  }
}

// The student takes the place of anyone who was waiting to present that problem.
pub fn Lineup.call(edit self, problem_id: Int, student_id: Str) {
  @stand_down((id, _) => id == problem_id)
  @set_turn(problem_id, student_id, :called)
}

// Someone who is found unprepared has no ticks left, so they give up their other problems too.
pub fn Lineup.record(edit self, problem_id: Int, student_id: Str, has_held_up: Bool) {
  if not has_held_up { @stand_down((_, id) => id == student_id) }
  @set_turn(problem_id, student_id, if has_held_up { :held_up } else { :unprepared })
}

// Takes a verdict back. The student is called again, unless their ticks are still canceled or
// someone else has presented the problem since.
pub fn Lineup.undo(edit self, problem_id: Int, student_id: Str) {
  edit entry = @entries.get(student_id) else panic("a presenter has ticked something")
  entry = entry.without_turns((id, _) => id == problem_id)
  if @candidates(problem_id).has(student_id) and not @is_presented(problem_id) {
    @call(problem_id, student_id)
  }
}

fn Lineup.set_turn(edit self, problem_id: Int, student_id: Str, turn: Turn) {
  edit entry = @entries.get(student_id) else panic("a presenter has ticked something")
  entry = entry.with_turn(problem_id, turn)
}

// Withdraws the waiting calls that `is_withdrawn` picks by their problem's id and their student's.
pub fn Lineup.stand_down(edit self, is_withdrawn: fn(Int, Str) -> Bool) {
  for student_id, edit entry in @entries {
    entry = entry.without_turns((id, turn) => turn == :called and is_withdrawn(id, student_id))
  }
}
