// Who presents what on one sheet. A mutation loads this, rearranges it and saves it. It has
// everyone's ticks, so only the tutor can load it.
part lineup_specs

import random
import sha256
import server/backend { User }
import ../share/progress { Turn }
import ./access
import ./changes
import ./entry { Entry }
import ./fairness
import ./invariants
import ./state { State }
import ./tally { Tally }
import ./verdicts

pub type Lineup {
  sheet_id: Text,
  pub readonly problem_ids: List<Int>,
  pub readonly entries: Map<Text, Entry>,  // by student id
  pub readonly enrolled: List<Text>,       // the ids of the students who are still in the course
  turns_elsewhere: Tally,                  // on the course's other sheets
}
  claim @problem_ids.all_distinct(id => id)
  claim every method { @differs_only_in_turns(old self) }

pub fn Lineup.load(db: State, user: User, sheet_id: Str) -> Lineup {
  claim if succeeds and invariants.has_one_presenter_each(db) { result.has_one_presenter_each() }
  claim if succeeds {
    result.sheet_id == sheet_id and result.fits(db) and result.has_turns_of(db)
  }

  // The turns that it counts for a student are theirs on each of the course's sheets.
  claim if succeeds {
    db.sheets.row(sheet_id) is some(its_sheet)
      and if access.sheets(db, user, its_sheet.course_id) returns sheets {
        every id: Text { result.turns_in_course(id) == tally.total(db, sheets, id) }
      }
  }

  in_course = access.sheets(db, user, access.taught_sheet(db, user, sheet_id).course_id)
  Lineup.load_with(db, user, sheet_id, Tally(db, user, in_course))
}

// This reads just the one sheet. Code that goes through many passes each lineup's tally to the
// next, since counting the whole course for each would hold up every other change on the server.
pub fn Lineup.load_with(db: State, user: User, sheet_id: Str, in_course: Tally) -> Lineup {
  claim if succeeds and invariants.has_one_presenter_each(db) { result.has_one_presenter_each() }
  claim if succeeds {
    result.sheet_id == sheet_id and result.fits(db) and result.has_turns_of(db)
  }

  claim if succeeds {
    every id: Text { result.turns_in_course(id) == in_course.of(id) }
  }

  claim if succeeds { result.has_counts_of(db) }

  var lineup = Lineup.load_alone(db, user, sheet_id)
  lineup.turns_elsewhere = in_course
  lineup.turns_elsewhere.add(lineup.entries, sign: -1)
  lineup
}

// This counts no turns on the course's other sheets, so it only suits a change that draws nobody.
pub fn Lineup.load_alone(db: State, user: User, sheet_id: Str) -> Lineup {
  claim if succeeds and invariants.has_one_presenter_each(db) { result.has_one_presenter_each() }
  claim if succeeds {
    result.sheet_id == sheet_id and result.fits(db) and result.has_turns_of(db)
  }

  sheet = access.taught_sheet(db, user, sheet_id)
  Lineup {
    sheet_id,
    problem_ids: sheet.details.problems.map(problem => problem.id),
    entries: access.entries(db, user, sheet_id),
    enrolled: access.student_ids(db, user, sheet.course_id),
    turns_elsewhere: Tally.empty(),
  }
}

// Everyone's turns in the whole course.
pub fn Lineup.tally(self) -> Tally {
  claim every id: Text { result.of(id) == @turns_in_course(id) }

  var in_course = @turns_elsewhere
  in_course.add(@entries)
  in_course
}

// This saves the turns alone, so nothing that's done to a lineup can change a tick.
pub fn Lineup.save(self, edit db: State, user: User) {
  proved require @fits(db)
  proved require every problem: Int, student: Text {
    if @turn(problem, student) is some(turn) and not @problem_ids.has(problem) {
      db.entry((@sheet_id, student)).turns.get(problem) == turn
    }
  }

  proved require every problem: Int, student: Text {
    if verdicts.saved(db, (@sheet_id, student), problem) is some(verdict) {
      @turn(problem, student) == verdict
    }
  }

  claim changes.are_only_to_turns(old db, db, user.id)
  claim changes.are_only_on_sheet(old db, db, @sheet_id)
  claim if succeeds { @has_turns_of(db) }
  claim if succeeds { @has_counts_of(db) }
  claim if succeeds { changes.give_no_turn_off_sheet(old db, db) }
  claim if succeeds and invariants.has_one_presenter_each(old db) and @has_one_presenter_each() {
    invariants.has_one_presenter_each(db)
  }

  if access.taught_sheet(db, user, @sheet_id).stage == :open {
    panic("an open sheet has no presenters")
  }

  for student_id, entry in @entries {
    invariant changes.are_only_to_turns(old db, db, user.id)
    invariant changes.are_only_on_sheet(old db, db, @sheet_id)
    invariant every id: Text {
      if @entries.get(id) is some(done) and not _rest.has(id) {
        db.entry((@sheet_id, id)).turns == done.turns
      } else {
        identical(db.entries.row((@sheet_id, id)), (old db).entries.row((@sheet_id, id)))
      }
    }

    saved = access.entry(db, user, @sheet_id, student_id)
    if saved.turns != entry.turns {
      db.put_entry(@sheet_id, student_id, Entry { ..saved, turns: entry.turns })
      prove identical(
        db.entry((@sheet_id, student_id)).revisions,
        (old db).entry((@sheet_id, student_id)).revisions,
      )
      prove db.entry((@sheet_id, student_id)).ticks == (old db).entry((@sheet_id, student_id)).ticks
      prove db.entry((@sheet_id, student_id)).attendance
        == (old db).entry((@sheet_id, student_id)).attendance
    }
  }
}

// How many turns the student has had in the whole course.
pub fn Lineup.turn_count(self, student_id: Str) -> Size {
  claim result == @turns_in_course(student_id)

  @turns_elsewhere.of(student_id) + (@entries.get(student_id)?.turns.size else 0)
}

// The ids of the students who could be called for a problem.
pub fn Lineup.candidates(self, problem_id: Int) -> List<Text> {
  claim every id: Text { result.has(id) == @could_present(problem_id, id) }

  // A student's ticks may include a problem that has since been taken off the sheet.
  if not @problem_ids.has(problem_id) { return [] }
  @enrolled.filter(id => @entries.get(id) is some(entry) and entry.may_be_called(problem_id))
}

pub fn Lineup.turn(self, problem_id: Int, student_id: Str) -> Turn? {
  @entries.get(student_id)?.turns.get(problem_id)
}

pub fn Lineup.is_presented(self, problem_id: Int) -> Bool {
  claim result == any id: Text { @turn(problem_id, id) is some(:held_up) }

  @entries.any((_, entry) => entry.turns.get(problem_id) is some(:held_up))
}

fn Lineup.is_vacant(self, problem_id: Int) -> Bool {
  claim result == every id: Text { @turn(problem_id, id) is none | some(:unprepared) }

  not @entries.any((_, entry) => entry.turns.get(problem_id) is some(:called | :held_up))
}

// Calls someone for each problem that has no presenter. `seed` draws the lots that break ties.
pub fn Lineup.fill_vacancies(edit self, seed: Str) {
  claim @follows(old self)

  // All that it does is call a candidate for a problem that had no presenter, and only one.
  claim every problem: Int, student: Text {
    if @turn(problem, student) != (old self).turn(problem, student) {
      @turn(problem, student) is some(:called)
        and (old self).could_present(problem, student)
        and every other: Text {
          other == student or @turn(problem, other) is none | some(:unprepared)
        }
    }
  }

  // No problem is left vacant that someone could have presented.
  claim every problem: Int, student: Text {
    if (old self).could_present(problem, student) { not @is_vacant(problem) }
  }

  // Leaving that problem aside, no other candidate has fewer turns than the one who is called.
  claim every problem: Int, student: Text, other: Text {
    if @turn(problem, student) != (old self).turn(problem, student)
        and (old self).could_present(problem, other) {
      @turns_in_course(student) - 1 <= @turns_in_course(other)
    }
  }

  vacant = @problem_ids.filter(id => @is_vacant(id))
  choices = @candidates_by_lot(vacant, seed)
  turn_counts = @turn_counts()
  proposed = fairness.propose(choices, turn_counts)
  @call_each(vacant, proposed)

  // The totals that `propose` balanced are now the lineup's own, so its fairness carries over.
  prove every id in @enrolled {
    @turns_in_course(id) == fairness.turns_in_all(id, proposed, turn_counts)
  }

  prove every i in 0..proposed.size {
    if proposed[i] is some(chosen) {
      every other in choices[i] { @turns_in_course(chosen) - 1 <= @turns_in_course(other) }
    }
  }
}

fn Lineup.candidates_by_lot(self, problem_ids: [Int], seed: Str) -> List<List<Text>> {
  claim result.size == problem_ids.size
  claim every i in 0..result.size {
    every id: Text { result[i].has(id) == @could_present(problem_ids[i], id) }
  }

  var choices = List<List<Text>>(), lots = random.new(sha256.sha256(seed).load_le64(0))
  for problem_id in problem_ids {
    var students = @candidates(problem_id)
    lots.shuffle(edit students)
    choices.push(students)
  }

  choices
}

fn Lineup.turn_counts(self) -> Map<Text, Size> {
  claim every id in @enrolled { (result.get(id) else 0) == @turns_in_course(id) }

  var counts = Map<Text, Size>()
  for id in @enrolled { counts[id] = @turn_count(id) }
  counts
}

fn Lineup.call_each(edit self, vacant: [Int], presenters: [Text?]) {
  proved require vacant.size == presenters.size and vacant.all_distinct(id => id)
  proved require every i in 0..vacant.size {
    if presenters[i] is some(id) { @could_present(vacant[i], id) }
  }

  claim @adds_calls_to(old self, vacant, presenters)

  for i, chosen in presenters {
    invariant @differs_only_in_turns(old self)

    if chosen is some(student_id) { @set_turn(vacant[i], student_id, :called) }
  }
}

// The student takes the place of anyone who was waiting to present that problem.
pub fn Lineup.call(edit self, problem_id: Int, student_id: Str) {
  proved require @could_present(problem_id, student_id) and not @is_presented(problem_id)
  claim @follows(old self)
  claim every problem: Int, student: Text {
    @turn(problem, student)
      == if problem == problem_id and student == student_id {
        some(Turn.called)
      } else if problem == problem_id and (old self).turn(problem, student) is some(:called) {
        none
      } else {
        (old self).turn(problem, student)
      }
  }

  @stand_down((id, _) => id == problem_id)
  @set_turn(problem_id, student_id, :called)
}

// Someone who is found unprepared has no ticks left, so they give up their other problems too.
pub fn Lineup.record(edit self, problem_id: Int, student_id: Str, has_held_up: Bool) {
  proved require @problem_ids.has(problem_id) and @turn(problem_id, student_id) is some(:called)
  claim @follows(old self)
  claim @turn(problem_id, student_id) == if has_held_up { Turn.held_up } else { Turn.unprepared }
  claim every problem: Int, student: Text {
    (problem == problem_id and student == student_id)
      or @verdict(problem, student) == (old self).verdict(problem, student)
  }

  if not has_held_up { @stand_down((_, id) => id == student_id) }
  @set_turn(problem_id, student_id, if has_held_up { :held_up } else { :unprepared })
}

// Calls a student again after their verdict was undone, unless their ticks are still canceled or
// someone else has presented the problem since.
pub fn Lineup.call_back(edit self, problem_id: Int, student_id: Str) {
  claim @follows(old self)
  claim every problem: Int, student: Text {
    @verdict(problem, student) == (old self).verdict(problem, student)
  }

  if @candidates(problem_id).has(student_id) and not @is_presented(problem_id) {
    @call(problem_id, student_id)
  }
}

fn Lineup.set_turn(edit self, problem_id: Int, student_id: Str, turn: Turn) {
  proved require @entries.get(student_id)?.ticks.has(problem_id) == true
  proved require @entries.get(student_id)?.attendance == :present
  proved require if turn == :called { @has_no_turn(student_id, :unprepared) }
  proved require if turn == :unprepared { @has_no_turn(student_id, :called) }
  spec is_new = (old self).turn(problem_id, student_id) is none
  claim every student: Text {
    @turns_in_course(student)
      == (old self).turns_in_course(student) + if student == student_id and is_new { 1 } else { 0 }
  }

  claim every problem: Int, student: Text {
    @turn(problem, student)
      == if problem == problem_id and student == student_id {
        some(turn)
      } else {
        (old self).turn(problem, student)
      }
  }

  edit entry = @entries.get(student_id) else panic("a presenter has ticked something")
  entry = entry.with_turn(problem_id, turn)
}

// Withdraws the waiting calls that `is_withdrawn` picks by their problem's id and their student's.
pub fn Lineup.stand_down(edit self, is_withdrawn: pure fn(Int, Str) -> Bool) {
  claim @follows(old self)
  claim every problem: Int, student: Text {
    @turn(problem, student)
      == if (old self).turn(problem, student) is some(:called) and is_withdrawn(problem, student) {
        none
      } else {
        (old self).turn(problem, student)
      }
  }

  for student_id, edit entry in @entries {
    entry = entry.without_turns((id, turn) => turn == :called and is_withdrawn(id, student_id))
  }
}
