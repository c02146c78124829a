// The words that the claims in lineup.stet use. None of this runs.
part of lineup

spec fn Lineup.differs_only_in_turns(self, earlier: Lineup) -> Bool {
  identical(@sheet_id, earlier.sheet_id)
    and identical(@problem_ids, earlier.problem_ids)
    and identical(@enrolled, earlier.enrolled)
    and identical(@turns_elsewhere, earlier.turns_elsewhere)
    and every id: Text {
      identical(@entries.get(id)?.ticks, earlier.entries.get(id)?.ticks)
        and @entries.get(id)?.attendance == earlier.entries.get(id)?.attendance
    }
}

pub spec fn Lineup.could_present(self, problem_id: Int, student_id: Text) -> Bool {
  @problem_ids.has(problem_id)
    and @enrolled.has(student_id)
    and @entries.get(student_id)?.attendance == :present
    and @entries.get(student_id)?.ticks.has(problem_id) == true
    and @turn(problem_id, student_id) is none
    and @has_no_turn(student_id, :unprepared)
}

pub spec fn Lineup.has_no_turn(self, student_id: Str, turn: Turn) -> Bool {
  every problem: Int { @turn(problem, student_id) != turn }
}

pub spec fn Lineup.has_one_presenter_each(self) -> Bool {
  every problem: Int, one: Text, other: Text {
    if @turn(problem, one) is some(:called | :held_up)
        and @turn(problem, other) is some(:called | :held_up) {
      one == other
    }
  }
}

// Each new turn is for a problem on the sheet, each new call is of a student who is still in the
// course, and no problem has gained a second presenter.
pub spec fn Lineup.follows(self, earlier: Lineup) -> Bool {
  (if earlier.has_one_presenter_each() { @has_one_presenter_each() })
    and every problem: Int, student: Text {
      if @turn(problem, student) is some(turn) and earlier.turn(problem, student) != turn {
        @problem_ids.has(problem) and (turn != :called or @enrolled.has(student))
      }
    }
}

// It has the saved sheet's problems, students, ticks and attendance.
pub spec fn Lineup.fits(self, db: State) -> Bool {
  db.sheets.row(@sheet_id) is some(sheet)
    and (every id: Int { @problem_ids.has(id) == sheet.details.has_problem(id) })
    and (every id: Text { @enrolled.has(id) == db.is_student(sheet.course_id, id) })
    and every id: Text {
      if @entries.get(id) is some(entry) {
        identical(entry.ticks, db.entry((@sheet_id, id)).ticks)
          and entry.attendance == db.entry((@sheet_id, id)).attendance
      } else {
        db.entries.row((@sheet_id, id)) is none
      }
    }
}

pub spec fn Lineup.has_turns_of(self, db: State) -> Bool {
  every problem: Int, student: Text {
    @turn(problem, student) == db.entry((@sheet_id, student)).turns.get(problem)
  }
}

spec fn Lineup.has_counts_of(self, db: State) -> Bool {
  every id: Text {
    @turns_in_course(id) == @turns_elsewhere.of(id) + tally.saved_turns(db, @sheet_id, id)
  }
}

spec fn Lineup.turns_in_course(self, student_id: Str) -> Int {
  here = if @entries.get(student_id) is some(entry) { entry.turns.size } else { 0 }
  here + @turns_elsewhere.of(student_id)
}

pub spec fn Lineup.verdict(self, problem_id: Int, student_id: Str) -> Turn? {
  verdicts.verdict_of(@turn(problem_id, student_id))
}

spec fn Lineup.adds_calls_to(self, earlier: Lineup, vacant: [Int], presenters: [Text?]) -> Bool {
  presenters.size <= vacant.size
    and (every i in 0..presenters.size {
      if presenters[i] is some(student) { @turn(vacant[i], student) is some(:called) }
    })
    and (every problem: Int, student: Text {
      @turn(problem, student) == earlier.turn(problem, student)
        or any i in 0..presenters.size { vacant[i] == problem and presenters[i] == student }
    })
    and every student: Text {
      @turns_in_course(student)
        == earlier.turns_in_course(student) + presenters.count(presenter => presenter == student)
    }
}
