// One student's part in one sheet: what they ticked, whether they came, and their turns at the
// board.
import ../share/progress { Attendance, Square, Turn }
import ../share/sheet_details { Problem }
import ./state { Sheet }

// The fields go by the problems' ids. `ticks` may still have one that was taken off the sheet.
// `revisions` says which text the student was looking at when they ticked or confirmed each.
//
// The `where` says that a presenter is always someone who ticked that problem and is present, and
// that nobody stays called once their ticks are canceled.
pub data Entry {
  ticks: List<Int> = [],
  turns: Map<Int, Turn> = Map(),
  revisions: Map<Int, Size> = Map(),
  attendance: Attendance = :present,
}
  where @turns.all((problem_id, _) => @ticks.has(problem_id))
    and not (includes(@turns, :unprepared) and includes(@turns, :called))
    and (@attendance == :present or @turns.is_empty())

fn includes(turns: Map<Int, Turn>, wanted: Turn) -> Bool { turns.any((_, turn) => turn == wanted) }

pub fn Entry.is_canceled(self) -> Bool {
  claim result == any problem_id: Int { @turns.get(problem_id) is some(:unprepared) }

  includes(@turns, :unprepared)
}

pub fn Entry.is_waiting(self) -> Bool {
  claim result == any problem_id: Int { @turns.get(problem_id) is some(:called) }

  includes(@turns, :called)
}

pub fn Entry.has_verdict(self) -> Bool {
  claim result == any problem_id: Int { @turns.get(problem_id) is some(:held_up | :unprepared) }

  includes(@turns, :held_up) or @is_canceled()
}

pub fn Entry.count_ticked(self, problems: [Problem]) -> Int {
  problems.count(problem => @ticks.has(problem.id))
}

pub fn Entry.revision(self, problem_id: Int) -> Size { @revisions.get(problem_id) else 0 }

// Whether the problem's text has changed since the student ticked or confirmed it.
pub fn Entry.is_changed(self, sheet: Sheet, problem_id: Int) -> Bool {
  @ticks.has(problem_id) and @revision(problem_id) != sheet.revision(problem_id)
}

pub fn Entry.may_be_called(self, problem_id: Int) -> Bool {
  @attendance == :present
    and @ticks.has(problem_id)
    and not @turns.has(problem_id)
    and not @is_canceled()
}

// Each problem's label, and its square.
pub fn Entry.squares(self, problems: [Problem]) -> List<(Text, Square)> {
  problems.map(
    it => (Text(it.label), square_for(@ticks.has(it.id), @turns.get(it.id), @is_canceled()))
  )
}

table square_for(is_ticked: Bool, turn: Turn?, is_canceled: Bool) -> Square {
  false | _                 | _     => :blank
  true  | some(:unprepared) | _     => :unprepared
  true  | _                 | true  => :canceled
  true  | some(:held_up)    | false => :held_up
  true  | some(:called)     | false => :called
  true  | none              | false => :ticked
}

pub fn Entry.with_tick(self, problem_id: Int, is_ticked: Bool, revision: Size) -> Entry {
  claim result.ticks.has(problem_id) == is_ticked
  claim every other: Int {
    other == problem_id or result.ticks.has(other) == @ticks.has(other)
  }

  var ticks = @ticks.filter(id => id != problem_id), revisions = @revisions
  if is_ticked { ticks.push(problem_id) }
  revisions[problem_id] = revision
  Entry { ..self, ticks, revisions }
}

// Someone who isn't there is let off whatever they were waiting for.
pub fn Entry.with_attendance(self, attendance: Attendance) -> Entry {
  proved require attendance == :present or not @has_verdict()
  claim never panics

  Entry { ..self, attendance, turns: if attendance == :present { @turns } else { Map() } }
}

pub fn Entry.with_turn(take self, problem_id: Int, turn: Turn) -> Entry {
  // Each caller has to prove what the `where` would otherwise only find as it runs.
  proved require @ticks.has(problem_id) and @attendance == :present
  proved require if turn == :called { not @is_canceled() }
  proved require if turn == :unprepared { not @is_waiting() }
  claim never panics
  claim result.turns.size
    == (old self).turns.size + if (old self).turns.has(problem_id) { 0 } else { 1 }
  claim identical(result.ticks, (old self).ticks) and result.attendance == (old self).attendance
  claim every id: Int {
    result.turns.get(id) == if id == problem_id { some(turn) } else { (old self).turns.get(id) }
  }

  var turns = @turns
  turns[problem_id] = turn
  Entry { ..self, turns }
}

pub fn Entry.without_turns(take self, is_dropped: pure fn(Int, Turn) -> Bool) -> Entry {
  claim never panics
  claim identical(result.ticks, (old self).ticks) and result.attendance == (old self).attendance
  claim every id: Int {
    result.turns.get(id)
      == if (old self).turns.get(id) is some(turn) and not is_dropped(id, turn) {
        some(turn)
      } else {
        none
      }
  }

  var turns = @turns
  turns.retain((problem_id, turn) => not is_dropped(problem_id, turn))
  Entry { ..self, turns }
}
