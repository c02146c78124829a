// One student's part in one sheet.

// `ticks` has the ids of problems. It may still have one that the tutor took off the sheet.
pub data Entry { ticks: List<Int> = [] }

pub fn Entry.with_tick(self, problem_id: Int, is_ticked: Bool) -> Entry {
  claim result.ticks.has(problem_id) == is_ticked
  claim every other: Int {
    other == problem_id or result.ticks.has(other) == @ticks.has(other)
  }

  var ticks = @ticks.filter(id => id != problem_id)
  if is_ticked { ticks.push(problem_id) }
  Entry { ticks }
}
