// Proposes who should present each problem, favoring those who have presented least.

// `candidates` lists, for each problem, the students who could present it, and a tie goes to
// whoever is listed first. `earlier` has how many turns each has had already.
//
// One pass over the problems wouldn't do, since it might give an easy one to the only student who
// can do a later, hard one. So this goes on handing problems over until none has a fairer
// presenter.
pub fn propose(candidates: [List<Text>], earlier: Map<Text, Size>) -> List<Text?> {
  claim result.size == candidates.size

  // A problem goes to one of its candidates, and only goes to nobody if it has none.
  claim every i in 0..result.size {
    if result[i] is some(chosen) { candidates[i].has(chosen) } else { candidates[i].is_empty() }
  }

  // Leaving that problem aside, none of them has fewer turns than the one who gets it.
  claim every i in 0..result.size {
    if result[i] is some(chosen) {
      every other in candidates[i] {
        turns_in_all(chosen, result, earlier) - 1 <= turns_in_all(other, result, earlier)
      }
    }
  }

  var presenters: List<Text?> = List.filled(candidates.size, none)

  // This ends, because each pass fills a vacancy or lowers the sum of the squares of the turns.
  loop {
    (problem, student) = find_handover(candidates, presenters, earlier) else return presenters
    presenters[problem] = student
  }
}

pub spec fn turns_in_all(student: Text, presenters: [Text?], earlier: Map<Text, Size>) -> Int {
  (earlier.get(student) else 0) + presenters.count(presenter => presenter == student)
}

// Returns the position of a problem that should change hands, and who should get it.
fn find_handover(
  candidates: [List<Text>],
  presenters: [Text?],
  earlier: Map<Text, Size>,
) -> (Int, Text)? {
  for problem, students in candidates {
    best = students.min_by(student => load(student, presenters, earlier)) else continue
    current = presenters[problem] else return (problem, best)
    if load(best, presenters, earlier).0 + 1 < load(current, presenters, earlier).0 {
      return (problem, best)
    }
  }

  none
}

// A student's turns in all, and how many of those are proposed here, which breaks ties.
fn load(student: Text, presenters: [Text?], earlier: Map<Text, Size>) -> (Int, Int) {
  proposed = presenters.count(presenter => presenter == student)
  ((earlier.get(student) else 0) + proposed, proposed)
}
