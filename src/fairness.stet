// Proposes who should present each problem, favoring those who have presented least.

// `candidates` lists, for each problem, the students who could present it, and a tie goes to
// whoever is listed first. `earlier` has how many turns each has had already.
//
// One pass over the problems wouldn't do, since it might give an easy one to the only student who
// can do a later, hard one. So this goes on handing problems over until none has a fairer
// presenter.
pub fn propose(candidates: [List<Text>], earlier: Map<Text, Size>) -> List<Text?> {
  claim result.size == candidates.size

  // A problem goes to one of its candidates, and only goes to nobody if it has none.
  claim every i in 0..result.size {
    if result[i] is some(chosen) { candidates[i].has(chosen) } else { candidates[i].is_empty() }
  }

  // Leaving that problem aside, none of them has fewer turns than the one who gets it.
  claim every i in 0..result.size {
    if result[i] is some(chosen) {
      every other in candidates[i] {
        turns_in_all(chosen, result, earlier) - 1 <= turns_in_all(other, result, earlier)
      }
    }
  }

  var presenters: List<Text?> = List.filled(candidates.size, none)

  // This ends, because each pass fills a vacancy, or lowers the sum of the squares of the turns in
  // all, or keeps that and lowers the same sum for the turns that are proposed here.
  loop {
    invariant are_candidates(presenters, candidates)

    if find_handover(candidates, presenters, earlier) is some((problem, student)) {
      presenters[problem] = student
    } else {
      chain = find_chain(candidates, presenters, earlier) else return presenters
      for (problem, student) in chain {
        invariant are_candidates(presenters, candidates)

        presenters[problem] = student
      }
    }
  }
}

spec fn are_candidates(presenters: [Text?], candidates: [List<Text>]) -> Bool {
  presenters.size == candidates.size and every i in 0..presenters.size {
    if presenters[i] is some(chosen) { candidates[i].has(chosen) }
  }
}

pub spec fn turns_in_all(student: Text, presenters: [Text?], earlier: Map<Text, Size>) -> Int {
  (earlier.get(student) else 0) + presenters.count(presenter => presenter == student)
}

// The position of a problem that should change hands, and who should get it.
type Handover = (Int, Text)

// Finds one that fills a vacancy, or makes the turns more even by itself.
fn find_handover(
  candidates: [List<Text>],
  presenters: [Text?],
  earlier: Map<Text, Size>,
) -> Handover? {
  for problem, students in candidates {
    best = students.min_by(student => load(student, presenters, earlier)) else continue
    current = presenters[problem] else return (problem, best)
    if load(best, presenters, earlier).0 + 1 < load(current, presenters, earlier).0 {
      return (problem, best)
    }
  }

  none
}

// Someone who is behind may not have ticked a busier student's problem, but can take over from a
// third who did. This finds such a chain of handovers, of any length, or one that settles a tie.
fn find_chain(
  candidates: [List<Text>],
  presenters: [Text?],
  earlier: Map<Text, Size>,
) -> List<Handover>? {
  for problem, presenter in presenters {
    current = presenter else continue
    current_load = load(current, presenters, earlier)
    for student, chain in chains_from(problem, candidates, presenters) {
      (in_all, proposed) = load(student, presenters, earlier)
      if (in_all + 1, proposed + 1) < current_load { return chain }
    }
  }

  none
}

// Each student who could take a turn off this problem's presenter, with a chain that does so. Those
// along the way swap one problem for another.
fn chains_from(
  first: Int,
  candidates: [List<Text>],
  presenters: [Text?],
) -> Map<Text, List<Handover>> {
  claim every _, chain in result { goes_to_candidates(chain, candidates) }

  var chains = Map<Text, List<Handover>>()
  var offered: List<(Int, List<Handover>)> = [(first, [])]
  while offered.pop() is some((problem, so_far)) {
    invariant every (_, chain) in offered { goes_to_candidates(chain, candidates) }

    for student in candidates[problem] {
      if chains.has(student) or presenters[first] == student { continue }
      chain = so_far + [(problem, student)]
      for own, presenter in presenters {
        if presenter == student { offered.push((own, chain)) }
      }

      chains[student] = chain
    }
  }

  chains
}

spec fn goes_to_candidates(chain: [Handover], candidates: [List<Text>]) -> Bool {
  every (problem, student) in chain { candidates.get(problem)?.has(student) == true }
}

// A student's turns in all, and how many of those are proposed here, which breaks ties.
fn load(student: Text, presenters: [Text?], earlier: Map<Text, Size>) -> (Int, Int) {
  proposed = presenters.count(presenter => presenter == student)
  ((earlier.get(student) else 0) + proposed, proposed)
}
