import random

fn after(ann: Size = 0, bo: Size = 0, cy: Size = 0) -> Map<Text, Size> {
  var turns = Map<Text, Size>()
  turns["ann"] = ann
  turns["bo"] = bo
  turns["cy"] = cy
  turns
}

test "a problem goes to whoever has presented least, of those who ticked it" {
  expect propose([["ann", "bo"]], after(ann: 2, bo: 1, cy: 0)) == ["bo"]
}

test "a problem that nobody ticked has no presenter" {
  expect propose([[], ["ann"]], after()) == [none, "ann"]
  expect propose([], after()).is_empty()
}

test "the only one who ticked a later problem is spared an earlier one" {
  expect propose([["ann", "bo"], ["ann"]], after()) == ["bo", "ann"]
}

test "someone only gets a second problem if they're still behind" {
  both: List<Text> = ["ann", "bo"]
  expect propose([both, both], after(bo: 1)) == ["ann", "bo"]
  expect propose([both, both], after(bo: 2)) == ["ann", "ann"]
}

test "nobody gets a second turn while a reshuffle would give someone else their first" {
  expect propose([["bo", "cy"], ["ann", "bo"], ["ann"]], after()) == ["cy", "bo", "ann"]
  expect propose([["ann", "bo"], ["ann", "cy"]], after(cy: 1)) == ["bo", "ann"]
}

test "a tie goes to whoever is getting fewer, even if the other's problem comes later" {
  expect propose([["ann", "bo"], ["ann"]], after(bo: 1)) == ["bo", "ann"]
}

test "students who tick everything are never more than a turn apart" (sheet_sizes: List<u8>) {
  everyone: List<Text> = ["ann", "bo", "cy"]
  var turns = after()
  for size in sheet_sizes {
    for presenter in propose(List.filled(Int(size) % 8, everyone), turns) {
      turns.get_or_insert(presenter else panic("everyone ticked it"), 0) += 1
    }

    expect turns.all((_, one) => turns.all((_, other) => one <= other + 1))
  }
}

test "it finishes, whoever ticked what" (ticks: List<(Bool, Bool, Bool)>, ann: u8, bo: u8) {
  candidates = ticks.map(((by_ann, by_bo, by_cy)) => {
    var students = List<Text>()
    if by_ann { students.push("ann") }
    if by_bo { students.push("bo") }
    if by_cy { students.push("cy") }
    students
  })

  expect propose(candidates, after(ann: ann % 4, bo: bo % 4)).size == ticks.size
}

// ## Against every other way to give out the problems

fn every_lineup(candidates: [List<Text>]) -> List<List<Text?>> {
  var lineups: List<List<Text?>> = [[]]
  for students in candidates {
    choices: List<Text?> = if students.is_empty() {
      [none]
    } else {
      students.map(it => some(copy it))
    }

    lineups = lineups.flat_map(lineup => choices.map(choice => lineup + [copy choice]))
  }

  lineups
}

// Everyone's turns in the term, and then in this draw, each from the most down. Less is fairer.
fn burdens(presenters: [Text?], earlier: Map<Text, Size>) -> (List<Int>, List<Int>) {
  var in_term = List<Int>(), in_draw = List<Int>()
  for student, turns in earlier {
    drawn = presenters.count(presenter => presenter == student)
    in_term.push(turns + drawn)
    in_draw.push(drawn)
  }

  (in_term.sorted().reversed(), in_draw.sorted().reversed())
}

test "no other lineup would share out the turns more evenly" (seed: u64) {
  var dice = random.new(seed), earlier = Map<Text, Size>()
  for _ in 0..10 {
    for student in ["ann", "bo", "cy", "di", "ed"] { earlier[student] = dice.below(3) }
    candidates = List.filled_by(dice.below(7), _ => {
      var students = earlier.keys().filter(_ => dice.below(5) < 2)
      dice.shuffle(edit students)
      students
    })

    fairest = every_lineup(candidates).map(lineup => burdens(lineup, earlier)).min()
    expect burdens(propose(candidates, earlier), earlier) == fairest
  }
}
