// Breaking an entry's `where` panics, which ends the request and saves nothing.
import sim
import tasks

test "no entry can have a turn for a problem that wasn't ticked" {
  sim.allow_panics(2)
  turn = each(Turn.called, Turn.held_up, Turn.unprepared)
  entry = Entry { ticks: [1] }.with_turn(1, turn)
  expect tasks.isolated(() => entry.with_turn(2, turn)) fails _
  expect tasks.isolated(() => entry.with_tick(1, false, 0)) fails _
}

test "no entry can be both canceled and called" {
  sim.allow_panics(1)
  entry = Entry { ticks: [1, 2] }.with_turn(1, :unprepared)
  expect tasks.isolated(() => entry.with_turn(2, :called)) fails _
}

test "no entry can have a turn while its student is absent or excused" {
  sim.allow_panics(1)
  entry = Entry { ticks: [1], attendance: each(:absent, :excused) }
  turn = each(Turn.called, Turn.held_up, Turn.unprepared)
  expect tasks.isolated(() => entry.with_turn(1, turn)) fails _
}
