import turns { Turn, plan, plan_ready_for }
import ./helpers { keeps_gaps, owners }

test "a newcomer may come around more often than any member" {
  var cycle = plan([8, 8])
  expect cycle.admit(2) == 2
  expect owners(cycle) == [0, 2, none, 2, 1, 2, none, 2]
}

test "a newcomer's gap can be as short as the series' start, but no shorter" {
  var cycle = plan([6, 12])
  expect cycle.turns.map(turn => turn?.offset) == [0, 3]
  expect cycle.admit(2) fails :no_room
  expect cycle.length == 12 and cycle.spare_count() == 9
  expect cycle.admit(3) == 2
  expect cycle.turn_of(2) == Turn { offset: 1, period: 3 }
  expect cycle.spare_count() == 5
}

test "a newcomer that the spare runs are too sparse for needs a new plan" {
  var cycle = plan([25])
  expect cycle.admit(10) fails :no_room
  expect keeps_gaps(plan([25, 10]), [25, 10])
}

// The series starts at 125, and the spare turn isn't in it.
test "a newcomer doesn't get a spare turn that's outside the series" {
  var cycle = plan([1000])
  turn = Turn { offset: 1, period: 100 }
  for slot, owner in owners(cycle) { expect not turn.has(slot) or owner is none }
  expect cycle.admit(100) fails :no_room
}

test "a plan that's ready for a gap admits it" {
  var cycle = plan_ready_for([1001], 1000)
  expect cycle.length == 1000 and cycle.admit(1000) == 1

  cycle = plan_ready_for([1001], 5)
  expect cycle.admit(5) == 1
  expect cycle.turns.map(turn => turn?.period) == [768, 3]
}

test "a plan of no members is one spare slot, and grows for a newcomer" {
  var cycle = plan_ready_for([], 5)
  expect cycle.length == 1 and cycle.owner(0) is none and cycle.spare_count() == 1
  expect cycle.admit(5) == 0
  expect cycle.turn_of(0) == Turn { offset: 0, period: 4 }
  expect cycle.length == 4 and cycle.spare_count() == 3
}

test "the longest gap leaves a spare run of every period, the most frequent first" {
  var cycle = plan([])
  _ = cycle.admit(Int.max_value())
  expect cycle.spare().map(run => run.period) == List.filled_by(62, i => 2 << i)
  expect cycle.spare_count() == (1 << 62) - 1
}
