import turns { Turn, plan, plan_ready_for }
import ./helpers { keeps_gaps, owners }

test "gaps are rounded down to a doubling series" {
  expect owners(plan([2, 5, 9])) == [0, 1, 0, 2, 0, 1, 0, none]
}

test "members keep the numbers that the caller gave them" {
  expect plan([9, 2, 5]).turns.map(turn => turn?.period) == [8, 2, 4]
}

test "no members leave every slot spare" { expect owners(plan([])) == [none] }

test "a gap of 1 takes every slot" {
  expect owners(plan([1])) == [0]
  expect plan([1, Int.max_value()]) fails :overloaded
}

test "finding no schedule isn't reported as too much demand" {
  expect plan([2, 3, 6]) fails :not_found
  expect plan([2, 3, 5]) fails :overloaded
}

test "a gap below 1 is reported before anything else" {
  expect plan([1, 1, each(0, -3, Int.min_value()), 0]) fails :gap_below_one(2)
}

test "the first gap below 1 is named, and not the lowest or the last" {
  expect plan([0, 7, -9, 0]) fails :gap_below_one(0)
  expect plan([7, 1, -1]) fails :gap_below_one(2)
  expect plan(List.filled(1000, 5000) + [-1, 7, -9, 0]) fails :gap_below_one(1000)
}

type SmallGap = Int where 1 <= it <= 60

test "nobody waits longer than their gap" (small: [SmallGap]) {
  gaps = small.map(gap => Int(gap))
  cycle = plan(gaps) catch _ { return }
  expect keeps_gaps(cycle, gaps)
}

test "the longest gap leaves a spare run of every period, the most frequent first" {
  var cycle = plan([])
  _ = cycle.admit(Int.max_value())
  expect cycle.spare().map(run => run.period) == List.filled_by(62, i => 2 << i)
  expect cycle.spare_count() == (1 << 62) - 1
}

test "a newcomer may come around more often than any member" {
  var cycle = plan([8, 8])
  expect cycle.admit(2) == 2
  expect owners(cycle) == [0, 2, none, 2, 1, 2, none, 2]
}

test "a newcomer that the spare runs are too sparse for needs a new plan" {
  var cycle = plan([25])
  expect cycle.admit(10) fails :no_room
  expect keeps_gaps(plan([25, 10]), [25, 10])
}

// The series starts at 125, and the spare turn isn't in it.
test "a newcomer doesn't get a spare turn that's outside the series" {
  var cycle = plan([1000])
  turn = Turn { offset: 1, period: 100 }
  for slot, owner in owners(cycle) { expect not turn.has(slot) or owner is none }
  expect cycle.admit(100) fails :no_room
}

// Periods of 3 and 6 would leave half the slots spare too.
test "of two series that leave as much spare, the longer shortest period wins" {
  expect plan([4, 7]).turns.map(turn => turn?.period) == [4, 4]
}

test "a plan that's ready for a gap admits it" {
  var cycle = plan_ready_for([1001], 1000)
  expect cycle.length == 1000 and cycle.admit(1000) == 1

  cycle = plan_ready_for([1001], 5)
  expect cycle.admit(5) == 1
  expect cycle.turns.map(turn => turn?.period) == [768, 3]
}

test "being ready for a gap above the best series' start changes nothing" {
  cycle = plan_ready_for([1001], each(1001, 2000))
  expect cycle.turns == plan([1001]).turns and cycle.spare() == plan([1001]).spare()
}

test "no schedule is found if no series that starts low enough fits" {
  expect plan_ready_for([3, 3, 3], 3).turns.map(turn => turn?.period) == [3, 3, 3]
  expect plan_ready_for([3, 3, 3], 2) fails :not_found
  expect plan_ready_for([1, 2], 1) fails :overloaded
}

test "a named gap below 1 is refused before anything else" {
  gaps: List<Int> = each([1, 2], [0], [2, 3, 6], [])
  expect plan_ready_for(gaps, each(0, Int.min_value())) fails :ready_gap_below_one
}
