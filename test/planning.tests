import turns { plan, plan_ready_for }
import ./helpers { keeps_gaps, owners }

test "gaps are rounded down to a doubling series" {
  expect owners(plan([2, 5, 9])) == [0, 1, 0, 2, 0, 1, 0, none]
}

test "members keep the numbers that the caller gave them" {
  expect plan([9, 2, 5]).turns.map(turn => turn?.period) == [8, 2, 4]
}

test "no members leave every slot spare" { expect owners(plan([])) == [none] }

test "a gap of 1 takes every slot" {
  expect owners(plan([1])) == [0]
  expect plan([1, Int.max_value()]) fails :overloaded
}

test "finding no schedule isn't reported as too much demand" {
  expect plan([2, 3, 6]) fails :not_found
  expect plan([2, 3, 5]) fails :overloaded
}

// The slots could go to members 0, 1, 0, 2, 0, 3.
test "a schedule that's outside every doubling series isn't found" {
  expect plan([2, 6, 6, 6]) fails :not_found
  expect plan([2, 6, 6, 6, 1000]) fails :overloaded
}

test "a gap below 1 is reported before anything else" {
  expect plan([1, 1, each(0, -3, Int.min_value()), 0]) fails :gap_below_one(2)
}

test "the first gap below 1 is named, and not the lowest or the last" {
  expect plan([0, 7, -9, 0]) fails :gap_below_one(0)
  expect plan([7, 1, -1]) fails :gap_below_one(2)
  expect plan(List.filled(1000, 5000) + [-1, 7, -9, 0]) fails :gap_below_one(1000)
}

type SmallGap = Int where 1 <= it <= 60

test "nobody waits longer than their gap" (small: [SmallGap]) {
  gaps = small.map(gap => Int(gap))
  cycle = plan(gaps) catch _ { return }
  expect keeps_gaps(cycle, gaps)
}

// Periods of 3 and 6 would leave half the slots spare too.
test "of two series that leave as much spare, the longer shortest period wins" {
  expect plan([4, 7]).turns.map(turn => turn?.period) == [4, 4]
}

test "being ready for a gap above the best series' start changes nothing" {
  cycle = plan_ready_for([1001], each(1001, 2000))
  expect cycle.turns == plan([1001]).turns and cycle.spare() == plan([1001]).spare()
}

test "a plan that's ready for a gap gives the same periods in any order" {
  gaps: List<Int> = each([4, 7, 15], [4, 15, 7], [7, 4, 15], [7, 15, 4], [15, 4, 7], [15, 7, 4])
  cycle = plan_ready_for(gaps, 2)
  for member, gap in gaps {
    expect cycle.turn_of(member)?.period == if gap == 15 { 8 } else { 4 }
  }

  expect cycle.length == 8 and cycle.spare_count() == 3
}

test "no schedule is found if no series that starts low enough fits" {
  expect plan_ready_for([3, 3, 3], 3).turns.map(turn => turn?.period) == [3, 3, 3]
  expect plan_ready_for([3, 3, 3], 2) fails :not_found
  expect plan_ready_for([1, 2], 1) fails :overloaded
}

test "a named gap below 1 is refused before anything else" {
  gaps: List<Int> = each([1, 2], [0], [2, 3, 6], [])
  expect plan_ready_for(gaps, each(0, Int.min_value())) fails :ready_gap_below_one
}
