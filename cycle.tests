import ./test/helpers { owners }

test "newcomers fill the spare slots around the members" {
  var cycle = empty(1)
  expect owners(cycle) == [none]
  expect cycle.admit(5) == 0
  expect owners(cycle) == [0, none, none, none]
  expect cycle.admit(3) == 1
  expect owners(cycle) == [0, 1, none, 1]
  expect cycle.admit(8) == 2
  expect owners(cycle) == [0, 1, 2, 1, 0, 1, none, 1]
  expect cycle.spare() == [Run { offset: 6, count: 1, period: 8 }]
}

test "a newcomer that's turned away changes nothing" {
  var cycle = empty(3)
  _ = cycle.admit(3)
  expect cycle.admit(each(0, -1, Int.min_value())) fails :gap_below_one
  expect cycle.admit(2) fails :no_room
  expect owners(cycle) == [0, none, none]
}

test "a cycle of the greatest length isn't written out" {
  var cycle = empty(Int.max_value())
  _ = cycle.admit(Int.max_value())
  expect cycle.length == Int.max_value() and cycle.spare_count() == Int.max_value() - 1
  expect cycle.owner(Int.max_value()) == 0 and cycle.owner(Int.min_value()) is none
}

type SmallBase = Int where 1 <= it <= 7

test "the spare slots are those that a walk round the cycle finds empty" (
  base: SmallBase,
  gaps: [u8],
) {
  var cycle = empty(base)
  for gap in gaps {
    _ = cycle.admit(gap) catch _ { continue }
  }

  runs = cycle.spare()
  for slot, owner in owners(cycle) { expect runs.any(run => run.has(slot)) == (owner is none) }
  expect cycle.spare_count() == owners(cycle).count(owner => owner is none)
}

test "a change of gap is recorded even if the period stays, and can only bring the deadline forward" {
  (gap, max_wait) = each((7, 5), (6, 5), (5, 4), (2, 1), (20, 5))
  var cycle = empty(1)
  _ = cycle.admit(6)
  cycle.change_gap(0, gap, 1)
  expect cycle.deadlines == [Deadline { gap, since: 1, max_wait }]
}
