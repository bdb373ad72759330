import turns { Run, Turn, plan }
import ./helpers { owners }

test "a longer period keeps the next turn where it was" {
  (slot, offset) = each((6, 9), (-6, 13), (Int.max_value(), 1), (Int.min_value(), 1))
  var cycle = plan([2, 4])
  expect cycle.turns.map(turn => turn?.offset) == [0, 1]
  cycle.change_gap(1, 20, slot)
  expect cycle.turn_of(1) == Turn { offset, period: 16 }
  expect cycle.length == 16 and cycle.spare_count() == 7
}

test "a shorter period may have to wait until after the next turn" {
  var cycle = plan(List.filled(8, 8))
  expect cycle.turns.map(turn => turn?.offset) == [0, 4, 2, 6, 1, 5, 3, 7]
  cycle.leave(2)
  cycle.leave(3)
  expect cycle.change_gap(4, 3, 8) fails :no_room
  expect cycle.change_gap(4, 4, 8) fails :not_yet(2)
  expect cycle.change_gap(4, 4, 9) fails :not_yet(1)
  cycle.change_gap(4, 4, 10)
  expect cycle.turn_of(4) == Turn { offset: 2, period: 4 }
  expect owners(cycle) == [0, none, 4, 6, 1, 5, 4, 7]
}

test "a shorter period may use the member's own slots" {
  var cycle = plan([2, 4, 8])
  expect cycle.turns.map(turn => turn?.offset) == [0, 1, 3]
  for gap in [5, 7] {
    cycle.change_gap(2, gap, 0)
    expect cycle.turn_of(2) == Turn { offset: 3, period: 4 }
    expect cycle.length == 4 and cycle.spare_count() == 0
  }

  expect cycle.change_gap(2, 2, 0) fails :no_room
  expect cycle.change_gap(2, each(0, Int.min_value()), 0) fails :gap_below_one
}

test "a gap below the series' start finds no room, even for the only member" {
  var cycle = plan([6])
  expect cycle.change_gap(0, 2, 0) fails :no_room
}

test "a member that speeds up keeps its own slots if it can, though a spare turn comes sooner" {
  var cycle = plan([8])
  cycle.change_gap(0, 2, 1)
  expect cycle.turn_of(0) == Turn { offset: 0, period: 2 }
}

test "a member that can't keep its slots takes the sparsest spare run that comes in time" {
  (slot, offset) = each((1, 2), (3, 3))
  var cycle = plan([8, 8])
  cycle.change_gap(1, 4, slot)
  expect cycle.turn_of(1) == Turn { offset, period: 4 }
}

test "a turn that comes in time may be in the middle of a long spare run" {
  start = Int.max_value() / 2
  var cycle = plan([2 * start, 2 * start])
  slot = start / 2
  cycle.change_gap(1, start, slot)
  expect cycle.turn_of(1) == Turn { offset: slot, period: start }
  expect cycle.spare_count() == 2 * start - 3
  cycle.leave(1)
  cycle.leave(0)
  expect cycle.spare() == [Run { offset: 0, count: start, period: start }]
}

test "a gap can go from 1 to the longest and back, at any slot" (slot: Int) {
  var cycle = plan([1])
  cycle.change_gap(0, Int.max_value(), slot)
  expect cycle.length == 1 << 62 and cycle.owner(slot) == 0
  cycle.change_gap(0, 1, slot)
  expect cycle.length == 1 and cycle.spare_count() == 0
}
