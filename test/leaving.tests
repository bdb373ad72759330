import turns { Run, Turn, plan }
import ./helpers { owners }

test "freed slots join up, but scattered ones make no frequent turn" {
  var cycle = plan([4, 4, 4, 4])
  expect cycle.turns.map(turn => turn?.offset) == [0, 2, 1, 3]
  cycle.leave(1)
  cycle.leave(2)
  expect cycle.length == 4 and cycle.spare_count() == 2
  expect cycle.admit(2) fails :no_room

  cycle.leave(3)
  expect cycle.admit(2) == 4
  expect owners(cycle) == [0, 4, none, 4]
  expect cycle.turn_of(0) == Turn { offset: 0, period: 4 }

  absent = each(1, 5, -1, Int.min_value(), Int.max_value())
  expect cycle.turn_of(absent) is none
  expect cycle.leave(absent) fails :no_such_member
  expect cycle.change_gap(absent, each(0, 4), 0) fails :no_such_member
}

test "the cycle gets shorter as members leave, and keeps its series" {
  var cycle = plan([3, 6, 12])
  cycle.leave(2)
  expect cycle.length == 6 and cycle.spare_count() == 3
  cycle.leave(0)
  cycle.leave(1)
  expect cycle.length == 3 and cycle.spare_count() == 3
  expect cycle.admit(2) fails :no_room
  for member in 3..=5 { expect cycle.admit(3) == member }
}

test "there may be many spare runs with one period" {
  var cycle = plan(List.filled(256, 256))
  for member in 0..256 by 2 { cycle.leave(member) }
  expect cycle.spare().map(run => run.period) == List.filled(128, 256)
  cycle.leave(255)
  expect cycle.spare().map(run => run.period) == [128] + List.filled(127, 256)
}

test "a cycle that everyone has left is one spare run, however long it was" {
  (gap, start) = each((Int.max_value(), Int.max_value()), (1 << 62, 1), (1000, 125))
  var cycle = plan(List.filled(30, gap))
  for step in 0..30 { cycle.leave(step * 7 % 30) }
  expect cycle.length == start
  expect cycle.spare() == [Run { offset: 0, count: start, period: start }]
}
