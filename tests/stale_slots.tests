import turns { Turn, plan_ready_for }

test "a stale slot doesn't let a later move overrun the gap" {
  var cycle = plan_ready_for([15], 1)
  expect cycle.turn_of(0) == Turn { offset: 0, period: 8 }
  expect cycle.move(0, 7, 8) == 7
  cycle.change_gap(0, 15, 7) catch _ {}
  expect cycle.move(0, 6, 15) fails :not_yet(1)
  expect cycle.move(0, 6, 16) == 6
}
