import turns { Turn, plan, plan_ready_for }

test "a stale slot doesn't let a later move overrun the gap" {
  var cycle = plan_ready_for([15], 1)
  expect cycle.turn_of(0) == Turn { offset: 0, period: 8 }
  expect cycle.move(0, 7, 8) == 7
  expect cycle.change_gap(0, 15, 7) fails :slot_went_back
  expect cycle.move(0, 6, 15) fails :not_yet(1)
  expect cycle.move(0, 6, 16) == 6
}

test "a slot that went back is refused for any member, after a bad member, gap or offset" {
  var cycle = plan([4, 8])
  expect cycle.turns.map(turn => turn?.offset) == [0, 2]
  expect cycle.move(0, 1, 5) == 0
  expect cycle.move(1, each(7, 1, 2), 4) fails :slot_went_back
  expect cycle.change_gap(1, each(16, 1), 4) fails :slot_went_back
  expect cycle.move(2, 0, 4) fails :no_such_member
  expect cycle.change_gap(2, 8, 4) fails :no_such_member
  expect cycle.move(1, 8, 4) fails :out_of_range
  expect cycle.change_gap(1, 0, 4) fails :gap_below_one
  expect cycle.move(1, 7, 5) == 2

  cycle.leave(0)
  _ = cycle.admit(8)
  expect cycle.move(1, 7, 4) fails :slot_went_back
}

test "a change to the same gap is remembered, but not a refusal or a move to the same offset" {
  var cycle = plan([4, 8])
  expect cycle.move(1, 4, 100) fails :taken
  expect cycle.move(1, 2, 100) == 6
  expect cycle.move(1, 7, 3) == 4
  cycle.change_gap(0, 4, 20)
  expect cycle.move(0, 1, 19) fails :slot_went_back
  expect cycle.move(0, 1, 21) == 0
}

test "a change that finds no room isn't remembered, and nor is a move that has to wait" {
  var cycle = plan([4, 8])
  expect cycle.change_gap(1, 1, 100) fails :no_room
  expect cycle.move(0, 3, 100) fails :not_yet(1)
  expect cycle.move(1, 7, 3) == 4
}

test "a slot that's too high holds up changes and moves, but not joining or leaving" {
  var cycle = plan([4, 8])
  cycle.change_gap(0, 4, 1_000_000)
  expect cycle.change_gap(1, 16, 10) fails :slot_went_back
  expect cycle.move(1, 7, 999_999) fails :slot_went_back
  expect cycle.admit(8) == 2
  cycle.leave(2)
  cycle.change_gap(1, 16, 1_000_000)
  expect cycle.turn_of(1) == Turn { offset: 2, period: 16 }
}

test "a copy of a cycle remembers its own slot" {
  var original = plan([4, 8])
  var copied = copy original
  expect copied.move(1, 7, 11) == 4
  expect copied.move(1, 3, 3) fails :slot_went_back
  expect original.turn_of(1)?.offset == 2
  expect original.move(1, 7, 3) == 4
}

test "the first slot can be any, and a wrong one that hasn't gone back isn't noticed" {
  var cycle = plan([8])
  cycle.change_gap(0, 8, Int.min_value())
  expect cycle.move(0, 1, 1) == 0
  expect cycle.move(0, 0, 9) fails :not_yet(1)
  expect cycle.move(0, 0, 1) == 7
}

test "slots can't go back even if nobody moves" (first: Int, second: Int) {
  var cycle = plan([4, 8])
  cycle.change_gap(0, 8, first)
  if second < first {
    expect cycle.change_gap(1, 16, second) fails :slot_went_back
  } else {
    expect cycle.change_gap(1, 16, second) succeeds
  }
}
