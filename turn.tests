test "a turn repeats in both directions" {
  turn = Turn { offset: 1, period: 3 }
  expect [-5, -2, 1, 4].all(slot => turn.has(slot))
  expect not [-3, -1, 0, 2, 3].any(slot => turn.has(slot))
}

test "the wait counts down to each turn" {
  turn = Turn { offset: 1, period: 3 }
  expect [-2, -1, 0, 1, 2].map(slot => turn.wait_from(slot)) == [0, 2, 1, 0, 2]
}

test "the first and last slots have a wait too" {
  turn = Turn { offset: 5, period: Int.max_value() }
  expect turn.wait_from(Int.max_value()) == 5
  expect turn.wait_from(Int.min_value()) == 6
}

test "the halves of a turn alternate" {
  expect split(Turn { offset: 1, period: 3 })
    == (Turn { offset: 1, period: 6 }, Turn { offset: 4, period: 6 })
}
