test "a member can wait until its gap after the slot where it was last served" {
  turn = Turn { offset: 1, period: 4 }
  deadline = Deadline.new(turn, 6)
  expect [-1, 0, 1, 2, 3].map(slot => deadline.max_wait_from(turn, slot)) == [4, 3, 2, 5, 4]
}

test "a deadline from an earlier turn stands until the member is served" {
  turn = Turn { offset: 0, period: 4 }
  deadline = Deadline { gap: 6, since: 10, max_wait: 3 }
  expect [10, 11, 12, 13].map(slot => deadline.max_wait_from(turn, slot)) == [3, 2, 1, 5]
}

test "the longest gap has a deadline at the first and last slots" {
  top = Int.max_value()
  turn = Turn { offset: top - 1, period: top }
  deadline = Deadline.new(turn, top)
  expect deadline.max_wait_from(turn, Int.min_value()) == 0
  expect deadline.max_wait_from(turn, top) == top - 1
}
