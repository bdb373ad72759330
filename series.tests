test "a gap weighs as much as the period that it rounds down to" {
  expect [3, 5, 6, 11, 12].map(gap => lane_weight / weigh(3, gap)) == [1, 1, 2, 2, 4]
}

test "the longest gap has a whole weight on any base" {
  expect weigh(1, Int.max_value()) == 1
  expect weigh(Int.max_value(), Int.max_value()) == lane_weight
}
