const any_start = Int.max_value()

test "a lower base can fit where the shortest gap doesn't" {
  // On 4 these need 5/4 of the slots, and on 3 they need 1/3 + 4/6.
  expect choose([4, 7, 7, 7, 7], any_start) == 3
}

test "the base that leaves most spare wins" {
  expect choose([7, 13, 13], any_start) == 3
  expect choose([7, 11, 11, 11, 13], any_start) == 5
  expect choose([7, 14], any_start) == 7
}

test "long gaps are searched as quickly, and compared as exactly" {
  top = Int.max_value()
  expect choose([top / 2 + 1, top], any_start) == top / 2
  expect choose([top, top - 1], any_start) == (top - 1) / 2
}

test "no base may fit" { expect choose([2, 3, 6], any_start) is none }

test "the series starts as low as it can" { expect choose([48, 96], any_start) == 3 }

test "the longest gap is searched as quickly for a series that starts low" {
  top = Int.max_value()
  expect [1, 2, 6, 1000, top - 1].map(ready_gap => choose([top], ready_gap))
    == [1, 1, 3, 511, top / 2]
}
