test "a lower base can fit where the shortest gap doesn't" {
  // On 4 these need 5/4 of the slots, and on 3 they need 1/3 + 4/6.
  expect choose([4, 7, 7, 7, 7]) == 3
}

test "the base that leaves most spare wins" {
  expect choose([7, 13, 13]) == 3
  expect choose([7, 11, 11, 11, 13]) == 5
  expect choose([7, 14]) == 7
}

test "long gaps are searched as quickly, and compared as exactly" {
  top = Int.max_value()
  expect choose([top / 2 + 1, top]) == top / 2
  expect choose([top, top - 1]) == (top - 1) / 2
}

test "no base may fit" { expect choose([2, 3, 6]) is none }

test "the series starts as low as it can" { expect choose([48, 96]) == 3 }
