test "shares that fill the slots exactly aren't too many" {
  gaps: List<Int> = each([1], [2, 2], [6, 2, 3], List.filled(9, 9), List.filled(49, 49))
  expect not is_overloaded(gaps)
  expect is_overloaded(gaps + [Int.max_value()])
}

test "no members need no slots" { expect not is_overloaded([]) }

// Sylvester's sequence leaves just one slot in 10,650,056,950,806, and the last gap decides by
// about one in 10^26, which is finer than the estimate can see.
test "the narrowest of margins decides" {
  gaps: List<Int> = [2, 3, 7, 43, 1807, 3_263_443]
  expect is_overloaded(gaps + [10_650_056_950_805])
  expect not is_overloaded(gaps + [10_650_056_950_806])
  expect not is_overloaded(gaps + [10_650_056_950_807])
}

// 1/(1 * 2) + 1/(2 * 3) + … + 1/((n - 1) * n) + 1/n is exactly 1.
test "a thousand different gaps that total exactly 1" {
  gaps = List.filled_by(999, i => (i + 1) * (i + 2))
  expect not is_overloaded(gaps + [1000])
  expect is_overloaded(gaps + [999])
}

type SmallGap = Int where 1 <= it <= 10

test "it agrees with counting in 2,520ths" (gaps: [SmallGap]) {
  expect is_overloaded(gaps.map(gap => Int(gap))) == (gaps.sum(gap => 2520 / gap) > 2520)
}
