test "a lane is split only as far as the gap needs" {
  var pool = Pool.new(3)
  expect pool.deal(13) == Turn { offset: 0, period: 12 }
  expect pool.runs() == [
    Run { offset: 1, count: 2, period: 3 },
    Run { offset: 3, count: 1, period: 6 },
    Run { offset: 6, count: 1, period: 12 },
  ]
}

test "leftovers are used first, so sparse members don't crowd out a frequent one" {
  var pool = Pool.new(1)
  for gap in [8, 4, 8, 2] { expect pool.deal(gap) is some(turn) and turn.period == gap }
  expect pool.runs().is_empty()
  expect pool.deal(Int.max_value()) is none
}

test "a gap below the base gets nothing" {
  var pool = Pool.new(3)
  expect pool.deal(each(2, 0, Int.min_value())) is none
}

test "the longest gap leaves a half of every period" {
  var pool = Pool.new(1)
  expect pool.deal(Int.max_value()) == Turn { offset: 0, period: 1 << 62 }
  expect pool.runs().size == 62
}

test "a wanted turn is cut out of the spare turn around it" {
  var pool = Pool.new(3)
  wanted = Turn { offset: 10, period: 12 }
  lane = Turn { offset: 1, period: 3 }
  expect pool.spare_around(wanted) == lane
  pool.deal_from(lane, wanted)
  expect pool.runs() == [
    Run { offset: 0, count: 1, period: 3 },
    Run { offset: 2, count: 1, period: 3 },
    Run { offset: 1, count: 1, period: 6 },
    Run { offset: 4, count: 1, period: 12 },
  ]

  expect pool.spare_around(each(wanted, lane, Turn { offset: 22, period: 24 })) is none
}
