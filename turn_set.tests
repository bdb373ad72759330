test "a turn taken from the middle of a run splits it, and putting it back joins it" {
  top = Int.max_value()
  all = Run { offset: 0, count: top, period: top }
  var set = TurnSet.of(all)
  set.remove(Turn { offset: 5, period: top })
  expect set.runs() == [Run { ..all, count: 5 }, Run { ..all, offset: 6, count: top - 6 }]
  set.add_and_join(Turn { offset: 5, period: top })
  expect set.runs() == [all]
}

test "it agrees with a list of turns" (flips: [(u8, u8, Bool)], slot: Int) {
  var set = TurnSet.of(Run { offset: 0, count: 5, period: 5 })
  var list = List.filled_by(5, offset => Turn { offset, period: 5 })
  for (a, b, joins) in flips {
    turn = Turn { offset: b % (a % 5 + 1), period: a % 5 + 1 }
    expect set.has(turn) == list.has(turn)
    if list.find(turn) is some(at) {
      set.remove(list.remove(at))
    } else {
      if joins { set.add_and_join(turn) } else { set.add(turn) }
      list.push(turn)
    }

    expect set.runs().sum(run => run.count) == list.size
    for period in 1..=6 {
      expect set.soonest(period, slot)
        == list.filter(held => held.period == period).min_by(held => held.wait_from(slot))
      expect set.sparsest_within(period)?.period
        == list.map(held => held.period).filter(other => other <= period).max()
    }
  }
}
