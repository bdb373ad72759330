// The slots that haven't been dealt yet.
//
// Dealing takes the sparsest spare turn that's frequent enough for a gap, and splits it until it's
// no more frequent than it has to be. So no two leftover halves have the same period, and together
// they never add up to a turn that the pool lacks. That's why members can come in any order.

import ./run { Run, are_most_frequent_first }
import ./series { doublings, is_in_series, lane_weight, rounded, weight }
import ./turn { Turn, split }

// The spare slots are the lanes from `lanes_dealt` up, and the halves that splitting has left over.
pub type Pool { pub readonly base: Int, lanes_dealt: Int, halves: List<Turn> }
  where 1 <= base, 0 <= lanes_dealt <= base
  claim are_rising_halves(@base, @halves)

pub fn Pool.new(base: Int) -> Pool {
  require base >= 1

  claim result.base == base and result.room() == base * lane_weight
  claim every slot: Int { result.copies_of(slot) == 1 }
  claim result.has_no_period_over(base)

  Pool { base, lanes_dealt: 0, halves: [] }
}

// Removes a turn whose period is the rounded gap, or returns none if there's no room for one.
pub fn Pool.deal(edit self, gap: Int) -> Turn? {
  claim @base == old @base
  claim (result is not none) == (gap >= @base and weight(@base, gap) <= (old self).room())
  claim (result is not none) == (old self).has_turn_within(gap)
  claim if result is none { identical(self, old self) }
  claim if result is some(turn) { is_in_series(@base, turn.period) }
  claim if result is some(turn) {
    turn.period == rounded(@base, gap) and @room() == (old self).room() - weight(@base, gap)
  }

  claim if result is some(turn) {
    every slot: Int {
      @copies_of(slot) + Int(turn.has(slot)) == (old self).copies_of(slot)
    }
  }

  claim if result is some(turn) {
    every longest: Int {
      if turn.period <= longest and (old self).has_no_period_over(longest) {
        @has_no_period_over(longest)
      }
    }
  }

  if gap < @base { return none }
  var at = @halves.partition_point(half => half.period <= gap)
  if at == 0 and @lanes_dealt == @base {
    proof halves_fall_short(@base, @halves, gap)
    return none
  }

  var turn = if at > 0 {
    at -= 1
    @halves.remove(at)
  } else {
    @lanes_dealt += 1
    Turn { offset: @lanes_dealt - 1, period: @base }
  }

  while turn.period <= gap / 2 {
    // The turn in hand stays in the series, and frequent enough for the gap.
    invariant @base <= turn.period <= gap and is_in_series(@base, turn.period)

    // Each leftover goes in at `at`, which keeps the halves in order.
    invariant 0 <= at <= @halves.size and are_rising_halves(@base, @halves)
    invariant every i, half in @halves {
      if i < at { half.period <= turn.period } else { half.period > gap }
    }

    invariant @room() + weight(@base, turn.period) == (old self).room()

    // Every slot that was spare is either still in the pool or in the turn in hand.
    invariant every slot: Int {
      @copies_of(slot) + Int(turn.has(slot)) == (old self).copies_of(slot)
    }

    proof series.doubling_halves_weight(@base, turn.period)
    (kept, rest) = split(turn)
    @halves.insert(at, rest)
    at += 1
    turn = kept
  }

  proof series.rounds_to(@base, turn.period, gap)
  turn
}

// Returns the spare slots as at most 63 runs, the most frequent first.
pub fn Pool.runs(self) -> List<Run> {
  claim every slot: Int { result.count(run => run.has(slot)) == @copies_of(slot) }
  claim every gap: Int {
    result.any(run => run.period <= gap) == @has_turn_within(gap)
  }

  claim result.size <= 63 and are_most_frequent_first(result)
  claim every run in result { is_in_series(@base, run.period) }
  claim every longest: Int {
    if @has_no_period_over(longest) {
      every run in result { run.period <= longest }
    }
  }

  proof halves_are_few(@base, @halves, @base)
  var runs = List<Run>()
  if @lanes_dealt < @base {
    runs.push(Run { offset: @lanes_dealt, count: @base - @lanes_dealt, period: @base })
  }

  runs + @halves.map(half => Run { offset: half.offset, count: 1, period: half.period })
}

// How many times the pool could give out this slot.
pub spec fn Pool.copies_of(self, slot: Int) -> Int {
  Int(slot.floor_mod(@base) >= @lanes_dealt) + @halves.count(half => half.has(slot))
}

pub spec fn Pool.has_turn_within(self, gap: Int) -> Bool {
  (@lanes_dealt < @base and @base <= gap) or any half in @halves { half.period <= gap }
}

pub spec fn Pool.has_no_period_over(self, longest: Int) -> Bool {
  @base <= longest and every half in @halves { half.period <= longest }
}

// The weight of all the spare slots.
pub spec fn Pool.room(self) -> Int {
  (@base - @lanes_dealt) * lane_weight + @halves.sum(half => weight(@base, half.period))
}

spec fn are_rising_halves(base: Int, halves: [Turn]) -> Bool {
  (every half in halves { half.period > base and is_in_series(base, half.period) })
    and every i in 0..halves.size {
      every j in 0..i { halves[j].period < halves[i].period }
    }
}

// Halves that are each too sparse for a gap weigh less than it even in total, as 1/2 + 1/4 + … < 1.
proof fn halves_fall_short(base: Int, halves: [Turn], gap: Int) {
  require 1 <= base <= gap <= Int.max_value(), are_rising_halves(base, halves)
  require every half in halves { half.period > gap }

  claim halves.sum(half => weight(base, half.period)) < weight(base, gap)

  series.longer_weighs_less(base, base, gap)
  if halves.first() is some(first) {
    series.too_long_weighs_half(base, gap, first.period)
    halves_fall_short(base, halves[1..], first.period)
  }
}

// Each half takes at least one more doubling, and an Int only has room for 62.
proof fn halves_are_few(base: Int, halves: [Turn], gap: Int) {
  require 1 <= base <= gap <= Int.max_value(), are_rising_halves(base, halves)
  require every half in halves { half.period > gap }

  claim doublings(base, gap) + halves.size <= 62

  series.doublings_round(base, gap)
  if halves.first() is some(first) {
    series.too_long_weighs_half(base, gap, first.period)
    halves_are_few(base, halves[1..], first.period)
  }
}

// A pool that has nothing as frequent as a turn of the series doesn't have all of its slots.
pub proof fn lacks_a_slot(pool: Pool, turn: Turn) {
  require is_in_series(pool.base, turn.period), not pool.has_turn_within(turn.period)

  claim any slot in 0..=Int.max_value() { turn.has(slot) and pool.copies_of(slot) == 0 }

  halves_miss_a_slot(pool.base, pool.halves, turn)
}

// The first half can't have both of the turn's first two slots, which leaves a sparser turn for the
// other halves to cover.
proof fn halves_miss_a_slot(base: Int, halves: [Turn], turn: Turn) {
  require base >= 1, is_in_series(base, turn.period), are_rising_halves(base, halves)
  require every half in halves { half.period > turn.period }
  decreases halves.size

  claim any slot in 0..=Int.max_value() { is_missed(halves, turn, slot) }

  if halves.first() is some(first) {
    series.shorter_divides_longer(base, turn.period, first.period)
    offset = turn.offset + if first.offset == turn.offset { turn.period } else { 0 }
    missed = Turn { offset, period: first.period }
    halves_miss_a_slot(base, halves[1..], missed)
  } else {
    prove is_missed(halves, turn, turn.offset)
  }
}

spec fn is_missed(halves: [Turn], turn: Turn, slot: Int) -> Bool {
  turn.has(slot) and every half in halves { not half.has(slot) }
}
