// The spare slots, as turns that are as frequent as they can be.
//
// Dealing takes the sparsest spare turn that's frequent enough for a gap, and splits it until it's
// no more frequent than it has to be. So a pool that has only dealt is *packed*: no two leftover
// halves have the same period, and together they never add up to a turn that the pool lacks. That's
// why members can come in any order.

import ./run { Run, are_most_frequent_first, have_rising_periods }
import ./series { doublings, is_in_series, lane_weight, rounded, weight }
import ./turn { Turn, are_halves, split_from, unsplit }
import ./turn_set { TurnSet }

pub type Pool { pub readonly base: Int, spare: TurnSet } where base >= 1
  claim every turn: Turn {
    if @spare.holds(turn) { is_in_series(@base, turn.period) }
  }
  claim every slot: Int { @spare.copies_of(slot) <= 1 }

  // If both halves of a turn are spare, the pool holds the whole turn instead.
  claim every a: Turn {
    every b: Turn {
      if @spare.holds(a) and @spare.holds(b) and a.period > @base { not are_halves(a, b) }
    }
  }

pub fn Pool.new(base: Int) -> Pool {
  require base >= 1

  claim result.base == base and result.room() == base * lane_weight and result.is_packed()
  claim every slot: Int { result.copies_of(slot) == 1 }

  Pool { base, spare: TurnSet.of(Run { offset: 0, count: base, period: base }) }
}

// Removes a turn whose period is the rounded gap, or returns none if there's no room for one.
pub fn Pool.deal(edit self, gap: Int) -> Turn? {
  claim @base == old @base
  claim (result is not none) == (old self).has_turn_within(gap)
  claim if (old self).is_packed() {
    @is_packed()
      and (result is not none) == (gap >= @base and weight(@base, gap) <= (old self).room())
  }

  claim if result is none { identical(self, old self) }
  claim if result is some(turn) { is_in_series(@base, turn.period) }
  claim if result is some(turn) {
    turn.period == rounded(@base, gap) <= gap and @room() == (old self).room() - weight(@base, gap)
  }

  claim if result is some(turn) {
    every slot: Int {
      @copies_of(slot) + Int(turn.has(slot)) == (old self).copies_of(slot)
    }
  }

  spare = try @spare.sparsest_within(gap)
  @spare.remove(spare)
  @narrow(spare, gap, 0)
}

// Takes back a turn that was dealt.
pub fn Pool.release(edit self, turn: Turn) {
  proved require @has_dealt(turn)

  claim @base == old @base
  claim every slot: Int {
    @copies_of(slot) == (old self).copies_of(slot) + Int(turn.has(slot))
  }

  whole = @widen(turn, @base)
  if whole.period == @base { @spare.add_and_join(whole) } else { @spare.add(whole) }
}

// Swaps a dealt turn for one whose period is the rounded gap, and which comes no later from `slot`.
// Returns none if no such turn can be made of the spare slots and its own.
pub fn Pool.exchange(edit self, turn: Turn, gap: Int, slot: Int) -> Turn? {
  proved require @has_dealt(turn)

  if gap >= turn.period { return @narrow(turn, gap, slot) }
  if gap < @base { return none }
  if @can_widen(turn, gap) { return @widen(turn, gap) }

  spare = try @sparsest_in_time(turn, gap, slot)
  @spare.remove(spare)
  moved = @narrow(spare, gap, slot)
  @release(turn)
  moved
}

// Splits a dealt turn as far as the gap allows, and keeps the part that comes first from `slot`.
fn Pool.narrow(edit self, turn: Turn, gap: Int, slot: Int) -> Turn {
  proved require @has_dealt(turn), gap >= turn.period

  var kept = turn
  while kept.period <= gap / 2 {
    (sooner, later) = split_from(kept, slot)
    @spare.add(later)
    kept = sooner
  }

  kept
}

// Joins a dealt turn with its other half for as long as that's spare, until it suits the gap.
fn Pool.widen(edit self, turn: Turn, gap: Int) -> Turn {
  proved require @has_dealt(turn), gap >= @base

  var joined = turn
  while joined.period > gap {
    (whole, other) = unsplit(joined)
    if not @spare.has(other) { break }
    @spare.remove(other)
    joined = whole
  }

  joined
}

// Whether `widen` would get all the way to the gap.
fn Pool.can_widen(self, turn: Turn, gap: Int) -> Bool {
  proved require @has_dealt(turn), gap >= @base

  var joined = turn
  while joined.period > gap {
    (whole, other) = unsplit(joined)
    if not @spare.has(other) { return false }
    joined = whole
  }

  true
}

// Returns the sparsest spare turn that suits the gap and comes no later than `turn` from `slot`.
fn Pool.sparsest_in_time(self, turn: Turn, gap: Int, slot: Int) -> Turn? {
  wait = turn.wait_from(slot)
  var limit = gap
  while @spare.sparsest_within(limit) is some(sparsest) {
    if @spare.soonest(sparsest.period, slot) is some(spare) and spare.wait_from(slot) <= wait {
      return spare
    }

    limit = sparsest.period - 1
  }

  none
}

pub fn Pool.can_deal(self, gap: Int) -> Bool {
  claim result == @has_turn_within(gap)

  @spare.sparsest_within(gap) is not none
}

// Returns the spare slots as runs, the most frequent first.
pub fn Pool.runs(self) -> List<Run> {
  claim every slot: Int { result.count(run => run.has(slot)) == @copies_of(slot) }
  claim every gap: Int {
    result.any(run => run.period <= gap) == @has_turn_within(gap)
  }

  claim are_most_frequent_first(result)
  claim if @is_packed() { result.size <= 63 and have_rising_periods(result) }
  claim every run in result { is_in_series(@base, run.period) and @holds(run.first()) }

  @spare.runs()
}

pub spec fn Pool.holds(self, turn: Turn) -> Bool { @spare.holds(turn) }

// How many times the pool could give out this slot.
pub spec fn Pool.copies_of(self, slot: Int) -> Int { @spare.copies_of(slot) }

// Whether a turn is in the series, and none of its slots is spare.
pub spec fn Pool.has_dealt(self, turn: Turn) -> Bool {
  is_in_series(@base, turn.period) and every slot: Int {
    if turn.has(slot) { @copies_of(slot) == 0 }
  }
}

pub spec fn Pool.has_turn_within(self, gap: Int) -> Bool {
  any turn: Turn { @spare.holds(turn) and turn.period <= gap }
}

// The weight of all the spare slots.
pub spec fn Pool.room(self) -> Int { @spare.total_weight(@base) }

pub spec fn Pool.is_packed(self) -> Bool {
  every a: Turn {
    every b: Turn {
      if @spare.holds(a) and @spare.holds(b) and a.period == b.period > @base { a == b }
    }
  }
}

spec fn are_rising_halves(base: Int, halves: [Run]) -> Bool {
  have_rising_periods(halves)
    and every half in halves { half.count == 1 and is_in_series(base, half.period) }
}

// Halves that are each too sparse for a gap weigh less than it even in total, as 1/2 + 1/4 + … < 1.
proof fn halves_fall_short(base: Int, halves: [Run], gap: Int) {
  require 1 <= base <= gap <= Int.max_value(), are_rising_halves(base, halves)
  require every half in halves { half.period > gap }

  claim halves.sum(half => half.count * weight(base, half.period)) < weight(base, gap)

  series.longer_weighs_less(base, base, gap)
  if halves.first() is some(first) {
    series.too_long_weighs_half(base, gap, first.period)
    halves_fall_short(base, halves[1..], first.period)
  }
}

// Each half takes at least one more doubling, and an Int only has room for 62.
proof fn halves_are_few(base: Int, halves: [Run], gap: Int) {
  require 1 <= base <= gap <= Int.max_value(), are_rising_halves(base, halves)
  require every half in halves { half.period > gap }

  claim doublings(base, gap) + halves.size <= 62

  series.doublings_round(base, gap)
  if halves.first() is some(first) {
    series.too_long_weighs_half(base, gap, first.period)
    halves_are_few(base, halves[1..], first.period)
  }
}

// A pool that has nothing as frequent as a turn of the series doesn't have all of its slots.
pub proof fn lacks_a_slot(pool: Pool, turn: Turn) {
  require is_in_series(pool.base, turn.period), not pool.has_turn_within(turn.period)

  claim any slot in 0..=Int.max_value() { turn.has(slot) and pool.copies_of(slot) == 0 }
}
