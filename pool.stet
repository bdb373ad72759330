// The spare slots, as turns that are as frequent as they can be.
//
// Dealing takes the sparsest spare turn that's frequent enough for a gap, and splits it until it's
// no more frequent than it has to be. So a pool that has only dealt is *packed*: no two leftover
// halves have the same period, and together they never add up to a turn that the pool lacks. That's
// why members can come in any order.

import ./run { Run, are_most_frequent_first, have_rising_periods }
import ./series { doublings, is_in_series, lane_weight, rounded, weight }
import ./turn {
  Turn, are_halves, has_all_or_none, has_both_or_neither, is_part_of, split_from, unsplit,
  whole_comes_no_later,
}
import ./turn_set { TurnSet }

pub type Pool { pub readonly base: Int, spare: TurnSet } where base >= 1
  claim every turn: Turn {
    if @spare.holds(turn) { is_in_series(@base, turn.period) }
  }
  claim every slot: Int { @spare.copies_of(slot) <= 1 }

  // If both halves of a turn are spare, the pool holds the whole turn instead.
  claim every a: Turn {
    every b: Turn {
      if @spare.holds(a) and @spare.holds(b) and a.period > @base { not are_halves(a, b) }
    }
  }

pub fn Pool.new(base: Int) -> Pool {
  require base >= 1

  claim result.base == base and result.room() == base * lane_weight and result.is_packed()
  claim every slot: Int { result.copies_of(slot) == 1 }

  Pool { base, spare: TurnSet.of(Run { offset: 0, count: base, period: base }) }
}

// Removes a turn whose period is the rounded gap, or returns none if there's no room for one.
pub fn Pool.deal(edit self, gap: Int) -> Turn? {
  claim @base == old @base
  claim (result is not none) == (old self).has_turn_within(gap)
  claim if (old self).is_packed() {
    @is_packed()
      and (result is not none) == (gap >= @base and weight(@base, gap) <= (old self).room())
  }

  claim if result is none { identical(self, old self) }
  claim if result is some(turn) { is_in_series(@base, turn.period) }
  claim if result is some(turn) {
    turn.period == rounded(@base, gap) <= gap and @room() == (old self).room() - weight(@base, gap)
  }

  claim if result is some(turn) {
    every slot: Int {
      @copies_of(slot) + Int(turn.has(slot)) == (old self).copies_of(slot)
    }
  }

  proof packed_room_is_one_turn(self, gap)
  spare = try @spare.sparsest_within(gap)
  @spare.remove(spare)
  @narrow(spare, gap, 0)
}

// Takes back a turn that was dealt.
pub fn Pool.release(edit self, turn: Turn) {
  proved require @has_dealt(turn)

  claim @base == old @base
  claim every slot: Int {
    @copies_of(slot) == (old self).copies_of(slot) + Int(turn.has(slot))
  }

  whole = @widen(turn, @base)
  proof dealt_is_not_held(self, whole)
  if whole.period == @base { @spare.add_and_join(whole) } else { @spare.add(whole) }
}

// Swaps a dealt turn for one whose period is the rounded gap, and which comes no later from `slot`.
// Returns none if no such turn can be made of the spare slots and its own.
pub fn Pool.exchange(edit self, turn: Turn, gap: Int, slot: Int) -> Turn? {
  proved require @has_dealt(turn)

  claim @base == old @base
  claim if gap >= turn.period {
    result is some(slower) and slower.wait_from(slot) == turn.wait_from(slot)
  }

  claim if turn.period <= gap < 2 * turn.period { result == turn }
  claim if result is none or turn.period <= gap < 2 * turn.period { identical(self, old self) }
  claim if result is some(changed) {
    is_in_series(@base, changed.period)
      and changed.period == rounded(@base, gap) <= gap
      and changed.wait_from(slot) <= turn.wait_from(slot)
      and is_swap(old self, turn, self, changed)
  } else {
    every wanted: Turn {
      if is_in_series(@base, wanted.period) and wanted.period <= gap and @offers(turn, wanted) {
        @has_turn_within(gap) and wanted.wait_from(slot) > turn.wait_from(slot)
      }
    }
  }

  if gap >= turn.period { return @narrow(turn, gap, slot) }
  if gap < @base { return none }
  if @can_widen(turn, gap) {
    whole = @widen(turn, gap)
    proof series.rounds_to(@base, whole.period, gap)
    proof whole_comes_no_later(@base, whole, turn, slot)
    return whole
  }

  proof offers_come_from_spare_turns(self, turn, gap, slot)
  spare = try @sparsest_in_time(turn, gap, slot)
  @spare.remove(spare)
  moved = @narrow(spare, gap, slot)
  @release(turn)
  moved
}

// Splits a dealt turn as far as the gap allows, and keeps the part that comes first from `slot`.
fn Pool.narrow(edit self, turn: Turn, gap: Int, slot: Int) -> Turn {
  proved require @has_dealt(turn), gap >= turn.period

  spec stays_packed = (old self).is_packed() and (old self).has_none_between(turn.period, gap)

  claim @base == old @base and is_swap(old self, turn, self, result)
  claim is_in_series(@base, result.period) and result.period == rounded(@base, gap) <= gap
  claim result.wait_from(slot) == turn.wait_from(slot) and is_part_of(result, turn)
  claim @room() + weight(@base, gap) == (old self).room() + weight(@base, turn.period)
  claim if gap < 2 * turn.period { result == turn and identical(self, old self) }
  claim if stays_packed { @is_packed() }

  var kept = turn
  while kept.period <= gap / 2 {
    // The part in hand stays in the series, and frequent enough for the gap.
    invariant @base <= kept.period <= gap and is_in_series(@base, kept.period)

    // It has the turn's next slot.
    invariant kept.wait_from(slot) == turn.wait_from(slot) and is_part_of(kept, turn)

    // Each of the turn's other slots is either in it too, or back in the pool.
    invariant is_swap(old self, turn, self, kept)
    invariant @room() + weight(@base, kept.period) == (old self).room() + weight(@base, turn.period)
    invariant if stays_packed { @is_packed() and @has_none_between(kept.period, gap) }

    proof series.doubling_halves_weight(@base, kept.period)
    (sooner, later) = split_from(kept, slot)
    proof dealt_is_not_held(self, sooner)
    proof dealt_is_not_held(self, later)
    @spare.add(later)
    kept = sooner
  }

  proof series.rounds_to(@base, kept.period, gap)
  kept
}

// Joins a dealt turn with its other half for as long as that's spare, until it suits the gap.
fn Pool.widen(edit self, turn: Turn, gap: Int) -> Turn {
  proved require @has_dealt(turn), gap >= @base

  claim @base == old @base and is_swap(old self, turn, self, result)
  claim is_widening(@base, turn, result, gap)
  claim if (old self).can_grow(turn, gap) { result.period <= gap }
  claim result.period <= gap
    or every other: Turn { not (are_halves(result, other) and @holds(other)) }

  var joined = turn
  while joined.period > gap {
    invariant is_widening(@base, turn, joined, gap) and is_swap(old self, turn, self, joined)
    invariant every other: Turn {
      other.period > joined.period or @holds(other) == (old self).holds(other)
    }

    proof series.shorter_is_at_most_half(@base, @base, joined.period)
    (whole, other) = unsplit(joined)
    if not @spare.has(other) {
      proof cannot_grow_past(old self, turn, joined, gap)
      break
    }

    @spare.remove(other)
    joined = whole
  }

  joined
}

// Whether `widen` would get all the way to the gap.
fn Pool.can_widen(self, turn: Turn, gap: Int) -> Bool {
  proved require @has_dealt(turn), gap >= @base

  claim result == @can_grow(turn, gap)

  var joined = turn
  while joined.period > gap {
    invariant is_widening(@base, turn, joined, gap) and @offers(turn, joined)

    proof series.shorter_is_at_most_half(@base, @base, joined.period)
    (whole, other) = unsplit(joined)
    if not @spare.has(other) {
      proof cannot_grow_past(self, turn, joined, gap)
      return false
    }

    proof turn_set.has_its_slots(@spare, other)
    joined = whole
  }

  true
}

// Returns the sparsest spare turn that suits the gap and comes no later than `turn` from `slot`.
fn Pool.sparsest_in_time(self, turn: Turn, gap: Int, slot: Int) -> Turn? {
  claim if result is some(spare) {
    @holds(spare) and spare.period <= gap and spare.wait_from(slot) <= turn.wait_from(slot)
  } else {
    every spare: Turn {
      if @holds(spare) and spare.period <= gap { spare.wait_from(slot) > turn.wait_from(slot) }
    }
  }

  wait = turn.wait_from(slot)
  var limit = gap
  while @spare.sparsest_within(limit) is some(sparsest) {
    decreases max(limit, 0)
    invariant every spare: Turn {
      if @holds(spare) and limit < spare.period <= gap { spare.wait_from(slot) > wait }
    }

    if @spare.soonest(sparsest.period, slot) is some(spare) and spare.wait_from(slot) <= wait {
      return spare
    }

    limit = sparsest.period - 1
  }

  none
}

pub fn Pool.can_deal(self, gap: Int) -> Bool {
  claim result == @has_turn_within(gap)

  @spare.sparsest_within(gap) is not none
}

// Returns the spare slots as runs, the most frequent first.
pub fn Pool.runs(self) -> List<Run> {
  claim every slot: Int { result.count(run => run.has(slot)) == @copies_of(slot) }
  claim every gap: Int {
    result.any(run => run.period <= gap) == @has_turn_within(gap)
  }

  claim are_most_frequent_first(result)
  claim if @is_packed() { result.size <= 63 and have_rising_periods(result) }
  claim every run in result { is_in_series(@base, run.period) and @holds(run.first()) }

  proof turn_set.lists_its_turns(@spare)
  proof packed_runs_are_few(self)
  @spare.runs()
}

pub spec fn Pool.holds(self, turn: Turn) -> Bool { @spare.holds(turn) }

// How many times the pool could give out this slot.
pub spec fn Pool.copies_of(self, slot: Int) -> Int { @spare.copies_of(slot) }

// Whether a turn is in the series, and none of its slots is spare.
pub spec fn Pool.has_dealt(self, turn: Turn) -> Bool {
  is_in_series(@base, turn.period) and every slot: Int {
    if turn.has(slot) { @copies_of(slot) == 0 }
  }
}

pub spec fn Pool.has_turn_within(self, gap: Int) -> Bool {
  any turn: Turn { @spare.holds(turn) and turn.period <= gap }
}

// Whether a turn of the series is part of a single spare turn.
pub spec fn Pool.covers(self, turn: Turn) -> Bool {
  any spare: Turn {
    @holds(spare) and spare.period <= turn.period and spare.has(turn.offset)
  }
}

// The weight of all the spare slots.
pub spec fn Pool.room(self) -> Int { @spare.total_weight(@base) }

pub spec fn Pool.is_packed(self) -> Bool {
  @spare.run_count(@base) <= 1 and every a: Turn {
    every b: Turn {
      if @spare.holds(a) and @spare.holds(b) and a.period == b.period > @base { a == b }
    }
  }
}

spec fn Pool.has_none_between(self, period: Int, gap: Int) -> Bool {
  every turn: Turn { not (@holds(turn) and period < turn.period <= gap) }
}

// Whether each slot of the wanted turn is either spare or one of its owner's.
pub spec fn Pool.offers(self, own: Turn, wanted: Turn) -> Bool {
  every slot: Int {
    if wanted.has(slot) { own.has(slot) or @copies_of(slot) == 1 }
  }
}

spec fn Pool.can_grow(self, own: Turn, gap: Int) -> Bool {
  any whole: Turn {
    is_in_series(@base, whole.period)
      and whole.period <= gap
      and whole.has(own.offset)
      and @offers(own, whole)
  }
}

// Whether a turn is part of a whole that has been joined up no further than the gap needs.
spec fn is_widening(base: Int, turn: Turn, whole: Turn, gap: Int) -> Bool {
  is_in_series(base, whole.period)
    and whole.period <= turn.period
    and is_part_of(turn, whole)
    and whole.has(turn.offset)
    and (whole == turn or gap < 2 * whole.period)
}

// Whether a pool took one turn's slots and gave another's, with none gained or lost.
pub spec fn is_swap(before: Pool, taken: Turn, after: Pool, given: Turn) -> Bool {
  every slot: Int {
    after.copies_of(slot) + Int(given.has(slot)) == before.copies_of(slot) + Int(taken.has(slot))
  }
}

spec fn are_rising_halves(base: Int, halves: [Run]) -> Bool {
  have_rising_periods(halves)
    and every half in halves { half.count == 1 and is_in_series(base, half.period) }
}

// Halves that are each too sparse for a gap weigh less than it even in total, as 1/2 + 1/4 + … < 1.
proof fn halves_fall_short(base: Int, halves: [Run], gap: Int) {
  require 1 <= base <= gap <= Int.max_value(), are_rising_halves(base, halves)
  require every half in halves { half.period > gap }

  claim halves.sum(half => half.count * weight(base, half.period)) < weight(base, gap)

  series.longer_weighs_less(base, base, gap)
  if halves.first() is some(first) {
    series.too_long_weighs_half(base, gap, first.period)
    halves_fall_short(base, halves[1..], first.period)
  }
}

// Each half takes at least one more doubling, and an Int only has room for 62.
proof fn halves_are_few(base: Int, halves: [Run], gap: Int) {
  require 1 <= base <= gap <= Int.max_value(), are_rising_halves(base, halves)
  require every half in halves { half.period > gap }

  claim doublings(base, gap) + halves.size <= 62

  series.doublings_round(base, gap)
  if halves.first() is some(first) {
    series.too_long_weighs_half(base, gap, first.period)
    halves_are_few(base, halves[1..], first.period)
  }
}

proof fn packed_runs_rise(pool: Pool) {
  require pool.is_packed()

  claim have_rising_periods(pool.spare.run_list())
  claim every run in pool.spare.run_list() {
    is_in_series(pool.base, run.period)
      and (run.period == pool.base or (run.period > pool.base and run.count == 1))
  } by {
    if run.count > 1 {
      second = Turn { offset: run.offset + 1, period: run.period }
      prove run.holds(second) and pool.holds(second)
    }
  }

  turn_set.lists_its_turns(pool.spare)
}

proof fn packed_runs_are_few(pool: Pool) {
  spec runs = pool.spare.run_list()

  claim if pool.is_packed() { runs.size <= 63 and have_rising_periods(runs) }

  if pool.is_packed() and runs.size > 0 {
    packed_runs_rise(pool)
    halves_are_few(pool.base, runs[1..], runs[0].period)
  }
}

// If a packed pool has enough room for a gap in total, it has it in a single turn.
proof fn packed_room_is_one_turn(pool: Pool, gap: Int) {
  require gap <= Int.max_value()

  claim if pool.is_packed() and gap >= pool.base and weight(pool.base, gap) <= pool.room() {
    pool.has_turn_within(gap)
  }

  if pool.is_packed() and gap >= pool.base and not pool.has_turn_within(gap) {
    packed_runs_rise(pool)
    turn_set.lists_its_turns(pool.spare)
    halves_fall_short(pool.base, pool.spare.run_list(), gap)
  }
}

proof fn dealt_is_not_held(pool: Pool, turn: Turn) {
  require pool.has_dealt(turn)

  claim not pool.holds(turn)

  prove turn.has(turn.offset) and pool.copies_of(turn.offset) == 0
}

pub proof fn has_its_slots(pool: Pool, turn: Turn) {
  require pool.holds(turn)

  claim every slot: Int {
    if turn.has(slot) { pool.copies_of(slot) == 1 }
  }

  turn_set.has_its_slots(pool.spare, turn)
}

// A turn of the series that's wholly spare is part of a single spare turn. If it isn't, then the
// pool lacks at least one of its halves, and one of that one's halves, and so on down to one slot.
pub proof fn lacks_a_slot(pool: Pool, turn: Turn) {
  require is_in_series(pool.base, turn.period), not pool.covers(turn)
  decreases Int.max_value() - turn.period

  claim any slot in 0..=Int.max_value() { turn.has(slot) and pool.copies_of(slot) == 0 }

  if turn.period <= Int.max_value() / 2 {
    (first, second) = split_from(turn, 0)
    half = if pool.holds(first) { second } else { first }
    prove not pool.holds(half) and half.has(half.offset) and is_part_of(half, turn)
    prove every spare: Turn {
      if pool.holds(spare) and spare.period < half.period { not spare.has(half.offset) }
    } by {
      series.shorter_is_at_most_half(pool.base, spare.period, half.period)
      has_all_or_none(pool.base, spare, turn)
    }

    lacks_a_slot(pool, half)
  } else {
    prove every spare: Turn {
      if pool.holds(spare) { spare.period <= turn.period }
    } by {
      if spare.period > turn.period {
        series.shorter_is_at_most_half(pool.base, turn.period, spare.period)
      }
    }

    turn_set.has_no_other_slots(pool.spare, turn.offset)
  }
}

// If nothing more frequent has one half, then the other is either in the pool or partly dealt.
proof fn other_half_lacks_a_slot(pool: Pool, half: Turn, slot: Int) {
  require is_in_series(pool.base, half.period),
    half.period % 2 == 0,
    not pool.holds(unsplit(half).1)
  require 0 <= slot <= Int.max_value(), half.has(slot)
  require every spare: Turn {
    not (pool.holds(spare) and spare.period < half.period and spare.has(slot))
  }

  claim any missed in 0..=Int.max_value() {
    unsplit(half).1.has(missed) and pool.copies_of(missed) == 0
  }

  other = unsplit(half).1
  prove other.has(other.offset)
  prove every spare: Turn {
    if pool.holds(spare) and spare.period < half.period { not spare.has(other.offset) }
  } by {
    has_both_or_neither(pool.base, spare, half)
  }

  lacks_a_slot(pool, other)
}

// A spare half would have been joined up, unless some of its other half had been dealt.
pub proof fn spare_half_is_alone(pool: Pool, half: Turn) {
  require pool.holds(half), half.period > pool.base

  claim half.period % 2 == 0
  claim any missed in 0..=Int.max_value() {
    unsplit(half).1.has(missed) and pool.copies_of(missed) == 0
  }

  prove every spare: Turn {
    if pool.holds(spare) and spare.period < half.period { not spare.has(half.offset) }
  } by {
    turn_set.counts_both(pool.spare, spare, half, half.offset)
  }

  other_half_lacks_a_slot(pool, half, half.offset)
}

proof fn cannot_grow_past(pool: Pool, own: Turn, half: Turn, gap: Int) {
  require pool.has_dealt(own), is_widening(pool.base, own, half, gap), gap < half.period
  require half.period % 2 == 0, not pool.holds(unsplit(half).1)

  claim not pool.can_grow(own, gap)

  prove own.has(own.offset) and pool.copies_of(own.offset) == 0
  prove every spare: Turn {
    if pool.holds(spare) { not spare.has(own.offset) }
  }

  other_half_lacks_a_slot(pool, half, own.offset)
  prove every whole: Turn {
    if is_in_series(pool.base, whole.period) and whole.period <= gap and whole.has(own.offset) {
      not pool.offers(own, whole)
    }
  } by {
    has_both_or_neither(pool.base, whole, half)
  }
}

// A more frequent turn that doesn't include its owner's is wholly spare, so it's part of a spare
// one.
proof fn offers_come_from_spare_turns(pool: Pool, own: Turn, gap: Int, slot: Int) {
  require pool.has_dealt(own), gap < own.period, not pool.can_grow(own, gap)
  require Int.min_value() <= slot <= Int.max_value()

  claim every wanted: Turn {
    if is_in_series(pool.base, wanted.period)
        and wanted.period <= gap
        and pool.offers(own, wanted) {
      any spare: Turn {
        pool.holds(spare)
          and spare.period <= gap
          and spare.wait_from(slot) <= wanted.wait_from(slot)
      }
    }
  } by {
    has_all_or_none(pool.base, wanted, own)
    if not pool.covers(wanted) { lacks_a_slot(pool, wanted) }
    prove every spare: Turn {
      if pool.holds(spare) and spare.period <= wanted.period and spare.has(wanted.offset) {
        spare.wait_from(slot) <= wanted.wait_from(slot)
      }
    } by {
      whole_comes_no_later(pool.base, spare, wanted, slot)
    }
  }
}
