// The spare slots, as turns that are as frequent as they can be.
//
// Dealing takes the sparsest spare turn that's frequent enough for a gap, and splits it until it's
// no more frequent than it has to be. So a pool that has only dealt is *packed*: no two leftover
// halves have the same period, and together they never add up to a turn that the pool lacks. That's
// why members can come in any order.
//
// The functions here that have a `proved require` can be `internal`, but never `pub`. That would
// make the release of every program that imports the package prove its claims again.

part proofs/pool

import ./run { Run, are_most_frequent_first, have_rising_periods }
import ./series { doublings, is_in_series, lane_weight, rounded, weight }
import ./turn {
  Turn, are_halves, has_all_or_none, has_both_or_neither, is_part_of, split_from, unsplit,
  whole_comes_no_later,
}
import ./turn_set { TurnSet }

pub type Pool { pub readonly base: Int, spare: TurnSet } where base >= 1
  claim every turn: Turn {
    if @spare.holds(turn) { is_in_series(@base, turn.period) }
  }
  claim every slot: Int { @spare.copies_of(slot) <= 1 }

  // If both halves of a turn are spare, the pool holds the whole turn instead.
  claim every a: Turn {
    every b: Turn {
      if @spare.holds(a) and @spare.holds(b) and a.period > @base { not are_halves(a, b) }
    }
  }

pub fn Pool.new(base: Int) -> Pool {
  require base >= 1

  claim result.base == base and result.room() == base * lane_weight and result.is_packed()
  claim every slot: Int { result.copies_of(slot) == 1 }

  Pool { base, spare: TurnSet.of(Run { offset: 0, count: base, period: base }) }
}

// Removes a turn whose period is the rounded gap, or returns none if there's no room for one.
pub fn Pool.deal(edit self, gap: Int) -> Turn? {
  claim @base == old @base
  claim (result is not none) == (old self).has_turn_within(gap)
  claim if (old self).is_packed() {
    @is_packed()
      and (result is not none) == (gap >= @base and weight(@base, gap) <= (old self).room())
  }

  claim if result is none { identical(self, old self) }
  claim if result is some(turn) { is_in_series(@base, turn.period) }
  claim if result is some(turn) {
    turn.period == rounded(@base, gap) <= gap and @room() == (old self).room() - weight(@base, gap)
  }

  claim if result is some(turn) {
    every slot: Int {
      @copies_of(slot) + Int(turn.has(slot)) == (old self).copies_of(slot)
    }
  }

  proof packed_room_is_one_turn(self, gap)
  spare = try @spare.sparsest_within(gap)
  @spare.remove(spare)

  // A newcomer has no next turn to keep, so any part would meet its gap. Slot 0 picks the part with
  // the lowest offset, and another slot would change the offsets that callers get.
  @narrow(spare, gap, 0)
}

// Returns the spare turn that a wanted one is part of, or none if any of its slots has been dealt.
internal fn Pool.spare_around(self, wanted: Turn) -> Turn? {
  proved require is_in_series(@base, wanted.period)

  claim if result is some(spare) {
    @holds(spare) and spare.period <= wanted.period and spare.has(wanted.offset)
  } else {
    not @covers(wanted)
  }

  var whole = wanted
  while not @spare.has(whole) {
    decreases whole.period
    invariant is_widening(@base, wanted, whole, @base)
    invariant if @covers(wanted) { @covers(whole) }

    proof cover_is_wider(self, whole)
    if whole.period == @base { return none }
    proof series.shorter_is_at_most_half(@base, @base, whole.period)
    whole = unsplit(whole).0
  }

  whole
}

// Removes a wanted turn, by splitting the spare turn that it's part of.
internal fn Pool.deal_from(edit self, spare: Turn, wanted: Turn) {
  proved require is_in_series(@base, wanted.period)
  proved require @holds(spare), spare.period <= wanted.period, spare.has(wanted.offset)

  claim @base == old @base
  claim every slot: Int {
    @copies_of(slot) + Int(wanted.has(slot)) == (old self).copies_of(slot)
  }

  @spare.remove(spare)
  dealt = @narrow(spare, wanted.period, wanted.offset)
  prove dealt == wanted
}

// Takes back a turn that was dealt.
internal fn Pool.release(edit self, turn: Turn) {
  proved require @has_dealt(turn)

  claim @base == old @base
  claim every slot: Int {
    @copies_of(slot) == (old self).copies_of(slot) + Int(turn.has(slot))
  }

  whole = @widen(turn, @base)
  proof dealt_is_not_held(self, whole)
  if whole.period == @base { @spare.add_and_join(whole) } else { @spare.add(whole) }
}

// Swaps a dealt turn for one whose period is the rounded gap, and which comes no later from `slot`.
// Returns none if no such turn can be made of the spare slots and its own.
internal fn Pool.exchange(edit self, turn: Turn, gap: Int, slot: Int) -> Turn? {
  proved require @has_dealt(turn)

  claim @base == old @base
  claim if gap >= turn.period {
    result is some(slower) and slower.wait_from(slot) == turn.wait_from(slot)
  }

  claim if turn.period <= gap < 2 * turn.period { result == turn }
  claim if result is none or turn.period <= gap < 2 * turn.period { identical(self, old self) }
  claim if result is some(changed) {
    is_in_series(@base, changed.period)
      and changed.period == rounded(@base, gap) <= gap
      and changed.wait_from(slot) <= turn.wait_from(slot)
      and is_swap(old self, turn, self, changed)
  } else {
    every wanted: Turn {
      if is_in_series(@base, wanted.period) and wanted.period <= gap and @offers(turn, wanted) {
        @has_turn_within(gap) and wanted.wait_from(slot) > turn.wait_from(slot)
      }
    }
  }

  if gap >= turn.period { return @narrow(turn, gap, slot) }
  if gap < @base { return none }

  // A trial comes first, since the pool has to stay as it is if the turn can't grow far enough.
  if @widen(turn, gap, is_trial: true).period <= gap {
    whole = @widen(turn, gap)
    proof series.rounds_to(@base, whole.period, gap)
    proof whole_comes_no_later(@base, whole, turn, slot)
    return whole
  }

  proof offers_come_from_spare_turns(self, turn, gap, slot)
  spare = try @sparsest_in_time(turn, gap, slot)
  @spare.remove(spare)
  replacement = @narrow(spare, gap, slot)
  @release(turn)
  replacement
}

// Splits a dealt turn as far as the gap allows, and keeps the part that comes first from `slot`.
fn Pool.narrow(edit self, turn: Turn, gap: Int, slot: Int) -> Turn {
  proved require @has_dealt(turn), gap >= turn.period

  spec stays_packed = (old self).is_packed() and (old self).has_none_between(turn.period, gap)

  claim @base == old @base and is_swap(old self, turn, self, result)
  claim is_in_series(@base, result.period) and result.period == rounded(@base, gap) <= gap
  claim result.wait_from(slot) == turn.wait_from(slot) and is_part_of(result, turn)
  claim @room() + weight(@base, gap) == (old self).room() + weight(@base, turn.period)
  claim if gap < 2 * turn.period { result == turn and identical(self, old self) }
  claim if stays_packed { @is_packed() }

  var kept = turn
  while kept.period <= gap / 2 {
    // The part in hand stays in the series, and frequent enough for the gap.
    invariant @base <= kept.period <= gap and is_in_series(@base, kept.period)

    // It has the turn's next slot.
    invariant kept.wait_from(slot) == turn.wait_from(slot) and is_part_of(kept, turn)

    // Each of the turn's other slots is either in it too, or back in the pool.
    invariant is_swap(old self, turn, self, kept)
    invariant @room() + weight(@base, kept.period) == (old self).room() + weight(@base, turn.period)
    invariant if stays_packed { @is_packed() and @has_none_between(kept.period, gap) }

    proof series.doubling_halves_weight(@base, kept.period)
    (sooner, later) = split_from(kept, slot)
    proof dealt_is_not_held(self, sooner)
    proof dealt_is_not_held(self, later)
    @spare.add(later)
    kept = sooner
  }

  proof series.rounds_to(@base, kept.period, gap)
  kept
}

// Joins a dealt turn with its other half for as long as that's spare, until it suits the gap. A
// trial returns the same turn, but leaves the halves in the pool. It's inline so that no caller
// pays for testing `is_trial`.
inline fn Pool.widen(edit self, turn: Turn, gap: Int, is_trial: Bool = false) -> Turn {
  proved require @has_dealt(turn), gap >= @base

  claim @base == old @base and is_widening(@base, turn, result, gap)
  claim if is_trial { identical(self, old self) } else { is_swap(old self, turn, self, result) }
  claim (result.period <= gap) == (old self).can_grow(turn, gap)
  claim result.period <= gap
    or every other: Turn { not (are_halves(result, other) and @holds(other)) }

  var joined = turn
  while joined.period > gap {
    invariant is_widening(@base, turn, joined, gap) and (old self).offers(turn, joined)

    // Except in a trial, the slots that have been joined on have left the pool.
    invariant if is_trial {
      identical(self, old self)
    } else {
      is_swap(old self, turn, self, joined)
    }

    invariant every other: Turn {
      other.period > joined.period or @holds(other) == (old self).holds(other)
    }

    proof series.shorter_is_at_most_half(@base, @base, joined.period)
    (whole, other) = unsplit(joined)
    if not @spare.has(other) {
      proof cannot_grow_past(old self, turn, joined, gap)
      break
    }

    proof has_its_slots(old self, other)
    if not is_trial { @spare.remove(other) }
    joined = whole
  }

  joined
}

// Returns the sparsest spare turn that suits the gap and comes no later than `turn` from `slot`.
fn Pool.sparsest_in_time(self, turn: Turn, gap: Int, slot: Int) -> Turn? {
  claim if result is some(spare) {
    @holds(spare) and spare.period <= gap and spare.wait_from(slot) <= turn.wait_from(slot)
  } else {
    every spare: Turn {
      if @holds(spare) and spare.period <= gap { spare.wait_from(slot) > turn.wait_from(slot) }
    }
  }

  wait = turn.wait_from(slot)
  var limit = gap
  while @spare.sparsest_within(limit) is some(sparsest) {
    decreases max(limit, 0)
    invariant every spare: Turn {
      if @holds(spare) and limit < spare.period <= gap { spare.wait_from(slot) > wait }
    }

    if @spare.soonest(sparsest.period, slot) is some(spare) and spare.wait_from(slot) <= wait {
      return spare
    }

    limit = sparsest.period - 1
  }

  none
}

pub fn Pool.can_deal(self, gap: Int) -> Bool {
  claim result == @has_turn_within(gap)

  @spare.sparsest_within(gap) is not none
}

// Returns the spare slots as runs, the most frequent first.
pub fn Pool.runs(self) -> List<Run> {
  claim every slot: Int { result.count(run => run.has(slot)) == @copies_of(slot) }
  claim every gap: Int {
    result.any(run => run.period <= gap) == @has_turn_within(gap)
  }

  claim are_most_frequent_first(result)
  claim if @is_packed() { result.size <= 63 and have_rising_periods(result) }
  claim every run in result { is_in_series(@base, run.period) and @holds(run.first()) }

  proof turn_set.lists_its_turns(@spare)
  proof packed_runs_are_few(self)
  @spare.runs()
}

pub spec fn Pool.holds(self, turn: Turn) -> Bool { @spare.holds(turn) }

// How many times the pool could give out this slot.
pub spec fn Pool.copies_of(self, slot: Int) -> Int { @spare.copies_of(slot) }

// Whether a turn is in the series, and none of its slots is spare.
pub spec fn Pool.has_dealt(self, turn: Turn) -> Bool {
  is_in_series(@base, turn.period) and every slot: Int {
    if turn.has(slot) { @copies_of(slot) == 0 }
  }
}

pub spec fn Pool.has_turn_within(self, gap: Int) -> Bool {
  any turn: Turn { @spare.holds(turn) and turn.period <= gap }
}

// Whether a turn of the series is part of a single spare turn.
pub spec fn Pool.covers(self, turn: Turn) -> Bool {
  any spare: Turn {
    @holds(spare) and spare.period <= turn.period and spare.has(turn.offset)
  }
}

// The weight of all the spare slots.
pub spec fn Pool.room(self) -> Int { @spare.total_weight(@base) }

pub spec fn Pool.is_packed(self) -> Bool {
  @spare.run_count(@base) <= 1 and every a: Turn {
    every b: Turn {
      if @spare.holds(a) and @spare.holds(b) and a.period == b.period > @base { a == b }
    }
  }
}

spec fn Pool.has_none_between(self, period: Int, gap: Int) -> Bool {
  every turn: Turn { not (@holds(turn) and period < turn.period <= gap) }
}

// Whether each slot of the wanted turn is either spare or one of its owner's.
pub spec fn Pool.offers(self, own: Turn, wanted: Turn) -> Bool {
  every slot: Int {
    if wanted.has(slot) { own.has(slot) or @copies_of(slot) == 1 }
  }
}

spec fn Pool.can_grow(self, own: Turn, gap: Int) -> Bool {
  any whole: Turn {
    is_in_series(@base, whole.period)
      and whole.period <= gap
      and whole.has(own.offset)
      and @offers(own, whole)
  }
}

// Whether a turn is part of a whole that has been joined up no further than the gap needs.
spec fn is_widening(base: Int, turn: Turn, whole: Turn, gap: Int) -> Bool {
  is_in_series(base, whole.period)
    and whole.period <= turn.period
    and is_part_of(turn, whole)
    and whole.has(turn.offset)
    and (whole == turn or gap < 2 * whole.period)
}

// Whether a pool took one turn's slots and gave another's, with none gained or lost.
pub spec fn is_swap(before: Pool, taken: Turn, after: Pool, given: Turn) -> Bool {
  every slot: Int {
    after.copies_of(slot) + Int(given.has(slot)) == before.copies_of(slot) + Int(taken.has(slot))
  }
}
