// The lemmas behind the pool's claims.
//
// Keep each `require` that only says that a number fits in an Int. A proof's numbers have no limit,
// and though the prover may infer one here, it may not in the release of an importing program.

part of pool

spec fn are_rising_halves(base: Int, halves: [Run]) -> Bool {
  have_rising_periods(halves)
    and every half in halves { half.count == 1 and is_in_series(base, half.period) }
}

// Halves that are each too sparse for a gap weigh less than it even in total, as 1/2 + 1/4 + … < 1.
proof fn halves_fall_short(base: Int, halves: [Run], gap: Int) {
  require 1 <= base <= gap <= Int.max_value(), are_rising_halves(base, halves)
  require every half in halves { half.period > gap }

  claim halves.sum(half => half.count * weight(base, half.period)) < weight(base, gap)

  series.longer_weighs_less(base, base, gap)
  if halves.first() is some(first) {
    series.too_long_weighs_half(base, gap, first.period)
    halves_fall_short(base, halves[1..], first.period)
  }
}

// Each half takes at least one more doubling, and an Int only has room for 62.
proof fn halves_are_few(base: Int, halves: [Run], gap: Int) {
  require 1 <= base <= gap <= Int.max_value(), are_rising_halves(base, halves)
  require every half in halves { half.period > gap }

  claim doublings(base, gap) + halves.size <= 62

  series.doublings_round(base, gap)
  if halves.first() is some(first) {
    series.too_long_weighs_half(base, gap, first.period)
    halves_are_few(base, halves[1..], first.period)
  }
}

proof fn packed_runs_rise(pool: Pool) {
  require pool.is_packed()

  claim have_rising_periods(pool.spare.run_list())
  claim every run in pool.spare.run_list() {
    is_in_series(pool.base, run.period)
      and (run.period == pool.base or (run.period > pool.base and run.count == 1))
  } by {
    if run.count > 1 {
      second = Turn { offset: run.offset + 1, period: run.period }
      prove run.holds(second) and pool.holds(second)
    }
  }

  turn_set.lists_its_turns(pool.spare)
}

proof fn packed_runs_are_few(pool: Pool) {
  spec runs = pool.spare.run_list()

  claim if pool.is_packed() { runs.size <= 63 and have_rising_periods(runs) }

  if pool.is_packed() and runs.size > 0 {
    packed_runs_rise(pool)
    halves_are_few(pool.base, runs[1..], runs[0].period)
  }
}

// If a packed pool has enough room for a gap in total, it has it in a single turn.
proof fn packed_room_is_one_turn(pool: Pool, gap: Int) {
  require gap <= Int.max_value()

  claim if pool.is_packed() and gap >= pool.base and weight(pool.base, gap) <= pool.room() {
    pool.has_turn_within(gap)
  }

  if pool.is_packed() and gap >= pool.base and not pool.has_turn_within(gap) {
    packed_runs_rise(pool)
    turn_set.lists_its_turns(pool.spare)
    halves_fall_short(pool.base, pool.spare.run_list(), gap)
  }
}

proof fn dealt_is_not_held(pool: Pool, turn: Turn) {
  require pool.has_dealt(turn)

  claim not pool.holds(turn)

  prove turn.has(turn.offset) and pool.copies_of(turn.offset) == 0
}

pub proof fn has_its_slots(pool: Pool, turn: Turn) {
  require pool.holds(turn)

  claim every slot: Int {
    if turn.has(slot) { pool.copies_of(slot) == 1 }
  }

  turn_set.has_its_slots(pool.spare, turn)
}

// A turn of the series that's wholly spare is part of a single spare turn. If it isn't, then the
// pool lacks at least one of its halves, and one of that one's halves, and so on down to one slot.
pub proof fn lacks_a_slot(pool: Pool, turn: Turn) {
  require is_in_series(pool.base, turn.period), not pool.covers(turn)
  decreases Int.max_value() - turn.period

  claim any slot in 0..=Int.max_value() { turn.has(slot) and pool.copies_of(slot) == 0 }

  if turn.period <= Int.max_value() / 2 {
    (first, second) = split_from(turn, 0)
    half = if pool.holds(first) { second } else { first }
    prove not pool.holds(half) and half.has(half.offset) and is_part_of(half, turn)
    prove every spare: Turn {
      if pool.holds(spare) and spare.period < half.period { not spare.has(half.offset) }
    } by {
      series.shorter_is_at_most_half(pool.base, spare.period, half.period)
      has_all_or_none(pool.base, spare, turn)
    }

    lacks_a_slot(pool, half)
  } else {
    prove every spare: Turn {
      if pool.holds(spare) { spare.period <= turn.period }
    } by {
      if spare.period > turn.period {
        series.shorter_is_at_most_half(pool.base, turn.period, spare.period)
      }
    }

    turn_set.has_no_other_slots(pool.spare, turn.offset)
  }
}

// A turn that's only a part of a spare one was split from a turn that the spare one has too.
proof fn cover_is_wider(pool: Pool, turn: Turn) {
  require is_in_series(pool.base, turn.period), not pool.holds(turn)

  claim if pool.covers(turn) {
    turn.period > pool.base and turn.period % 2 == 0 and pool.covers(unsplit(turn).0)
  }

  prove every spare: Turn {
    if pool.holds(spare) and spare.period <= turn.period and spare.has(turn.offset) {
      pool.base <= spare.period < turn.period
        and turn.period % 2 == 0
        and spare.period <= unsplit(turn).0.period
        and spare.has(unsplit(turn).0.offset)
    }
  } by {
    series.shorter_is_at_most_half(pool.base, spare.period, turn.period)
    has_all_or_none(pool.base, spare, unsplit(turn).0)
    prove turn.has(turn.offset) and unsplit(turn).0.has(turn.offset)
  }
}

// If nothing more frequent has one half, then the other is either in the pool or partly dealt.
proof fn other_half_lacks_a_slot(pool: Pool, half: Turn, slot: Int) {
  require is_in_series(pool.base, half.period),
    half.period % 2 == 0,
    not pool.holds(unsplit(half).1)
  require 0 <= slot <= Int.max_value(), half.has(slot)
  require every spare: Turn {
    not (pool.holds(spare) and spare.period < half.period and spare.has(slot))
  }

  claim any missed in 0..=Int.max_value() {
    unsplit(half).1.has(missed) and pool.copies_of(missed) == 0
  }

  other = unsplit(half).1
  prove other.has(other.offset)
  prove every spare: Turn {
    if pool.holds(spare) and spare.period < half.period { not spare.has(other.offset) }
  } by {
    has_both_or_neither(pool.base, spare, half)
  }

  lacks_a_slot(pool, other)
}

// A spare half would have been joined up, unless some of its other half had been dealt.
pub proof fn spare_half_is_alone(pool: Pool, half: Turn) {
  require pool.holds(half), half.period > pool.base

  claim half.period % 2 == 0
  claim any missed in 0..=Int.max_value() {
    unsplit(half).1.has(missed) and pool.copies_of(missed) == 0
  }

  prove every spare: Turn {
    if pool.holds(spare) and spare.period < half.period { not spare.has(half.offset) }
  } by {
    turn_set.counts_both(pool.spare, spare, half, half.offset)
  }

  other_half_lacks_a_slot(pool, half, half.offset)
}

proof fn cannot_grow_past(pool: Pool, own: Turn, half: Turn, gap: Int) {
  require pool.has_dealt(own), is_widening(pool.base, own, half, gap), gap < half.period
  require half.period % 2 == 0, not pool.holds(unsplit(half).1)

  claim not pool.can_grow(own, gap)

  prove own.has(own.offset) and pool.copies_of(own.offset) == 0

  // The owner's slot has been dealt, so no more frequent spare turn has this half.
  prove every spare: Turn {
    if pool.holds(spare) { not spare.has(own.offset) }
  }

  other_half_lacks_a_slot(pool, half, own.offset)
  prove every whole: Turn {
    if is_in_series(pool.base, whole.period) and whole.period <= gap and whole.has(own.offset) {
      not pool.offers(own, whole)
    }
  } by {
    has_both_or_neither(pool.base, whole, half)
  }
}

// A more frequent turn that doesn't include its owner's is wholly spare, so it's part of a spare
// one.
proof fn offers_come_from_spare_turns(pool: Pool, own: Turn, gap: Int, slot: Int) {
  require pool.has_dealt(own), gap < own.period, not pool.can_grow(own, gap)
  require Int.min_value() <= slot <= Int.max_value()

  claim every wanted: Turn {
    if is_in_series(pool.base, wanted.period)
        and wanted.period <= gap
        and pool.offers(own, wanted) {
      any spare: Turn {
        pool.holds(spare)
          and spare.period <= gap
          and spare.wait_from(slot) <= wanted.wait_from(slot)
      }
    }
  } by {
    has_all_or_none(pool.base, wanted, own)
    if not pool.covers(wanted) { lacks_a_slot(pool, wanted) }
    prove every spare: Turn {
      if pool.holds(spare) and spare.period <= wanted.period and spare.has(wanted.offset) {
        spare.wait_from(slot) <= wanted.wait_from(slot)
      }
    } by {
      whole_comes_no_later(pool.base, spare, wanted, slot)
    }
  }
}
