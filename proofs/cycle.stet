// The lemmas behind the cycle's claims.
//
// Keep each `require` that only says that a number fits in an Int. A proof's numbers have no limit,
// and though the prover may infer one here, it may not in the release of an importing program.
// The same goes for those that bound a member's number.

part of cycle

proof fn choices_are_offers(cycle: Cycle, member: Int, own: Turn, gap: Int) {
  require 0 <= member < cycle.turns.size, cycle.turns[member] == own

  claim every turn: Turn {
    if cycle.could_take(member, gap, turn) {
      is_in_series(cycle.base(), turn.period)
        and turn.period <= gap
        and cycle.pool.offers(own, turn)
    }
  }

  series.rounds_into_series(cycle.base(), gap)
}

proof fn spare_turn_gives_a_choice(cycle: Cycle, member: Int, gap: Int) {
  require gap <= Int.max_value()

  claim every spare: Turn {
    if cycle.pool.holds(spare) and spare.period <= gap {
      any turn: Turn { cycle.could_take(member, gap, turn) }
    }
  } by {
    series.rounds_into_series(cycle.base(), gap)
    series.rounds_no_lower(cycle.base(), spare.period, gap)
    part = Turn { offset: spare.offset, period: rounded(cycle.base(), gap) }
    has_all_or_none(cycle.base(), spare, part)
    pool.has_its_slots(cycle.pool, spare)
    prove cycle.could_take(member, gap, part)
  }
}

// Two turns with one period share no slot, so the member's own slots are no help to a move.
proof fn open_turn_is_spare(cycle: Cycle, member: Int, own: Turn, wanted: Turn) {
  require 0 <= member < cycle.turns.size, cycle.turns[member] == own
  require wanted.period == own.period, wanted != own

  claim if cycle.is_open_to(member, wanted) { cycle.pool.covers(wanted) }

  if not cycle.pool.covers(wanted) { pool.lacks_a_slot(cycle.pool, wanted) }
}

// Whoever has some of a spare turn's other half comes around no more often than it does.
proof fn spare_turn_fits_length(cycle: Cycle, spare: Turn) {
  require cycle.pool.holds(spare)

  claim spare.period <= cycle.length

  if spare.period > cycle.length {
    pool.spare_half_is_alone(cycle.pool, spare)
    pool.has_its_slots(cycle.pool, spare)
    prove spare.has(spare.offset) and not is_taken(cycle.turns, spare.offset)
    other = unsplit(spare).1
    prove every held in cycle.turns {
      every slot: Int { not (other.has(slot) and owns(held, slot)) }
    } by {
      if held is some(turn) { has_both_or_neither(cycle.base(), turn, spare) }
    }
  }
}

pub proof fn turns_repeat(cycle: Cycle, slot: Int) {
  claim every held in cycle.turns {
    if held is some(turn) {
      slot.floor_mod(cycle.length).floor_mod(turn.period) == slot.floor_mod(turn.period)
    }
  } by {
    if held is some(turn) {
      series.shorter_divides_longer(cycle.base(), turn.period, cycle.length)
    }
  }
}

// If no spare run is as frequent as some turn of the series, then a slot of that turn has an owner.
pub proof fn is_offered_or_taken(cycle: Cycle, turn: Turn) {
  require is_in_series(cycle.base(), turn.period)

  claim cycle.has_turn_within(turn.period)
    or any slot in 0..=Int.max_value() { turn.has(slot) and cycle.owner(slot) is not none }

  if not cycle.pool.has_turn_within(turn.period) { pool.lacks_a_slot(cycle.pool, turn) }
}

pub proof fn deadline_starts(cycle: Cycle, member: Int, gap: Int, now: Int) {
  require 0 <= member < cycle.turns.size
  require cycle.has_joined_with(member, gap), Int.min_value() <= now <= Int.max_value()

  claim cycle.turn_of(member) is some(turn)
    and cycle.has_deadline(member, gap, now, now + turn.wait_from(now) - turn.period + gap)

  if cycle.turn_of(member) is some(turn) {
    deadline.starts_a_period_back(cycle.deadlines[member], turn, gap, now)
  }
}

pub proof fn deadline_follows(cycle: Cycle, member: Int, gap: Int, now: Int, due: Int) {
  require 0 <= member < cycle.turns.size
  require cycle.has_deadline(member, gap, now, due), now < Int.max_value()

  claim cycle.has_deadline(
    member,
    gap,
    now + 1,
    if cycle.owner(now) == member { now + gap } else { due },
  )

  if cycle.turn_of(member) is some(turn) {
    deadline.follows_the_slots(cycle.deadlines[member], turn, gap, now, due)
  }
}
