// The package's promises, put in terms of who owns each slot. This file is only here for its
// proofs, and the package's users can't import it.

import ./bases
import ./cycle as cycles
import ./demand
import ./series { is_in_series }
import ./turns { Cycle, Turn, plan }

// Write a planned cycle out as a table, and go round it from any slot. Every member comes up within
// its gap, even if that means running past the end.
pub proof fn nobody_waits_too_long(gaps: [Int], member: Int, start: Int) {
  require 0 <= member < gaps.size

  claim if plan(gaps) returns cycle { comes_within(cycle, member, start, gaps[member]) }

  if plan(gaps) returns cycle { comes_within_period(cycle, member, start, gaps[member]) }
}

// An admitted newcomer has the same guarantee. Every slot that had an owner keeps it, and no other
// slot goes to anyone but the newcomer.
pub fn admitting_harms_nobody(edit cycle: Cycle, gap: Int, slot: Int) -> Size {
  claim if succeeds { comes_within(cycle, result, slot, gap) }
  claim if (old cycle).owner(slot) is some(member) { cycle.owner(slot) == member }
  claim if succeeds and (old cycle).owner(slot) is none {
    cycle.owner(slot) is none or cycle.owner(slot) == result
  }

  newcomer = cycle.admit(gap)
  proof comes_within_period(cycle, newcomer, slot, gap)
  newcomer
}

// A newcomer is only turned away if each turn of the cycle's series that's frequent enough has a
// slot that somebody owns. A turn outside the series may still be spare.
pub fn refusing_wastes_no_turn(edit cycle: Cycle, gap: Int, turn: Turn) -> Size {
  proved require turn.period <= gap, is_in_series(cycle.base(), turn.period)

  claim if fails {
    any slot in 0..=Int.max_value() { turn.has(slot) and (old cycle).owner(slot) is not none }
  }

  proof cycles.is_offered_or_taken(cycle, turn)
  cycle.admit(gap)
}

// Another order of the gaps gets the same kind of answer. If that's a cycle, it has the same
// series, and each gap has the same period.
pub proof fn order_changes_no_period(gaps: [Int], reordered: [Int]) {
  require is_permutation(gaps, reordered)

  claim (plan(gaps) succeeds) == (plan(reordered) succeeds)
  claim (plan(gaps) fails :overloaded) == (plan(reordered) fails :overloaded)
  claim (plan(gaps) fails :not_found) == (plan(reordered) fails :not_found)
  claim if plan(gaps) returns a and plan(reordered) returns b {
    a.base() == b.base() and every i, gap in gaps {
      every j, other in reordered { gap != other or a.turns[i]?.period == b.turns[j]?.period }
    }
  }

  demand.exceeds_in_any_order(gaps, reordered)

  // A base that fits either order fits the other, so neither plan can succeed alone.
  if plan(gaps) returns a { bases.fits_in_any_order(gaps, reordered, a.base()) }
  if plan(reordered) returns b {
    bases.fits_in_any_order(gaps, reordered, b.base())
    if plan(gaps) returns a {
      bases.chosen_in_any_order(gaps, reordered, Int.max_value(), a.base(), b.base())
    }
  }
}

spec fn comes_within(cycle: Cycle, member: Int, start: Int, gap: Int) -> Bool {
  any ahead in 0..gap {
    cycle.owner((start + ahead).floor_mod(cycle.length)) == member
  }
}

proof fn comes_within_period(cycle: Cycle, member: Int, start: Int, gap: Int) {
  require 0 <= member < cycle.turns.size, cycle.turns[member] is some(held) and held.period <= gap

  claim comes_within(cycle, member, start, gap)

  turn = cycle.turns[member] else return
  ahead = (turn.offset - start).floor_mod(turn.period)
  prove (start + ahead).floor_mod(turn.period) == turn.offset
  cycles.turns_repeat(cycle, start + ahead)
}
