// The package's promises, put in terms of who owns each slot. This file is only here for its
// proofs, and the package's users can't import it.

part proofs/proved

import ./bases
import ./cycle as cycles
import ./demand
import ./series { is_in_series }
import ./turn as turn_rules
import ./turns { Cycle, Turn, plan, plan_ready_for }

// Write a planned cycle out as a table, and go round it from any slot. Every member comes up within
// its gap, even if that means running past the end.
pub proof fn nobody_waits_too_long(gaps: [Int], member: Int, start: Int) {
  require 0 <= member < gaps.size

  claim if plan(gaps) returns cycle { comes_within(cycle, member, start, gaps[member]) }

  if plan(gaps) returns cycle { comes_within_period(cycle, member, start, gaps[member]) }
}

// Going through slots 0 to `length - 1` again and again gives the same owners as counting on.
pub proof fn repeats(cycle: Cycle, slot: Int) {
  // A proof's numbers have no limit, and `owner` takes an Int.
  require Int.min_value() <= slot <= Int.max_value()

  claim cycle.owner(slot) == cycle.owner(slot.floor_mod(cycle.length))

  cycles.turns_repeat(cycle, slot)
}

// An admitted newcomer has the same guarantee. Every slot that had an owner keeps it, and no other
// slot goes to anyone but the newcomer.
pub fn admitting_harms_nobody(edit cycle: Cycle, gap: Int, slot: Int) -> Size {
  claim if succeeds { comes_within(cycle, result, slot, gap) }
  claim if (old cycle).owner(slot) is some(member) { cycle.owner(slot) == member }
  claim if succeeds and (old cycle).owner(slot) is none {
    cycle.owner(slot) is none or cycle.owner(slot) == result
  }

  newcomer = cycle.admit(gap)
  proof comes_within_period(cycle, newcomer, slot, gap)
  newcomer
}

// A newcomer is only turned away if each turn of the cycle's series that's frequent enough has a
// slot that somebody owns. A turn outside the series may still be spare.
pub fn refusing_wastes_no_turn(edit cycle: Cycle, gap: Int, turn: Turn) -> Size {
  proved require turn.period <= gap, is_in_series(cycle.base(), turn.period)

  claim if fails {
    any slot in 0..=Int.max_value() { turn.has(slot) and (old cycle).owner(slot) is not none }
  }

  proof cycles.is_offered_or_taken(cycle, turn)
  cycle.admit(gap)
}

// A newcomer only gets in on a turn of the series whose slots were all spare.
pub fn admitting_takes_a_spare_turn(edit cycle: Cycle, gap: Int) -> Size {
  claim if succeeds {
    cycle.turn_of(result) is some(turn) and (old cycle).could_take(result, gap, turn)
  }

  cycle.admit(gap)
}

// Plan for some gaps, and admit newcomers one by one. If all their shares total a half or less,
// then nobody is turned away unless its gap is below the series' start, and so below the named gap.
pub fn half_load_admits_everyone(gaps: [Int], founders: Size, ready_gap: Int) -> Int? {
  proved require founders <= gaps.size, ready_gap >= 1
  proved require demand.are_valid(gaps), demand.is_half_or_less(gaps)

  claim if succeeds and result is some(refused_gap) { refused_gap < ready_gap }

  var cycle = plan_ready_for(gaps[..founders], ready_gap)
  spec base = cycle.base()
  for member in founders..gaps.size {
    invariant cycle.base() == base and cycle.is_packed()
    invariant cycle.room() == base * series.lane_weight - bases.load(base, gaps[..member])

    proof demand.fewer_need_no_more(gaps, member + 1)
    prove if gaps[member] >= base { bases.fits(base, gaps[..member + 1]) } by {
      bases.half_fits(base, gaps[..member + 1])
    }

    _ = cycle.admit(gaps[member]) catch _ { return gaps[member] }
  }

  none
}

// A leaver's slots are spare at once, and every other slot stays as it was.
pub fn leaving_harms_nobody(edit cycle: Cycle, member: Int, slot: Int) {
  claim if (old cycle).owner(slot) == member {
    succeeds and cycle.owner(slot) is none
  } else {
    cycle.owner(slot) == (old cycle).owner(slot)
  }

  cycle.leave(member)
}

// After a change, the member comes within its new gap, and everyone else has just the slots they
// had.
pub fn changing_harms_nobody(edit cycle: Cycle, member: Int, gap: Int, now: Int, slot: Int) {
  claim if succeeds { comes_within(cycle, member, slot, gap) }
  claim every other: Size {
    other == member or (cycle.owner(slot) == other) == ((old cycle).owner(slot) == other)
  }

  cycle.change_gap(member, gap, now)
  proof comes_within_period(cycle, member, slot, gap)
}

// After a move, the member has just the slots of its new turn, and the answer leads to the first of
// them. Everyone else has just the slots they had.
pub fn moving_harms_nobody(
  edit cycle: Cycle,
  member: Int,
  offset: Int,
  now: Int,
  slot: Int,
) -> Int {
  claim if succeeds and (old cycle).turn_of(member) is some(turn) {
    (cycle.owner(slot) == member) == (slot.floor_mod(turn.period) == offset)
      and 0 <= result < turn.period
      and (now + result).floor_mod(turn.period) == offset
  }

  claim every other: Size {
    other == member or (cycle.owner(slot) == other) == ((old cycle).owner(slot) == other)
  }

  cycle.move(member, offset, now)
}

pub type Event = serve | admit(Int) | leave(Int) | change((Int, Int)) | move((Int, Int))

// Runs a cycle from slot `start`, and returns the slot it reaches without serving the member. If
// the member was due at some slot, it's never passed over, whoever joins, leaves or changes
// meanwhile, and whoever else moves.
pub fn no_changes_delay_a_turn(
  edit cycle: Cycle,
  events: [Event],
  member: Size,
  start: Int,
  due: Int,
) -> Int {
  proved require start <= due, cycle.owner(due) == member

  claim result <= due

  var now = start
  proof is_due_by_owned_slot(cycle, member, start, due)
  for event in events {
    // The member's next turn is still no later than the one that it was promised.
    invariant is_due_by(cycle, member, now, due)

    match event {
      :serve => {
        if cycle.owner(now) == member { break }
        proof is_still_due_by(cycle, member, now, due)
        now += 1
      }
      :admit(gap) => _ = cycle.admit(gap) catch _ { continue }
      :leave(leaver) => if leaver != member {
        cycle.leave(leaver) catch _ { continue }
      }
      :change((changer, gap)) => cycle.change_gap(changer, gap, now) catch _ { continue }
      :move((mover, offset)) => if mover != member {
        _ = cycle.move(mover, offset, now) catch _ { continue }
      }
    }
  }

  now
}

pub type Fault = missed_deadline | needless_wait

// Runs a cycle from slot `start`, and keeps a member's deadline by hand, from the gaps that it asks
// for and the slots that it's served. However it and the others move or change, it never misses
// that deadline, and a move is only told to wait if it would have.
//
// Each event comes with an arbitrary slot. If that's stale, which means that it's below the slot of
// a change or a move that this run has made, it's given by mistake in place of the current one.
// Otherwise the current one is given, since the cycle can't notice any other wrong slot.
pub fn moves_keep_the_gap(
  edit cycle: Cycle,
  events: [(Event, Int)],
  member: Size,
  first_gap: Int,
  start: Int,
) -> Fault? {
  proved require cycle.has_joined_with(member, first_gap), start + events.size <= Int.max_value()

  claim result is none

  first = cycle.turn_of(member) else never
  var now = start, gap = first_gap, last_accepted = Int.min_value()
  var due = i128(start) + first.wait_from(start) - first.period + gap
  proof cycles.deadline_starts(cycle, member, gap, now)
  for at, (event, arbitrary_slot) in events {
    invariant cycle.has_deadline(member, gap, now, due) and now <= start + at
    invariant last_accepted <= cycle.remembered_slot()

    is_stale = arbitrary_slot < last_accepted
    slot = if is_stale { arbitrary_slot } else { now }
    match event {
      :serve => {
        proof cycles.deadline_follows(cycle, member, gap, now, due)
        if cycle.owner(now) == member { due = i128(now) + gap }
        now += 1
        if now > due { return :missed_deadline }
      }
      :admit(new_gap) => _ = cycle.admit(new_gap) catch _ { continue }
      :leave(leaver) => if leaver != member {
        cycle.leave(leaver) catch _ { continue }
      }
      :change((changer, new_gap)) => {
        cycle.change_gap(changer, new_gap, slot) catch _ { continue }
        last_accepted = slot
        if changer == member {
          gap = new_gap
          due = min(due, i128(now) + gap - 1)
        }
      }
      :move((mover, offset)) => {
        before = cycle.turn_of(mover)
        _ = cycle.move(mover, offset, slot) catch e {
          if mover == member and e is :not_yet(_) and before is some(turn) {
            if i128(now) + Turn { ..turn, offset }.wait_from(now) <= due { return :needless_wait }
          }

          continue
        }

        if before?.offset != offset { last_accepted = slot }
      }
    }
  }

  none
}

// A member that's told "not yet" gets its change if it asks again after the wait. A slot a whole
// number of cycles away will do as well, so long as it hasn't gone back.
pub fn waiting_is_enough(edit cycle: Cycle, member: Int, gap: Int, slot: Int, later: Int) {
  claim if later >= slot or later >= (old cycle).remembered_slot() { succeeds }

  cycle.change_gap(member, gap, slot) catch e {
    if e is :not_yet(wait) and (i128(slot) + wait - later) % cycle.length == 0 {
      proof wait_is_longest_after_turn(cycle, member, slot, later)
      cycle.change_gap(member, gap, later)
    }
  }
}

// The same goes for a move.
pub fn waiting_is_enough_to_move(
  edit cycle: Cycle,
  member: Int,
  offset: Int,
  slot: Int,
  later: Int,
) {
  claim if later >= slot or later >= (old cycle).remembered_slot() { succeeds }

  _ = cycle.move(member, offset, slot) catch e {
    if e is :not_yet(wait) and (i128(slot) + wait - later) % cycle.length == 0 {
      proof wait_is_longest_after_turn(cycle, member, slot, later)
      _ = cycle.move(member, offset, later)
    }
  }
}

// Another order of the gaps gets the same kind of answer. If that's a cycle, it has the same
// series, and each gap has the same period.
pub proof fn order_changes_no_period(gaps: [Int], reordered: [Int]) {
  require is_permutation(gaps, reordered)

  claim (plan(gaps) succeeds) == (plan(reordered) succeeds)
  claim (plan(gaps) fails :overloaded) == (plan(reordered) fails :overloaded)
  claim (plan(gaps) fails :not_found) == (plan(reordered) fails :not_found)
  claim if plan(gaps) returns a and plan(reordered) returns b {
    a.base() == b.base() and every i, gap in gaps {
      every j, other in reordered { gap != other or a.turns[i]?.period == b.turns[j]?.period }
    }
  }

  demand.exceeds_in_any_order(gaps, reordered)

  // A base that fits either order fits the other, so neither plan can succeed alone.
  if plan(gaps) returns a { bases.fits_in_any_order(gaps, reordered, a.base()) }
  if plan(reordered) returns b {
    bases.fits_in_any_order(gaps, reordered, b.base())
    if plan(gaps) returns a {
      bases.chosen_in_any_order(gaps, reordered, Int.max_value(), a.base(), b.base())
    }
  }
}

spec fn comes_within(cycle: Cycle, member: Int, start: Int, gap: Int) -> Bool {
  any ahead in 0..gap {
    cycle.owner((start + ahead).floor_mod(cycle.length)) == member
  }
}

spec fn is_due_by(cycle: Cycle, member: Size, now: Int, due: Int) -> Bool {
  Int.min_value() <= now <= Int.max_value()
    and cycle.turn_of(member) is some(turn)
    and now + turn.wait_from(now) <= due
}
