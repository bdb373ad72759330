// Builds a repeating cycle of slots in which every member comes around within its own gap.
//
//     cycle = turns.plan([2, 5, 9])
//     cycle.owner(slot)  // The member's position in that list, or none if the slot is spare.
//
// A gap is the longest allowed distance from one turn to the next, so a gap of 1 means every slot.

pub module

must only panic explicitly

import sorted
import ./bases
import ./cycle as cycles
import ./demand
import ./refusals
import ./run
import ./series { lane_weight, rounded, start_of }
import ./turn as turn_rules

pub type Cycle = cycles.Cycle
pub type Turn = turn_rules.Turn
pub type Run = run.Run
pub type AdmitError = refusals.AdmitError
pub type LeaveError = refusals.LeaveError
pub type ChangeError = refusals.ChangeError
pub type MoveError = refusals.MoveError

pub type PlanError =
  // This member's gap is 0 or negative. It's the first such.
  | gap_below_one(Size)
  // The shares total more than all the slots, so no schedule exists.
  | overloaded
  // The shares fit, but not once they're rounded. Another method may or may not find a schedule.
  | not_found

PlanError is Shown {
  fn text(self) -> Text {
    match self {
      :gap_below_one(member) => "member {member} has a gap below 1"
      :overloaded => "the members need more than all of the slots"
      :not_found =>
        "no schedule was found, though the members don't need more than all of the slots"
    }
  }
}

// The gap that a plan has to be ready for is 0 or negative.
pub type ReadyError = | ready_gap_below_one

ReadyError is Shown {
  fn text(self) -> Text { "the gap to be ready for has to be at least 1" }
}

// Returns a cycle in which member i comes around at least once in every `gaps[i]` slots. It always
// finds one if the shares, 1/gap each, total a half or less, and often when they total more. Of
// all the doubling series, it uses the one that leaves the largest share spare.
pub fn plan(gaps: [Int]) -> Cycle fails PlanError uses nothing {
  claim (fails :gap_below_one(_)) == not demand.are_valid(gaps)
  claim if fails :gap_below_one(member) {
    member < gaps.size and gaps[member] < 1 and demand.are_valid(gaps[..member])
  }

  claim (fails :overloaded) == (demand.are_valid(gaps) and demand.exceeds_all_slots(gaps))
  claim if demand.are_valid(gaps) and demand.is_half_or_less(gaps) { succeeds }
  claim if fails :not_found {
    every base: Int { not bases.fits(base, gaps) }
  }

  claim if succeeds { bases.is_chosen(result.base(), gaps, Int.max_value()) }
  claim if succeeds { result.turns.size == gaps.size and result.is_packed() }
  claim if succeeds { result.remembered_slot() == Int.min_value() }
  claim if succeeds {
    every member, gap in gaps {
      result.turns[member] is some(turn) and turn.period == rounded(result.base(), gap) <= gap
    }
  }

  claim if succeeds {
    every member, gap in gaps { result.has_joined_with(member, gap) }
  }

  claim if succeeds {
    result.length == 1 or any gap in gaps { result.length <= gap }
  }

  claim terminates
  claim never panics except ["deep recursion", sorted.SortedMap.count_one_more]

  plan_ready_for(gaps, Int.max_value()) catch ReadyError(_) { never }
}

// Plans as `plan` does, but only on a series that starts at or below `ready_gap`. Until someone
// leaves, changes or moves, a newcomer with at least that gap always gets in if all the shares,
// with its own, total a half or less.
pub fn plan_ready_for(gaps: [Int], ready_gap: Int) -> Cycle fails PlanError | ReadyError
    uses nothing {
  spec is_valid = ready_gap >= 1 and demand.are_valid(gaps)

  claim (fails :ready_gap_below_one) == (ready_gap < 1)
  claim (fails :gap_below_one(_)) == (ready_gap >= 1 and not demand.are_valid(gaps))
  claim if fails :gap_below_one(member) {
    member < gaps.size and gaps[member] < 1 and demand.are_valid(gaps[..member])
  }

  claim (fails :overloaded) == (is_valid and demand.exceeds_all_slots(gaps))
  claim if is_valid and demand.is_half_or_less(gaps) { succeeds }
  claim if fails :not_found {
    every base: Int { start_of(base) > ready_gap or not bases.fits(base, gaps) }
  }

  claim if succeeds { bases.is_chosen(result.base(), gaps, ready_gap) }
  claim if succeeds {
    result.room() == result.base() * lane_weight - bases.load(result.base(), gaps)
  }

  claim if succeeds { result.turns.size == gaps.size and result.is_packed() }
  claim if succeeds { result.remembered_slot() == Int.min_value() }
  claim if succeeds {
    every member, gap in gaps {
      result.turns[member] is some(turn) and turn.period == rounded(result.base(), gap) <= gap
    }
  }

  claim if succeeds {
    every member, gap in gaps { result.has_joined_with(member, gap) }
  }

  claim if succeeds {
    result.length == 1 or any gap in gaps { result.length <= gap }
  }

  claim terminates
  claim never panics except ["deep recursion", sorted.SortedMap.count_one_more]

  if ready_gap < 1 { fail :ready_gap_below_one }
  if gaps.find_where(gap => gap < 1) is some(member) { fail :gap_below_one(member) }
  if demand.is_overloaded(gaps) { fail :overloaded }
  base = bases.choose(gaps, ready_gap) else fail :not_found

  var cycle = cycles.empty(base, gaps.size)
  for member, gap in gaps {
    invariant cycle.base() == base and cycle.room() >= bases.load(base, gaps[member..])
    invariant cycle.turns.size == member and cycle.is_packed()

    _ = cycle.admit(gap) catch _ { never }
  }

  cycle
}
