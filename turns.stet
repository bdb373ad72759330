// Builds a repeating cycle of slots in which every member comes around within its own gap.
//
//     cycle = turns.plan([2, 5, 9])
//     cycle.owner(slot)  // The member's position in that list, or none if the slot is spare.
//
// A gap is the longest allowed distance from one turn to the next, so a gap of 1 means every slot.

pub module

must only panic explicitly

import ./bases
import ./cycle as cycles
import ./demand
import ./run
import ./series { rounded }
import ./turn as turn_rules

pub type Cycle = cycles.Cycle
pub type Turn = turn_rules.Turn
pub type Run = run.Run
pub type AdmitError = cycles.AdmitError

pub type PlanError =
  // This member's gap is 0 or negative. It's the first such.
  | gap_below_one(Size)
  // The shares total more than all the slots, so no schedule exists.
  | overloaded
  // The shares fit, but not once they're rounded. Another method may or may not find a schedule.
  | not_found

PlanError is Shown {
  fn text(self) -> Text {
    match self {
      :gap_below_one(member) => "member {member} has a gap below 1"
      :overloaded => "the members need more than all of the slots"
      :not_found =>
        "no schedule was found, though the members don't need more than all of the slots"
    }
  }
}

// Returns a cycle in which member i comes around at least once in every `gaps[i]` slots. It always
// finds one if the shares, 1/gap each, total a half or less, and often when they total more. Of
// all the doubling series, it uses the one that leaves the largest share spare.
pub fn plan(gaps: [Int]) -> Cycle fails PlanError uses nothing {
  claim (fails :gap_below_one(_)) == not demand.are_valid(gaps)
  claim if fails :gap_below_one(member) {
    member < gaps.size and gaps[member] < 1 and demand.are_valid(gaps[..member])
  }

  claim (fails :overloaded) == (demand.are_valid(gaps) and demand.exceeds_all_slots(gaps))
  claim if demand.are_valid(gaps) and demand.is_half_or_less(gaps) { succeeds }
  claim if fails :not_found {
    every base: Int { not bases.fits(base, gaps) }
  }

  claim if succeeds { bases.is_chosen(result.base(), gaps) }
  claim if succeeds { result.turns.size == gaps.size }
  claim if succeeds {
    every member, gap in gaps {
      result.turns[member].period == rounded(result.base(), gap) <= gap
    }
  }

  claim if succeeds {
    result.length == 1 or any gap in gaps { result.length <= gap }
  }

  claim terminates
  claim never panics except ["deep recursion"]

  if gaps.find_where(gap => gap < 1) is some(member) { fail :gap_below_one(member) }
  if demand.is_overloaded(gaps) { fail :overloaded }
  base = bases.choose(gaps) else fail :not_found

  var cycle = cycles.empty(base)
  for member, gap in gaps {
    invariant cycle.base() == base and cycle.room() >= bases.load(base, gaps[member..])
    invariant cycle.turns.size == member

    _ = cycle.admit(gap) catch _ { never }
  }

  cycle
}
