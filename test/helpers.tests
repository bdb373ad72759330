// Ways to read a cycle slot by slot, which the other tests share.

import turns { Cycle, plan }

pub fn owners(cycle: Cycle) -> List<Size?> {
  List.filled_by(cycle.length, slot => cycle.owner(slot))
}

pub fn spare_slots(cycle: Cycle) -> List<Int> {
  List.filled_by(cycle.length, slot => slot).filter(slot => cycle.owner(slot) is none)
}

// Writes the cycle out and looks at every window of slots, including those that run past its end.
pub fn keeps_gaps(cycle: Cycle, gaps: [Int]) -> Bool {
  slots = owners(cycle)
  gaps.size.all_below(member => slots.size.all_below(start => {
    gaps[member].any_below(ahead => slots[(start + ahead) % slots.size] == member)
  }))
}

test "the check of the gaps notices a wait across the end" { expect not keeps_gaps(plan([4]), [3]) }
