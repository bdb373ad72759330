// Lemmas about runs, and about counting their slots.
//
// Keep each `require` that only says that a number fits in an Int. A proof's numbers have no limit,
// and though the prover may infer one here, it may not in the release of an importing program.

part of run

pub proof fn are_apart_or_share_a_turn(a: Run, b: Run) {
  claim are_apart(a, b) or any turn: Turn { a.holds(turn) and b.holds(turn) }

  later = if a.offset < b.offset { b.first() } else { a.first() }
  prove are_apart(a, b) or (a.holds(later) and b.holds(later))
}

// Adding up the runs' slots gives the same total as asking how many runs have each slot.
pub proof fn runs_add_up(runs: [Run], length: Int) {
  require 0 <= length <= Int.max_value(), every run in runs { length % run.period == 0 }

  claim runs.sum(run => run.slots_in(length))
    == range_list(0, length).sum(slot => runs.count(run => run.has(slot)))

  if runs.last() is some(last) {
    runs_add_up(runs[..runs.size - 1], length)
    slots_before(last, length / last.period, 0)
  }
}

// This is `has` for a proof's numbers, which needn't fit in an Int.
spec fn Run.has_unbounded(self, slot: Int) -> Bool {
  @offset <= slot.floor_mod(@period) < @offset + @count
}

// Counts a run's slots in some whole periods and a part of the next.
proof fn slots_before(run: Run, periods: Int, rest: Int) {
  require periods >= 0, 0 <= rest <= run.period
  decreases (periods, rest)

  claim range_list(0, periods * run.period + rest).count(slot => run.has_unbounded(slot))
    == periods * run.count + (rest - run.offset).clamp(0, run.count)

  if rest > 0 {
    slots_before(run, periods, rest - 1)
  } else if periods > 0 {
    slots_before(run, periods - 1, run.period)
  }
}
