// Spare slots are reported as runs, which can be counted without visiting their slots.

import ./turn { Turn }

// `count` slots in a row from `offset`, which come again every `period` slots.
pub data Run { offset: Int, count: Int, period: Int }
  where 0 <= offset < period, 1 <= count <= period - offset

pub fn Run.has(self, slot: Int) -> Bool { @offset <= slot.floor_mod(@period) < @offset + @count }

internal fn Run.first(self) -> Turn { Turn { offset: @offset, period: @period } }

// A run is made of one turn for each of its offsets.
pub spec fn Run.holds(self, turn: Turn) -> Bool {
  turn.period == @period and @offset <= turn.offset < @offset + @count
}

pub spec fn are_apart(a: Run, b: Run) -> Bool {
  a.period != b.period or a.offset + a.count <= b.offset or b.offset + b.count <= a.offset
}

pub proof fn are_apart_or_share_a_turn(a: Run, b: Run) {
  claim are_apart(a, b) or any turn: Turn { a.holds(turn) and b.holds(turn) }

  later = if a.offset < b.offset { b.first() } else { a.first() }
  prove are_apart(a, b) or (a.holds(later) and b.holds(later))
}

pub spec fn are_most_frequent_first(runs: [Run]) -> Bool {
  every i in 0..runs.size {
    every j in 0..i { runs[j].period <= runs[i].period }
  }
}

pub spec fn have_rising_periods(runs: [Run]) -> Bool {
  every i in 0..runs.size {
    every j in 0..i { runs[j].period < runs[i].period }
  }
}

// How many of the slots from 0 to `length - 1` a run has, if its period divides the length.
pub spec fn Run.slots_in(self, length: Int) -> Int {
  claim if length >= 0 { result >= 0 }

  length / @period * @count
}

// Adding up the runs' slots gives the same total as asking how many runs have each slot.
pub proof fn runs_add_up(runs: [Run], length: Int) {
  require 0 <= length <= Int.max_value(), every run in runs { length % run.period == 0 }

  claim runs.sum(run => run.slots_in(length))
    == range_list(0, length).sum(slot => runs.count(run => run.has(slot)))

  if runs.last() is some(last) {
    runs_add_up(runs[..runs.size - 1], length)
    slots_before(last, length / last.period, 0)
  }
}

// This is `has` for a proof's numbers, which needn't fit in an Int.
spec fn Run.covers(self, slot: Int) -> Bool {
  @offset <= slot.floor_mod(@period) < @offset + @count
}

// Counts a run's slots in some whole periods and a part of the next.
proof fn slots_before(run: Run, periods: Int, rest: Int) {
  require periods >= 0, 0 <= rest <= run.period
  decreases (periods, rest)

  claim range_list(0, periods * run.period + rest).count(slot => run.covers(slot))
    == periods * run.count + (rest - run.offset).clamp(0, run.count)

  if rest > 0 {
    slots_before(run, periods, rest - 1)
  } else if periods > 0 {
    slots_before(run, periods - 1, run.period)
  }
}
