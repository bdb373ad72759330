// Spare slots are reported as runs, which can be counted without visiting their slots.

part proofs/run

import ./turn { Turn }

// `count` slots in a row from `offset`, which come again every `period` slots.
pub data Run { offset: Int, count: Int, period: Int }
  where 0 <= offset < period, 1 <= count <= period - offset

pub fn Run.has(self, slot: Int) -> Bool { @offset <= slot.floor_mod(@period) < @offset + @count }

// This is `internal` because the package's users can call any `pub` method of a Run.
internal fn Run.first(self) -> Turn { Turn { offset: @offset, period: @period } }

// A run is made of one turn for each of its offsets.
pub spec fn Run.holds(self, turn: Turn) -> Bool {
  turn.period == @period and @offset <= turn.offset < @offset + @count
}

pub spec fn are_apart(a: Run, b: Run) -> Bool {
  a.period != b.period or a.offset + a.count <= b.offset or b.offset + b.count <= a.offset
}

pub spec fn are_most_frequent_first(runs: [Run]) -> Bool {
  every i in 0..runs.size {
    every j in 0..i { runs[j].period <= runs[i].period }
  }
}

pub spec fn have_rising_periods(runs: [Run]) -> Bool {
  every i in 0..runs.size {
    every j in 0..i { runs[j].period < runs[i].period }
  }
}

// How many of the slots from 0 to `length - 1` a run has, if its period divides the length.
pub spec fn Run.slots_in(self, length: Int) -> Int {
  claim if length >= 0 { result >= 0 }

  length / @period * @count
}
