// Rounds gaps down to the doubling series base, 2 * base, 4 * base and so on.
//
// A base divides the slots into that many *lanes*, which are the turns whose period is the base. A
// member's *weight* is how much of one lane it takes, in units so small that it's a whole number.

part proofs/series

// A base can be doubled at most 62 times within an Int.
pub const lane_weight = 1 << 62

// The longest period of the series that isn't longer than the gap.
pub spec fn rounded(base: Int, gap: Int) -> Int {
  decreases max(gap, 0)
  claim if 1 <= base <= gap { base <= result <= gap < 2 * result }

  if 1 <= base <= gap / 2 { 2 * rounded(base, gap / 2) } else { base }
}

pub spec fn is_in_series(base: Int, period: Int) -> Bool { rounded(base, period) == period }

// How many times the base is doubled to reach the rounded gap.
pub spec fn doublings(base: Int, gap: Int) -> Int {
  decreases max(gap, 0)
  claim result >= 0

  if 1 <= base <= gap / 2 { 1 + doublings(base, gap / 2) } else { 0 }
}

pub spec fn weight(base: Int, gap: Int) -> Int { lane_weight >> doublings(base, gap) }

// The odd number that a period's series starts at.
pub spec fn start_of(period: Int) -> Int {
  decreases max(period, 0)
  claim if period >= 1 { 1 <= result <= period }

  if period >= 2 and period % 2 == 0 { start_of(period / 2) } else { period }
}

// Returns the highest base, up to `top`, whose series starts at or below `ready_gap`.
pub fn highest_ready_base(top: Int, ready_gap: Int) -> Int {
  require top >= 0, ready_gap >= 1
  decreases top

  claim 0 <= result <= top and start_of(result) <= ready_gap
  claim if top >= 1 { top / 2 < result }
  claim every base in result + 1..=top { start_of(base) > ready_gap }

  if top <= ready_gap { top } else { max(ready_gap, 2 * highest_ready_base(top / 2, ready_gap)) }
}

pub fn count_doublings(base: Int, gap: Int) -> Int {
  require 1 <= base <= gap

  claim result == doublings(base, gap)
  claim 0 <= result <= 62

  proof doublings_round(base, gap)
  (gap / base).bit_width() - 1
}

pub fn weigh(base: Int, gap: Int) -> Int {
  require 1 <= base <= gap

  claim result == weight(base, gap)
  claim 1 <= result <= lane_weight

  lane_weight >> count_doublings(base, gap)
}
