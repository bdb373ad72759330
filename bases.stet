// Chooses the base of the doubling series that the gaps are rounded down to.

import ./demand
import ./series { lane_weight, weigh, weight }

// The total weight of the members on a base.
pub spec fn load(base: Int, gaps: [Int]) -> Int { gaps.sum(gap => weight(base, gap)) }

// Whether every gap can be rounded down to this base's series, and all still fit in its lanes.
pub spec fn fits(base: Int, gaps: [Int]) -> Bool {
  base >= 1 and (every gap in gaps { base <= gap }) and load(base, gaps) <= base * lane_weight
}

// Returns a base that the members fit on, or none if it finds none.
pub fn choose(gaps: [Int]) -> Int? {
  require gaps.all(gap => gap >= 1)

  claim if result is some(base) { fits(base, gaps) }
  claim if demand.is_half_or_less(gaps) { result is not none }

  shortest = gaps.min() else return 1
  proof half_fits(shortest, gaps)
  if total_weight(shortest, gaps) <= i128(shortest) * lane_weight { shortest } else { none }
}

fn total_weight(base: Int, gaps: [Int]) -> i128 {
  require base >= 1, gaps.all(gap => gap >= base)

  claim result == load(base, gaps)
  claim 0 <= result <= gaps.size * lane_weight

  var total: i128 = 0
  for at, gap in gaps {
    invariant total == load(base, gaps[..at]) and 0 <= total <= at * lane_weight

    total += weigh(base, gap)
  }

  total
}

// Shares that total a half or less fit on any base that isn't longer than a gap.
proof fn half_fits(base: Int, gaps: [Int]) {
  require base >= 1, every gap in gaps { base <= gap <= Int.max_value() }

  claim if demand.is_half_or_less(gaps) { fits(base, gaps) }

  demand.common_span_is_multiple(gaps)
  rounding_at_most_doubles(base, gaps, demand.common_span(gaps))
}

proof fn rounding_at_most_doubles(base: Int, gaps: [Int], span: Int) {
  require base >= 1, every gap in gaps { base <= gap <= Int.max_value() }
  require demand.is_multiple_of_all(span, gaps)

  claim load(base, gaps) * span <= 2 * demand.slots_needed(gaps, span) * base * lane_weight

  if gaps.last() is some(last) {
    rounding_at_most_doubles(base, gaps[..gaps.size - 1], span)
    series.doublings_round(base, last)
    prove weight(base, last) * last <= 2 * base * lane_weight
    prove weight(base, last) * span <= 2 * (span / last) * base * lane_weight
  }
}
