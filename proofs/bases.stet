// The lemmas behind the choice of a base.
//
// Keep each `require` that only says that a number fits in an Int. A proof's numbers have no limit,
// and though the prover may infer one here, it may not in the release of an importing program.

part of bases

// Shares that total a half or less fit on any base that isn't longer than a gap.
pub proof fn half_fits(base: Int, gaps: [Int]) {
  require base >= 1, every gap in gaps { base <= gap <= Int.max_value() }

  claim if demand.is_half_or_less(gaps) { fits(base, gaps) }

  demand.common_span_is_multiple(gaps)
  rounding_at_most_doubles(base, gaps, demand.common_span(gaps))
}

proof fn rounding_at_most_doubles(base: Int, gaps: [Int], span: Int) {
  require base >= 1, every gap in gaps { base <= gap <= Int.max_value() }
  require demand.is_multiple_of_all(span, gaps)

  claim load(base, gaps) * span <= 2 * demand.slots_needed(gaps, span) * base * lane_weight

  if gaps.last() is some(last) {
    rounding_at_most_doubles(base, gaps[..gaps.size - 1], span)
    series.doublings_round(base, last)
    prove weight(base, last) * span <= 2 * (span / last) * base * lane_weight
  }
}

proof fn smaller_share_beats_range(
  better: Trial,
  trial: Trial,
  gaps: [Int],
  ready_gap: Int,
  low: Int,
  high: Int,
) {
  require low >= 0, beats_range(trial, gaps, ready_gap, low, high)
  require better.load * trial.base < trial.load * better.base

  claim beats_range(better, gaps, ready_gap, low, high)

  prove every base in low + 1..=high {
    start_of(base) > ready_gap or better.load * base < load(base, gaps) * better.base
  }
}

proof fn larger_share_overflows(trial: Trial, base: Int, total: Int) {
  require base >= 1, trial.load > trial.base * lane_weight, trial.load * base <= total * trial.base

  claim total > base * lane_weight
}

// A base has the savings of the steps that were taken to reach it, and of any others that tie.
proof fn saved_between(steps: [Step], taken: Int, base: Int) {
  require is_descending(steps), 0 <= taken <= steps.size
  require taken == 0 or base <= steps[taken - 1].base

  claim saved_on(base, steps) >= steps[..taken].sum(step => step.saving)
  claim if taken == steps.size or steps[taken].base < base {
    saved_on(base, steps) == steps[..taken].sum(step => step.saving)
  }
}

proof fn doubled_base_doubles_load(base: Int, gaps: [Int]) {
  require base >= 1, every gap in gaps { 2 * base <= gap <= Int.max_value() }

  claim load(2 * base, gaps) == 2 * load(base, gaps)

  prove every gap in gaps { weight(2 * base, gap) == 2 * weight(base, gap) } by {
    series.doubled_base_doubles_weight(base, gap)
  }
}

proof fn beats_lower_bases(best: Trial, shortest: Int, gaps: [Int], ready_gap: Int, base: Int) {
  require 1 <= base <= shortest <= Int.max_value()
  require every gap in gaps { shortest <= gap <= Int.max_value() }
  require start_of(base) <= ready_gap, beats_range(best, gaps, ready_gap, shortest / 2, shortest)
  decreases shortest - base

  claim best.load * base <= load(base, gaps) * best.base
  claim if rounded(base, shortest) > best.base { best.load * base < load(base, gaps) * best.base }

  if base <= shortest / 2 {
    series.doubled_base_doubles_weight(base, shortest)
    doubled_base_doubles_load(base, gaps)
    beats_lower_bases(best, shortest, gaps, ready_gap, 2 * base)
  }
}

pub proof fn fits_in_any_order(gaps: [Int], reordered: [Int], base: Int) {
  require is_permutation(gaps, reordered)

  claim load(base, gaps) == load(base, reordered)
  claim fits(base, gaps) == fits(base, reordered)
}

// The rules leave no freedom in the choice, and none of them looks at the order of the gaps.
pub proof fn chosen_in_any_order(gaps: [Int], reordered: [Int], ready_gap: Int, a: Int, b: Int) {
  require is_permutation(gaps, reordered),
    is_chosen(a, gaps, ready_gap),
    is_chosen(b, reordered, ready_gap)

  claim a == b

  fits_in_any_order(gaps, reordered, a)
  fits_in_any_order(gaps, reordered, b)

  // Each is as good as the other, so they tie, and both give the shortest gap the same period.
  prove load(a, gaps) * b == load(b, gaps) * a
  if gaps.min() is some(shortest) { series.odd_bases_never_meet(a, b, shortest) }
}
