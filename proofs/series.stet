// Lemmas about rounding a gap down to a series, and about its weight.
//
// Keep each `require` that only says that a number fits in an Int. A proof's numbers have no limit,
// and though the prover may infer one here, it may not in the release of an importing program.

part of series

pub proof fn doublings_round(base: Int, gap: Int) {
  require 1 <= base <= gap <= Int.max_value()

  claim doublings(base, gap) <= 62
  claim rounded(base, gap) == base * (1 << doublings(base, gap))
  claim 1 << doublings(base, gap) <= gap / base < 2 << doublings(base, gap)
  claim weight(base, gap) * rounded(base, gap) == base * lane_weight

  if base <= gap / 2 { doublings_round(base, gap / 2) }
}

// A gap rounds to any period of the series that it's at least, but isn't twice.
pub proof fn rounds_to(base: Int, period: Int, gap: Int) {
  require 1 <= base <= period <= gap < 2 * period, is_in_series(base, period)

  claim rounded(base, gap) == period and weight(base, gap) == weight(base, period)
  claim doublings(base, gap) == doublings(base, period)

  if base < period { rounds_to(base, period / 2, gap / 2) }
}

pub proof fn doubling_halves_weight(base: Int, period: Int) {
  require 1 <= base <= period, 2 * period <= Int.max_value(), is_in_series(base, period)

  claim is_in_series(base, 2 * period)
  claim 2 * weight(base, 2 * period) == weight(base, period)

  doublings_round(base, 2 * period)
}

pub proof fn longer_weighs_less(base: Int, shorter: Int, longer: Int) {
  require 1 <= base <= shorter <= longer <= Int.max_value()

  claim doublings(base, shorter) <= doublings(base, longer)
  claim 1 <= weight(base, longer) <= weight(base, shorter) <= lane_weight

  doublings_round(base, longer)
  if base <= shorter / 2 { longer_weighs_less(base, shorter / 2, longer / 2) }
}

// A period of the series that's too long for a gap has at most half of that gap's weight.
pub proof fn too_long_weighs_half(base: Int, gap: Int, period: Int) {
  require 1 <= base <= gap < period <= Int.max_value(), is_in_series(base, period)

  claim doublings(base, gap) < doublings(base, period)
  claim 2 * weight(base, period) <= weight(base, gap)

  if base <= gap / 2 { too_long_weighs_half(base, gap / 2, period / 2) }
}

pub proof fn shorter_is_at_most_half(base: Int, shorter: Int, longer: Int) {
  require 1 <= base, shorter < longer, is_in_series(base, shorter), is_in_series(base, longer)

  claim longer % 2 == 0 and is_in_series(base, longer / 2) and base <= shorter <= longer / 2
}

pub proof fn rounds_into_series(base: Int, gap: Int) {
  require base >= 1

  claim is_in_series(base, rounded(base, gap))

  if base <= gap / 2 { rounds_into_series(base, gap / 2) }
}

pub proof fn rounds_no_lower(base: Int, period: Int, gap: Int) {
  require base >= 1, period <= gap, is_in_series(base, period)

  claim base <= period <= rounded(base, gap)

  if base < period { rounds_no_lower(base, period / 2, gap / 2) }
}

pub proof fn shorter_divides_longer(base: Int, shorter: Int, longer: Int) {
  require 1 <= base, shorter <= longer, is_in_series(base, shorter), is_in_series(base, longer)

  claim longer % shorter == 0

  if shorter < longer {
    if shorter > longer / 2 { rounds_to(base, shorter, longer) }
    shorter_divides_longer(base, shorter, longer / 2)
  }
}

// Doubling the base gives the same periods, in twice as many lanes.
pub proof fn doubled_base_doubles_weight(base: Int, gap: Int) {
  require 1 <= base, 2 * base <= gap <= Int.max_value()

  claim doublings(base, gap) == doublings(2 * base, gap) + 1
  claim rounded(2 * base, gap) == rounded(base, gap)
  claim weight(2 * base, gap) == 2 * weight(base, gap)

  doublings_round(base, gap)
  if 2 * base <= gap / 2 { doubled_base_doubles_weight(base, gap / 2) }
}

// Lowering the base by less than half gains a gap one more doubling, or none.
pub proof fn lower_base_gains_one(base: Int, lower: Int, gap: Int) {
  require 1 <= lower <= base <= gap <= Int.max_value(), base < 2 * lower

  claim doublings(lower, gap)
    == doublings(base, gap) + Int(lower <= (gap >> doublings(base, gap)) / 2)
  claim (gap >> doublings(base, gap)) / 2 < base

  if base <= gap / 2 { lower_base_gains_one(base, lower, gap / 2) }
}

// Series that start at different odd numbers have no period in common.
pub proof fn odd_bases_never_meet(a: Int, b: Int, gap: Int) {
  require 1 <= a <= gap, 1 <= b <= gap, a % 2 == 1, b % 2 == 1

  claim if rounded(a, gap) == rounded(b, gap) { a == b }

  if max(a, b) <= gap / 2 { odd_bases_never_meet(a, b, gap / 2) }
}
