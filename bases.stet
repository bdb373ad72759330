// Chooses the base of the doubling series that the gaps are rounded down to.
//
// A base and its double give the same periods, so only those above half of the shortest gap have to
// be tried. As the base comes down through that range, each member's weight halves at one point at
// most, and between those points a lower base only has fewer lanes. So one sweep over the points
// finds the best of all bases, however long the gaps are.
//
// A base only competes if it's *ready*, which means that its series starts at or below `ready_gap`.

part proofs/bases

import ./demand
import ./series {
  count_doublings, highest_ready_base, lane_weight, rounded, start_of, weigh, weight,
}

// The total weight of the members on a base.
pub spec fn load(base: Int, gaps: [Int]) -> Int { gaps.sum(gap => weight(base, gap)) }

// Whether every gap can be rounded down to this base's series, and all still fit in its lanes.
pub spec fn fits(base: Int, gaps: [Int]) -> Bool {
  base >= 1 and (every gap in gaps { base <= gap }) and load(base, gaps) <= base * lane_weight
}

// Whether no other ready base would take a smaller share of the slots.
pub spec fn is_best(base: Int, gaps: [Int], ready_gap: Int) -> Bool {
  every other: Int {
    if start_of(other) <= ready_gap and fits(other, gaps) {
      load(base, gaps) * other <= load(other, gaps) * base
    }
  }
}

// Whether no ready base that takes the same share would give the shortest gap a longer period.
pub spec fn wins_ties(base: Int, gaps: [Int], ready_gap: Int) -> Bool {
  shortest = gaps.min() else return base == 1
  every other in 1..=shortest {
    if start_of(other) <= ready_gap and load(base, gaps) * other == load(other, gaps) * base {
      rounded(other, shortest) <= rounded(base, shortest)
    }
  }
}

pub spec fn is_chosen(base: Int, gaps: [Int], ready_gap: Int) -> Bool {
  base % 2 == 1
    and base <= ready_gap
    and fits(base, gaps)
    and is_best(base, gaps, ready_gap)
    and wins_ties(base, gaps, ready_gap)
}

// Returns the odd, ready base that leaves the largest share spare, or none if no ready base fits.
//
// This is `internal` because a `proved require` on a `pub` function would make the release of every
// program that imports the package prove its claims again.
internal fn choose(gaps: [Int], ready_gap: Int) -> Int? {
  require ready_gap >= 1
  proved require demand.are_valid(gaps)

  claim if result is some(base) { is_chosen(base, gaps, ready_gap) }
  claim if result is none {
    every base: Int { start_of(base) > ready_gap or not fits(base, gaps) }
  }

  claim if demand.is_half_or_less(gaps) { result is not none }

  shortest = gaps.min() else return 1
  best = sweep(shortest, gaps, ready_gap)
  proof half_fits(best.base, gaps)
  prove every other in 1..=shortest {
    if start_of(other) <= ready_gap { best.load * other <= load(other, gaps) * best.base }
  } by {
    beats_lower_bases(best, shortest, gaps, ready_gap, other)
  }

  if best.load > i128(best.base) * lane_weight {
    // If the smallest share is more than all the slots, so is every other.
    prove every other in 1..=shortest {
      if start_of(other) <= ready_gap { load(other, gaps) > other * lane_weight }
    } by {
      larger_share_overflows(best, other, load(other, gaps))
    }

    return none
  }

  // Half the base gives the members the same periods, and lets a newcomer have a shorter one.
  var base = best.base
  while base % 2 == 0 {
    invariant 1 <= base <= shortest and load(base, gaps) * best.base == best.load * base
    invariant rounded(base, shortest) == best.base and start_of(base) <= ready_gap

    proof doubled_base_doubles_load(base / 2, gaps)
    proof series.doubled_base_doubles_weight(base / 2, shortest)
    base /= 2
  }

  prove every other in 1..=shortest {
    if start_of(other) <= ready_gap and load(base, gaps) * other == load(other, gaps) * base {
      rounded(other, shortest) <= best.base
    }
  } by {
    beats_lower_bases(best, shortest, gaps, ready_gap, other)
  }

  base
}

// A base with the members' load on it. The share of the slots that they take is load / base.
type Trial { base: Int, load: i128 } where base >= 1, load >= 0

// The products of a cross multiplication could overflow, so the whole parts are compared first.
fn Trial.takes_less_than(self, other: Trial) -> Bool {
  claim result == (@load * other.base < other.load * @base)

  whole = @load / @base
  other_whole = other.load / other.base
  if whole != other_whole { return whole < other_whole }
  @load % @base * other.base < other.load % other.base * @base
}

// On this base and below, one member weighs `saving` less than it does on the shortest gap.
type Step { base: Int, saving: Int } where saving >= 0

fn step_for(shortest: Int, gap: Int) -> Step {
  require 1 <= shortest <= gap

  Step { base: (gap >> count_doublings(shortest, gap)) / 2, saving: weigh(shortest, gap) / 2 }
}

// Returns the steps from the highest base down, each at the first ready base that has its saving.
fn steps_below(shortest: Int, gaps: [Int], ready_gap: Int) -> List<Step> {
  require ready_gap >= 1
  proved require shortest >= 1, every gap in gaps { gap >= shortest }

  claim every step in result {
    shortest / 2 < step.base <= shortest and start_of(step.base) <= ready_gap
  }

  claim is_descending(result)
  claim every base in shortest / 2 + 1..=shortest {
    start_of(base) > ready_gap or load(base, gaps) == load(shortest, gaps) - saved_on(base, result)
  }

  var steps = List<Step>()
  for at, gap in gaps {
    invariant every base in shortest / 2 + 1..=shortest {
      start_of(base) > ready_gap
        or load(base, gaps[..at]) == load(shortest, gaps[..at]) - saved_on(base, steps)
    }

    step = step_for(shortest, gap)
    proof series.lower_base_gains_one(shortest, shortest, gap)
    prove every base in shortest / 2 + 1..=shortest {
      weight(base, gap) == weight(shortest, gap) - if base <= step.base { step.saving } else { 0 }
    } by {
      series.lower_base_gains_one(shortest, base, gap)
      series.doublings_round(base, gap)
    }

    ready_base = highest_ready_base(step.base, ready_gap)
    if ready_base > shortest / 2 { steps.push(Step { ..step, base: ready_base }) }
  }

  steps.sort_by_int(step => -step.base)
  steps
}

// Returns the best ready base above half of the shortest gap. A tie goes to the higher base.
fn sweep(shortest: Int, gaps: [Int], ready_gap: Int) -> Trial {
  require ready_gap >= 1
  proved require shortest >= 1, every gap in gaps { gap >= shortest }

  claim shortest / 2 < result.base <= shortest and result.load == load(result.base, gaps)
  claim start_of(result.base) <= ready_gap
  claim beats_range(result, gaps, ready_gap, shortest / 2, shortest)

  steps = steps_below(shortest, gaps, ready_gap)
  highest = highest_ready_base(shortest, ready_gap)
  var trial = Trial { base: highest, load: total_weight(shortest, gaps) }, best = trial
  for at, step in steps {
    invariant trial.base == if at == 0 { highest } else { steps[at - 1].base }
    invariant trial.load == load(shortest, gaps) - steps[..at].sum(done => done.saving)

    // Partway through steps that tie, a trial's load is too high, but it's never too low.
    invariant shortest / 2 < best.base <= shortest and best.load >= load(best.base, gaps)
    invariant best.load * trial.base <= trial.load * best.base and trial.base <= best.base
    invariant start_of(best.base) <= ready_gap
    invariant beats_range(best, gaps, ready_gap, trial.base, shortest)

    prove every base in step.base + 1..=trial.base {
      start_of(base) > ready_gap or load(base, gaps) == trial.load
    } by {
      saved_between(steps, at, base)
    }

    prove beats_range(best, gaps, ready_gap, step.base, shortest)
    proof saved_between(steps, at + 1, step.base)
    trial = Trial { base: step.base, load: trial.load - step.saving }
    if trial.takes_less_than(best) {
      proof smaller_share_beats_range(trial, best, gaps, ready_gap, step.base, shortest)
      best = trial
    }
  }

  prove every base in shortest / 2 + 1..=trial.base {
    start_of(base) > ready_gap or load(base, gaps) == trial.load
  }

  prove beats_range(best, gaps, ready_gap, shortest / 2, shortest)
  best
}

fn total_weight(base: Int, gaps: [Int]) -> i128 {
  proved require base >= 1, every gap in gaps { gap >= base }

  claim result == load(base, gaps)
  claim 0 <= result <= gaps.size * lane_weight

  var total: i128 = 0
  for at, gap in gaps {
    invariant total == load(base, gaps[..at]) and 0 <= total <= at * lane_weight

    total += weigh(base, gap)
  }

  total
}

spec fn is_descending(steps: [Step]) -> Bool {
  every i in 0..steps.size {
    every j in 0..i { steps[j].base >= steps[i].base }
  }
}

spec fn saved_on(base: Int, steps: [Step]) -> Int {
  steps.sum(step => if base <= step.base { step.saving } else { 0 })
}

// Whether a trial takes no larger a share than any ready base that's above `low` and at most
// `high`, and a smaller share than those of them that are above its own.
spec fn beats_range(trial: Trial, gaps: [Int], ready_gap: Int, low: Int, high: Int) -> Bool {
  every base in low + 1..=high {
    start_of(base) > ready_gap
      or trial.load * base + Int(base > trial.base) <= load(base, gaps) * trial.base
  }
}
