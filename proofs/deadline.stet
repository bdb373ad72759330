// Lemmas about how a deadline starts, and how it follows the slots.
//
// Keep each `require` that only says that a number fits in an Int. A proof's numbers have no limit,
// and though the prover may infer one here, it may not in the release of an importing program.

part of deadline

// A new member counts as having been served one period before its first turn.
pub proof fn starts_a_period_back(deadline: Deadline, turn: Turn, gap: Int, now: Int) {
  require deadline.is_met_by(turn), deadline.is_new(turn, gap)
  require Int.min_value() <= now <= Int.max_value()

  claim deadline.is_at(turn, gap, now, now + turn.wait_from(now) - turn.period + gap)
}

// Serving the member gives it a whole gap again, and any other slot leaves its deadline alone.
pub proof fn follows_the_slots(deadline: Deadline, turn: Turn, gap: Int, now: Int, due: Int) {
  require deadline.is_at(turn, gap, now, due), now < Int.max_value()

  claim deadline.is_at(turn, gap, now + 1, if turn.has(now) { now + gap } else { due })

  if now - deadline.since <= turn.wait_from(deadline.since) {
    turn_rules.wait_counts_down(turn, deadline.since, now)
  }

  prove turn.wait_from(now + 1)
    == if turn.has(now) { turn.period - 1 } else { turn.wait_from(now) - 1 }
}
