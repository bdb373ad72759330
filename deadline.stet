// How long a member can wait for its next turn. Its turn doesn't say, because its gap may be longer
// than its period, and it may last have been served in another place.

import ./turn { Turn }

// The member's turn was last set at slot `since`, and it could then wait `max_wait` more slots.
pub data Deadline { gap: Int, since: Int, max_wait: Int }

// The deadline of a member that has always had this turn.
pub fn Deadline.new(turn: Turn, gap: Int) -> Deadline {
  proved require turn.period <= gap

  claim result.gap == gap and result.since == Int.min_value() and result.is_met_by(turn)
  claim every slot: Int {
    result.max_wait_from(turn, slot) == turn.wait_from(slot) + gap - turn.period
  }

  since = Int.min_value()
  Deadline { gap, since, max_wait: turn.wait_from(since) + (gap - turn.period) }
}

// Returns how many slots after `slot` the member has to be served by.
pub fn Deadline.max_wait_from(self, turn: Turn, slot: Int) -> Int {
  proved require @is_met_by(turn)

  claim turn.wait_from(slot) <= result < @gap

  // The caller's count has gone back, so there's no telling how long the member has waited.
  if slot < @since { return turn.wait_from(slot) }

  passed = i128(slot) - @since
  has_been_served = passed > turn.wait_from(@since)
  if has_been_served {
    turn.wait_from(slot) + (@gap - turn.period)
  } else {
    @max_wait - Int(passed)
  }
}

// Whether the turn comes in time, and then often enough.
pub spec fn Deadline.is_met_by(self, turn: Turn) -> Bool {
  turn.period <= @gap and turn.wait_from(@since) <= @max_wait < @gap
}
