// How long a member can wait for its next turn. Its turn doesn't say, because its gap may be longer
// than its period, and it may last have been served in another place.
//
// The functions here that have a `proved require` can be `internal`, but never `pub`. That would
// make the release of every program that imports the package prove its claims again.

part proofs/deadline

import ./turn as turn_rules { Turn }

// The member's turn was last set at slot `since`, and it could then wait `max_wait` more slots.
pub data Deadline { gap: Int, since: Int, max_wait: Int }

// The deadline of a member that has always had this turn.
internal fn Deadline.new(turn: Turn, gap: Int) -> Deadline {
  proved require turn.period <= gap

  claim result.is_new(turn, gap) and result.is_met_by(turn)

  // The cycle isn't told when a member joins, and `since` can't be above any slot that's given
  // later, which may be any Int. From every slot, the member then counts as having been served one
  // period before its next turn.
  since = Int.min_value()
  Deadline { gap, since, max_wait: turn.wait_from(since) + (gap - turn.period) }
}

// Returns how many slots after `slot` the member has to be served by.
internal fn Deadline.max_wait_from(self, turn: Turn, slot: Int) -> Int {
  proved require @is_met_by(turn), slot >= @since

  claim turn.wait_from(slot) <= result < @gap

  passed = i128(slot) - @since
  has_been_served = passed > turn.wait_from(@since)
  if has_been_served {
    turn.wait_from(slot) + (@gap - turn.period)
  } else {
    @max_wait - Int(passed)
  }
}

// Whether the turn comes in time, and then often enough.
pub spec fn Deadline.is_met_by(self, turn: Turn) -> Bool {
  turn.period <= @gap and turn.wait_from(@since) <= @max_wait < @gap
}

pub spec fn Deadline.is_new(self, turn: Turn, gap: Int) -> Bool {
  @gap == gap
    and @since == Int.min_value()
    and @max_wait == turn.wait_from(@since) + gap - turn.period
}

// Whether, seen from slot `now`, the member has this gap and has to be served by slot `due`.
pub spec fn Deadline.is_at(self, turn: Turn, gap: Int, now: Int, due: Int) -> Bool {
  @is_met_by(turn)
    and @gap == gap
    and @since <= now <= Int.max_value()
    and now + @max_wait_from(turn, now) == due
}
