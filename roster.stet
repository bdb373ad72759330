// Finds a slot's owner, and the longest period in use, without going through the members.
//
// The functions here that have a `proved require` can be `internal`, but never `pub`. That would
// make the release of every program that imports the package prove its claims again.

import ./turn { Turn }

pub type Roster { member_by_turn: Map<Turn, Size>, headcount_by_period: Map<Int, Int> }
  claim every period: Int {
    (@headcount_by_period.get(period) else 0)
      == @member_by_turn.keys().count(turn => turn.period == period)
  }

  claim every turn, _ in @member_by_turn { @headcount_by_period.has(turn.period) }

  // A period is listed once, and only while somebody has it, which keeps `owner` fast.
  claim every period, headcount in @headcount_by_period { period >= 1 and headcount >= 1 }

pub fn Roster.new(capacity: Size) -> Roster {
  claim every turn: Turn { result.member_with(turn) is none }

  var member_by_turn = Map<Turn, Size>()
  member_by_turn.reserve(capacity)
  Roster { member_by_turn, headcount_by_period: Map() }
}

internal fn Roster.add(edit self, turn: Turn, member: Size) {
  proved require @member_with(turn) is none

  claim @member_with(turn) == member
  claim every other: Turn {
    other == turn or @member_with(other) == (old self).member_with(other)
  }

  @member_by_turn[turn] = member
  @headcount_by_period.increment(turn.period)
}

internal fn Roster.remove(edit self, turn: Turn) {
  proved require @member_with(turn) is not none

  claim @member_with(turn) is none
  claim every other: Turn {
    other == turn or @member_with(other) == (old self).member_with(other)
  }

  @member_by_turn.swap_remove(turn)
  @headcount_by_period[turn.period] -= 1
  if @headcount_by_period[turn.period] == 0 { @headcount_by_period.swap_remove(turn.period) }
}

// Returns a member whose turn has the slot.
pub fn Roster.owner(self, slot: Int) -> Size? {
  claim if result is some(member) {
    any turn: Turn { @member_with(turn) == member and turn.has(slot) }
  } else {
    every turn: Turn { @member_with(turn) is none or not turn.has(slot) }
  }

  for period, _ in @headcount_by_period {
    turn = Turn { offset: slot.floor_mod(period), period }
    if @member_by_turn.get(turn) is some(member) { return member }
  }

  none
}

pub fn Roster.longest_period(self) -> Int? {
  claim if result is some(longest) {
    any turn: Turn { @member_with(turn) is not none and turn.period == longest }
  }

  claim every turn: Turn {
    if @member_with(turn) is not none { result is some(longest) and turn.period <= longest }
  }

  @headcount_by_period.keys().max()
}

pub spec fn Roster.member_with(self, turn: Turn) -> Size? { @member_by_turn.get(turn) }
