// A turn is a residue class: one slot in every `period`. Slots are numbered by every Int, so a turn
// repeats before slot 0 as it does after it.

import ./series { is_in_series }

// The slots `offset`, `offset + period`, `offset + 2 * period` and so on.
pub data Turn { offset: Int, period: Int } where 0 <= offset < period

pub fn Turn.has(self, slot: Int) -> Bool { slot.floor_mod(@period) == @offset }

// Returns how many slots after `slot` the turn next comes, which is 0 if it has that slot.
pub fn Turn.wait_from(self, slot: Int) -> Int {
  claim 0 <= result < @period
  claim (slot + result).floor_mod(@period) == @offset
  claim terminates
  claim never panics

  (@offset - slot.floor_mod(@period)).floor_mod(@period)
}

// Splits a turn into two that alternate, and so come half as often.
pub fn split(turn: Turn) -> (Turn, Turn) {
  require turn.period <= Int.max_value() / 2

  claim result.0.period == 2 * turn.period and result.1.period == 2 * turn.period

  // Each of its slots goes to exactly one half, and they get no others.
  claim every slot: Int {
    Int(result.0.has(slot)) + Int(result.1.has(slot)) == Int(turn.has(slot))
  }

  period = 2 * turn.period
  (Turn { offset: turn.offset, period }, Turn { offset: turn.offset + turn.period, period })
}

// Splits a turn, and puts first the half that has its next slot at or after `slot`.
pub fn split_from(turn: Turn, slot: Int) -> (Turn, Turn) {
  require turn.period <= Int.max_value() / 2

  claim result.0.period == 2 * turn.period and are_halves(result.0, result.1)
  claim every at: Int {
    Int(result.0.has(at)) + Int(result.1.has(at)) == Int(turn.has(at))
  }

  claim result.0.wait_from(slot) == turn.wait_from(slot)

  (first, second) = split(turn)
  if first.wait_from(slot) < turn.period { (first, second) } else { (second, first) }
}

// Returns the turn that this one was split from, and the other half of it.
pub fn unsplit(half: Turn) -> (Turn, Turn) {
  require half.period % 2 == 0

  claim 2 * result.0.period == half.period and are_halves(half, result.1)
  claim every slot: Int {
    Int(half.has(slot)) + Int(result.1.has(slot)) == Int(result.0.has(slot))
  }

  period = half.period / 2
  whole = Turn { offset: half.offset % period, period }
  (first, second) = split(whole)
  (whole, if half == first { second } else { first })
}

// Whether these are the two halves of some turn, in either order.
pub spec fn are_halves(a: Turn, b: Turn) -> Bool {
  a.period == b.period == 2 * (a.offset - b.offset).abs()
}

pub spec fn is_part_of(part: Turn, whole: Turn) -> Bool {
  every slot: Int { whole.has(slot) or not part.has(slot) }
}

// In one series, a turn has either all the slots of a sparser one, or none of them.
pub proof fn has_all_or_none(base: Int, turn: Turn, sparser: Turn) {
  require base >= 1, is_in_series(base, turn.period), is_in_series(base, sparser.period)
  require turn.period <= sparser.period

  claim every slot: Int {
    if sparser.has(slot) { turn.has(slot) == turn.has(sparser.offset) }
  }

  series.shorter_divides_longer(base, turn.period, sparser.period)
}

// So it can't tell two sparser halves apart.
pub proof fn has_both_or_neither(base: Int, turn: Turn, half: Turn) {
  require base >= 1, is_in_series(base, turn.period), is_in_series(base, half.period)
  require turn.period < half.period

  claim half.period % 2 == 0
  claim every slot: Int {
    if half.has(slot) or unsplit(half).1.has(slot) { turn.has(slot) == turn.has(half.offset) }
  }

  series.shorter_is_at_most_half(base, turn.period, half.period)
  has_all_or_none(base, turn, unsplit(half).0)
  prove half.has(half.offset)
}

pub proof fn whole_comes_no_later(base: Int, whole: Turn, part: Turn, slot: Int) {
  require base >= 1, is_in_series(base, whole.period), is_in_series(base, part.period)
  require whole.period <= part.period, whole.has(part.offset)
  require Int.min_value() <= slot <= Int.max_value()

  claim whole.wait_from(slot) <= part.wait_from(slot)

  series.shorter_divides_longer(base, whole.period, part.period)
  prove (slot + part.wait_from(slot)).floor_mod(whole.period) == whole.offset
}

pub proof fn wait_is_least(turn: Turn, slot: Int, ahead: Int) {
  require ahead >= 0, (slot + ahead).floor_mod(turn.period) == turn.offset
  require Int.min_value() <= slot <= Int.max_value()

  claim turn.wait_from(slot) <= ahead
}

pub proof fn wait_counts_down(turn: Turn, slot: Int, later: Int) {
  require Int.min_value() <= slot <= later <= Int.max_value(), later - slot <= turn.wait_from(slot)

  claim later + turn.wait_from(later) == slot + turn.wait_from(slot)
}
