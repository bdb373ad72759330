// A turn is a residue class: one slot in every `period`. Slots are numbered by every Int, so a turn
// repeats before slot 0 as it does after it.

part proofs/turn

import ./series { is_in_series }

// The slots `offset`, `offset + period`, `offset + 2 * period` and so on.
pub data Turn { offset: Int, period: Int } where 0 <= offset < period

pub fn Turn.has(self, slot: Int) -> Bool { slot.floor_mod(@period) == @offset }

// Returns how many slots after `slot` the turn next comes, which is 0 if it has that slot.
pub fn Turn.wait_from(self, slot: Int) -> Int {
  claim 0 <= result < @period
  claim (slot + result).floor_mod(@period) == @offset
  claim terminates
  claim never panics

  (@offset - slot.floor_mod(@period)).floor_mod(@period)
}

// Splits a turn into two that alternate, and so come half as often.
pub fn split(turn: Turn) -> (Turn, Turn) {
  require turn.period <= Int.max_value() / 2

  claim result.0.period == 2 * turn.period and result.1.period == 2 * turn.period

  // Each of its slots goes to exactly one half, and they get no others.
  claim every slot: Int {
    Int(result.0.has(slot)) + Int(result.1.has(slot)) == Int(turn.has(slot))
  }

  period = 2 * turn.period
  (Turn { offset: turn.offset, period }, Turn { offset: turn.offset + turn.period, period })
}

// Splits a turn, and puts first the half that has its next slot at or after `slot`.
pub fn split_from(turn: Turn, slot: Int) -> (Turn, Turn) {
  require turn.period <= Int.max_value() / 2

  claim result.0.period == 2 * turn.period and are_halves(result.0, result.1)
  claim every at: Int {
    Int(result.0.has(at)) + Int(result.1.has(at)) == Int(turn.has(at))
  }

  claim result.0.wait_from(slot) == turn.wait_from(slot)

  (first, second) = split(turn)
  if first.wait_from(slot) < turn.period { (first, second) } else { (second, first) }
}

// Returns the turn that this one was split from, and the other half of it.
pub fn unsplit(half: Turn) -> (Turn, Turn) {
  require half.period % 2 == 0

  claim 2 * result.0.period == half.period and are_halves(half, result.1)
  claim every slot: Int {
    Int(half.has(slot)) + Int(result.1.has(slot)) == Int(result.0.has(slot))
  }

  period = half.period / 2
  whole = Turn { offset: half.offset % period, period }
  (first, second) = split(whole)
  (whole, if half == first { second } else { first })
}

// Whether these are the two halves of some turn, in either order.
pub spec fn are_halves(a: Turn, b: Turn) -> Bool {
  a.period == b.period == 2 * (a.offset - b.offset).abs()
}

pub spec fn is_part_of(part: Turn, whole: Turn) -> Bool {
  every slot: Int { whole.has(slot) or not part.has(slot) }
}
