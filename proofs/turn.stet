// Lemmas about how the turns of one series overlap, and how soon they come.
//
// Keep each `require` that only says that a number fits in an Int. A proof's numbers have no limit,
// and though the prover may infer one here, it may not in the release of an importing program.

part of turn

// In one series, a turn has either all the slots of a sparser one, or none of them.
pub proof fn has_all_or_none(base: Int, turn: Turn, sparser: Turn) {
  require base >= 1, is_in_series(base, turn.period), is_in_series(base, sparser.period)
  require turn.period <= sparser.period

  claim every slot: Int {
    if sparser.has(slot) { turn.has(slot) == turn.has(sparser.offset) }
  }

  series.shorter_divides_longer(base, turn.period, sparser.period)
}

// So it can't tell two sparser halves apart.
pub proof fn has_both_or_neither(base: Int, turn: Turn, half: Turn) {
  require base >= 1, is_in_series(base, turn.period), is_in_series(base, half.period)
  require turn.period < half.period

  claim half.period % 2 == 0
  claim every slot: Int {
    if half.has(slot) or unsplit(half).1.has(slot) { turn.has(slot) == turn.has(half.offset) }
  }

  series.shorter_is_at_most_half(base, turn.period, half.period)
  has_all_or_none(base, turn, unsplit(half).0)
  prove half.has(half.offset)
}

pub proof fn whole_comes_no_later(base: Int, whole: Turn, part: Turn, slot: Int) {
  require base >= 1, is_in_series(base, whole.period), is_in_series(base, part.period)
  require whole.period <= part.period, whole.has(part.offset)
  require Int.min_value() <= slot <= Int.max_value()

  claim whole.wait_from(slot) <= part.wait_from(slot)

  series.shorter_divides_longer(base, whole.period, part.period)
  prove (slot + part.wait_from(slot)).floor_mod(whole.period) == whole.offset
}

pub proof fn wait_is_least(turn: Turn, slot: Int, ahead: Int) {
  require ahead >= 0, (slot + ahead).floor_mod(turn.period) == turn.offset
  require Int.min_value() <= slot <= Int.max_value()

  claim turn.wait_from(slot) <= ahead
}

pub proof fn wait_counts_down(turn: Turn, slot: Int, later: Int) {
  require Int.min_value() <= slot <= later <= Int.max_value(), later - slot <= turn.wait_from(slot)

  claim later + turn.wait_from(later) == slot + turn.wait_from(slot)
}
