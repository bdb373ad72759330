// The lemmas behind the package's promises.
//
// A proof's numbers have no limit, so those that it passes to code are required to fit in an Int.

part of proved

proof fn comes_within_period(cycle: Cycle, member: Int, start: Int, gap: Int) {
  require 0 <= member < cycle.turns.size, cycle.turns[member] is some(held) and held.period <= gap

  claim comes_within(cycle, member, start, gap)

  turn = cycle.turns[member] else return
  ahead = (turn.offset - start).floor_mod(turn.period)
  prove (start + ahead).floor_mod(turn.period) == turn.offset
  cycles.turns_repeat(cycle, start + ahead)
}

proof fn is_due_by_owned_slot(cycle: Cycle, member: Size, now: Int, due: Int) {
  require Int.min_value() <= now <= due <= Int.max_value(), cycle.owner(due) == member

  claim is_due_by(cycle, member, now, due)

  if cycle.turn_of(member) is some(turn) { turn_rules.wait_is_least(turn, now, due - now) }
}

proof fn is_still_due_by(cycle: Cycle, member: Size, now: Int, due: Int) {
  require due <= Int.max_value(), is_due_by(cycle, member, now, due), cycle.owner(now) != member

  claim is_due_by(cycle, member, now + 1, due)
}

proof fn wait_is_longest_after_turn(cycle: Cycle, member: Int, slot: Int, later: Int) {
  require Int.min_value() <= slot <= Int.max_value(), Int.min_value() <= later <= Int.max_value()
  require 0 <= member < cycle.turns.size

  claim if cycle.turns[member] is some(turn)
      and (slot + turn.wait_from(slot) + 1 - later) % cycle.length == 0 {
    turn.wait_from(later) == turn.period - 1
  }

  if cycle.turns[member] is some(turn) {
    series.shorter_divides_longer(cycle.base(), turn.period, cycle.length)
  }
}
