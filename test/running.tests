// Runs a cycle through joins, leaves, changes and moves, beside a model that writes out every slot.

import random
import turns { Cycle, Turn, plan }

// The table is as long as the longest period that these tests ask for.
type Model { start: Int, owners: List<Int?>, turns: List<Turn?>, latest_slot: Int? = none }

fn Model.period_for(self, gap: Int) -> Int? {
  [1, 2, 4, 8, 16].map(factor => @start * factor).filter(period => period <= gap).max()
}

// The turns for this gap whose slots are all spare or the member's own.
fn Model.choices(self, member: Int, gap: Int) -> List<Turn> {
  period = @period_for(gap) else return []
  List.filled_by(period, offset => Turn { offset, period }).filter(turn => {
    (@owners.size / period).all_below(
      lap => (@owners[turn.offset + lap * period] else member) == member
    )
  })
}

fn Model.turn_of(self, member: Int) -> Turn? { try @turns.get(member) }

fn Model.went_back(self, slot: Int) -> Bool { @latest_slot is some(latest) and slot < latest }

fn Model.set_turn(edit self, member: Int, held: Turn?) {
  @turns[member] = held
  for edit owner in @owners {
    if owner == member { owner = none }
  }

  turn = held else return
  for slot in turn.offset..@owners.size by turn.period { @owners[slot] = member }
}

fn next_slot(turn: Turn, from: Int) -> Int {
  var slot = from
  while slot.floor_mod(turn.period) != turn.offset { slot += 1 }
  slot
}

fn expect_same(cycle: Cycle, model: Model) {
  expect cycle.turns == model.turns
  expect cycle.length == (model.turns.filter_map(turn => turn?.period).max() else model.start)
  expect cycle.spare_count() == model.owners[..cycle.length].count(owner => owner is none)
  runs = cycle.spare()
  expect runs.map(run => run.period).is_sorted()
  for slot, owner in model.owners {
    expect cycle.owner(slot) == owner
    expect runs.count(run => run.has(slot)) == Int(owner is none)
  }
}

fn admit(edit cycle: Cycle, edit model: Model, gap: Int) -> Bool {
  member = model.turns.size
  choices = model.choices(member, gap)
  if gap < 1 {
    expect cycle.admit(gap) fails :gap_below_one
  } else if choices.is_empty() {
    expect cycle.admit(gap) fails :no_room
  } else {
    expect cycle.admit(gap) == member
    expect cycle.turn_of(member) is some(turn) and choices.has(turn)
    model.turns.push(none)
    model.set_turn(member, cycle.turn_of(member))
    return true
  }

  false
}

fn leave(edit cycle: Cycle, edit model: Model, member: Int) {
  if model.turn_of(member) is none {
    expect cycle.leave(member) fails :no_such_member
    return
  }

  cycle.leave(member)
  model.set_turn(member, none)
}

fn change(edit cycle: Cycle, edit model: Model, member: Int, gap: Int, slot: Int) -> Bool {
  turn = model.turn_of(member) else {
    expect cycle.change_gap(member, gap, slot) fails :no_such_member
    return false
  }

  next = next_slot(turn, slot)
  choices = model.choices(member, gap)
  in_time = choices.filter(choice => next_slot(choice, slot) <= next)
  if gap < 1 {
    expect cycle.change_gap(member, gap, slot) fails :gap_below_one
  } else if model.went_back(slot) {
    expect cycle.change_gap(member, gap, slot) fails :slot_went_back
  } else if choices.is_empty() {
    expect cycle.change_gap(member, gap, slot) fails :no_room
  } else if in_time.is_empty() {
    expect cycle.change_gap(member, gap, slot) fails :not_yet(wait) and slot + wait == next + 1
    var later = copy cycle
    later.change_gap(member, gap, next + 1)
  } else {
    cycle.change_gap(member, gap, slot)
    changed = cycle.turn_of(member) else panic("the member lost its turn")
    expect in_time.has(changed)
    expect changed.period < turn.period or next_slot(changed, slot) == next
    model.set_turn(member, changed)
    model.latest_slot = slot
    return true
  }

  false
}

fn move(edit cycle: Cycle, edit model: Model, member: Int, offset: Int, slot: Int, deadline: Int?) {
  turn = model.turn_of(member) else {
    expect cycle.move(member, offset, slot) fails :no_such_member
    return
  }

  if offset < 0 or offset >= turn.period {
    expect cycle.move(member, offset, slot) fails :out_of_range
    return
  }

  moved = Turn { ..turn, offset }
  first = next_slot(moved, slot)
  if model.went_back(slot) {
    expect cycle.move(member, offset, slot) fails :slot_went_back
  } else if not model.choices(member, turn.period).has(moved) {
    expect cycle.move(member, offset, slot) fails :taken
  } else if first > (deadline else panic("the member has no deadline")) {
    after_turn = next_slot(turn, slot) + 1
    expect cycle.move(member, offset, slot) fails :not_yet(wait) and slot + wait == after_turn
    var later = copy cycle
    _ = later.move(member, offset, after_turn)
  } else {
    expect cycle.move(member, offset, slot) == first - slot
    model.set_turn(member, moved)
    if moved != turn { model.latest_slot = slot }
  }
}

// A new member counts as having been served one period before its first turn.
fn first_deadline(model: Model, member: Int, gap: Int, slot: Int) -> Int {
  turn = model.turn_of(member) else panic("the new member has no turn")
  next_slot(turn, slot) - turn.period + gap
}

// After that, a member's deadline comes from the gaps that it asked for and the slots that it was
// served, and not from its turn. A change can only bring it forward, and a move leaves it alone.
fn run_wire(start: Int, seed: Int, steps: Int) {
  var rng = random.new(seed)
  var cycle = plan([start])
  var model = Model { start, owners: List.filled(16 * start, none), turns: [none] }
  model.set_turn(0, Turn { offset: 0, period: start })
  var slot = -rng.below(200)
  var gaps = Map.of_pairs([(0, start)])
  var deadlines = Map.of_pairs([(0, first_deadline(model, 0, start, slot))])
  for _ in 0..steps {
    any_number = rng.below(model.turns.size + 2) - 1
    member = if rng.below(10) == 0 { any_number } else { rng.choice(gaps.keys()) else any_number }
    gap = rng.below(start << (2 + rng.below(4)))
    offset = rng.below((model.turn_of(member)?.period else start) + 2) - 1
    before = copy cycle

    // Some steps begin with two calls whose slot went back, which mustn't affect any later answer.
    if model.latest_slot is some(latest) and rng.below(3) == 0 {
      stale = latest - 1 - rng.below(cycle.length)
      expect not change(edit cycle, edit model, member, gap, stale)
      move(edit cycle, edit model, member, offset, stale, deadlines.get(member))
    }

    match rng.below(15) {
      0..=2 => if admit(edit cycle, edit model, gap) {
        gaps[before.turns.size] = gap
        deadlines[before.turns.size] = first_deadline(model, before.turns.size, gap, slot)
      }
      3 | 4 => {
        leave(edit cycle, edit model, member)
        gaps.swap_remove(member)
        deadlines.swap_remove(member)
      }
      5..=9 => move(edit cycle, edit model, member, offset, slot, deadlines.get(member))
      else => if change(edit cycle, edit model, member, gap, slot) {
        gaps[member] = gap
        deadlines[member] = min(deadlines[member], slot + gap - 1)
      }
    }

    expect_same(cycle, model)
    expect cycle.turns != before.turns or cycle.spare() == before.spare()
    for _ in 0..rng.below(3) {
      if cycle.owner(slot) is some(served) { deadlines[served] = slot + gaps[served] }
      slot += 1
      expect deadlines.all((_, deadline) => deadline >= slot)
    }
  }
}

test "a running cycle agrees with the model, and nobody misses a deadline" (seed: Int) {
  run_wire(each(1, 3, 5), seed, 60)
}

test "it still does after a long run" { run_wire(each(1, 3, 7), 1, 4500) }
