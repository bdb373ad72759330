// Runs a cycle through joins, leaves, changes and moves, beside a model that writes out every slot.

import random
import turns { Cycle, Turn, plan }

// A present member. Its deadline is the slot that it has to be served by. Once it has joined, that
// comes from the gaps that it asks for and the slots that it's served in, and not from its turn.
type Member { turn: Turn, gap: Int, deadline: Int }

type Model {
  start: Int,
  // By slot. The table is as long as the longest period that these tests ask for.
  owners: List<Int?>,
  // By number, with none for each that has left.
  members: List<Member?> = [],
  // The first slot that hasn't been served.
  now: Int,
  remembered_slot: Int? = none,
}

// The model of `plan([start])`.
fn Model.new(start: Int, now: Int) -> Model {
  var model = Model { start, owners: List.filled(16 * start, none), now }
  model.add_member(Turn { offset: 0, period: start }, start)
  model
}

fn Model.period_for(self, gap: Int) -> Int? {
  [1, 2, 4, 8, 16].map(factor => @start * factor).filter(period => period <= gap).max()
}

// The turns for this gap whose slots are all spare or the member's own.
fn Model.choices(self, member: Int, gap: Int) -> List<Turn> {
  period = @period_for(gap) else return []
  List.filled_by(period, offset => Turn { offset, period }).filter(turn => {
    (@owners.size / period).all_below(
      lap => (@owners[turn.offset + lap * period] else member) == member
    )
  })
}

fn Model.find(self, member: Int) -> Member? { try @members.get(member) }

fn Model.present_numbers(self) -> List<Int> {
  List.filled_by(@members.size, member => member).filter(member => @members[member] is not none)
}

fn Model.went_back(self, slot: Int) -> Bool {
  @remembered_slot is some(remembered) and slot < remembered
}

fn Model.set_member(edit self, member: Int, state: Member?) {
  @members[member] = state
  for edit owner in @owners {
    if owner == member { owner = none }
  }

  turn = state?.turn else return
  for slot in turn.offset..@owners.size by turn.period { @owners[slot] = member }
}

// A new member counts as having been served one period before its first turn.
fn Model.add_member(edit self, turn: Turn, gap: Int) {
  deadline = next_slot(turn, @now) - turn.period + gap
  @members.push(none)
  @set_member(@members.size - 1, Member { turn, gap, deadline })
}

fn next_slot(turn: Turn, from: Int) -> Int {
  var slot = from
  while slot.floor_mod(turn.period) != turn.offset { slot += 1 }
  slot
}

fn expect_same(cycle: Cycle, model: Model) {
  model_turns = model.members.map(state => state?.turn)
  expect cycle.turns == model_turns
  expect cycle.length == (model_turns.filter_map(turn => turn?.period).max() else model.start)
  expect cycle.spare_count() == model.owners[..cycle.length].count(owner => owner is none)
  runs = cycle.spare()
  expect runs.map(run => run.period).is_sorted()
  for slot, owner in model.owners {
    expect cycle.owner(slot) == owner
    expect runs.count(run => run.has(slot)) == Int(owner is none)
  }
}

fn admit(edit cycle: Cycle, edit model: Model, gap: Int) {
  member = model.members.size
  choices = model.choices(member, gap)
  if gap < 1 {
    expect cycle.admit(gap) fails :gap_below_one
  } else if choices.is_empty() {
    expect cycle.admit(gap) fails :no_room
  } else {
    expect cycle.admit(gap) == member
    turn = cycle.turn_of(member) else panic("the newcomer has no turn")
    expect choices.has(turn)
    model.add_member(turn, gap)
  }
}

fn leave(edit cycle: Cycle, edit model: Model, member: Int) {
  if model.find(member) is none {
    expect cycle.leave(member) fails :no_such_member
    return
  }

  cycle.leave(member)
  model.set_member(member, none)
}

// A change can only bring the member's deadline forward.
fn change(edit cycle: Cycle, edit model: Model, member: Int, gap: Int, slot: Int) {
  before = model.find(member) else {
    expect cycle.change_gap(member, gap, slot) fails :no_such_member
    return
  }

  next = next_slot(before.turn, slot)
  choices = model.choices(member, gap)
  in_time = choices.filter(choice => next_slot(choice, slot) <= next)
  if gap < 1 {
    expect cycle.change_gap(member, gap, slot) fails :gap_below_one
  } else if model.went_back(slot) {
    expect cycle.change_gap(member, gap, slot) fails :slot_went_back
  } else if choices.is_empty() {
    expect cycle.change_gap(member, gap, slot) fails :no_room
  } else if in_time.is_empty() {
    expect cycle.change_gap(member, gap, slot) fails :not_yet(wait) and slot + wait == next + 1
    var later = copy cycle
    later.change_gap(member, gap, next + 1)
  } else {
    cycle.change_gap(member, gap, slot)
    changed = cycle.turn_of(member) else panic("the member lost its turn")
    expect in_time.has(changed)
    expect changed.period < before.turn.period or next_slot(changed, slot) == next
    deadline = min(before.deadline, slot + gap - 1)
    model.set_member(member, Member { turn: changed, gap, deadline })
    model.remembered_slot = slot
  }
}

// A move leaves the member's deadline alone.
fn move(edit cycle: Cycle, edit model: Model, member: Int, offset: Int, slot: Int) {
  before = model.find(member) else {
    expect cycle.move(member, offset, slot) fails :no_such_member
    return
  }

  turn = before.turn
  if offset < 0 or offset >= turn.period {
    expect cycle.move(member, offset, slot) fails :out_of_range
    return
  }

  moved = Turn { ..turn, offset }
  first = next_slot(moved, slot)
  if model.went_back(slot) {
    expect cycle.move(member, offset, slot) fails :slot_went_back
  } else if not model.choices(member, turn.period).has(moved) {
    expect cycle.move(member, offset, slot) fails :taken
  } else if first > before.deadline {
    after_turn = next_slot(turn, slot) + 1
    expect cycle.move(member, offset, slot) fails :not_yet(wait) and slot + wait == after_turn
    var later = copy cycle
    _ = later.move(member, offset, after_turn)
  } else {
    expect cycle.move(member, offset, slot) == first - slot
    model.set_member(member, Member { ..before, turn: moved })
    if moved != turn { model.remembered_slot = slot }
  }
}

// Serving a slot gives its owner a whole gap again.
fn serve(cycle: Cycle, edit model: Model) {
  if cycle.owner(model.now) is some(member) {
    edit served = model.members[member] else panic("a leaver was served")
    served.deadline = model.now + served.gap
  }

  model.now += 1
  for state in model.members {
    if state is some(present) { expect present.deadline >= model.now }
  }
}

// The arguments for any call. Most are valid, but each is sometimes just outside its range.
type Arguments { member: Int, gap: Int, offset: Int }

fn draw_arguments(model: Model, edit rng: random.Rng) -> Arguments {
  any_number = rng.below(model.members.size + 2) - 1
  present = model.present_numbers()
  member = if rng.below(10) == 0 { any_number } else { rng.choice(present) else any_number }
  gap = rng.below(model.start << (2 + rng.below(4)))
  offset = rng.below((model.find(member)?.turn.period else model.start) + 2) - 1
  Arguments { member, gap, offset }
}

// These calls' slot went back, so they mustn't affect any later answer.
fn make_stale_calls(edit cycle: Cycle, edit model: Model, drawn: Arguments, edit rng: random.Rng) {
  remembered = model.remembered_slot else return
  stale = remembered - 1 - rng.below(cycle.length)
  expect model.went_back(stale)
  change(edit cycle, edit model, drawn.member, drawn.gap, stale)
  move(edit cycle, edit model, drawn.member, drawn.offset, stale)
}

fn make_any_call(edit cycle: Cycle, edit model: Model, drawn: Arguments, edit rng: random.Rng) {
  match rng.below(15) {
    0..=2 => admit(edit cycle, edit model, drawn.gap)
    3 | 4 => leave(edit cycle, edit model, drawn.member)
    5..=9 => move(edit cycle, edit model, drawn.member, drawn.offset, model.now)
    else => change(edit cycle, edit model, drawn.member, drawn.gap, model.now)
  }
}

fn run_wire(start: Int, seed: Int, steps: Int) {
  var rng = random.new(seed)
  var cycle = plan([start]), model = Model.new(start, -rng.below(200))
  for _ in 0..steps {
    before = copy cycle
    drawn = draw_arguments(model, edit rng)
    if rng.below(3) == 0 { make_stale_calls(edit cycle, edit model, drawn, edit rng) }
    make_any_call(edit cycle, edit model, drawn, edit rng)
    expect_same(cycle, model)
    expect cycle.turns != before.turns or cycle.spare() == before.spare()
    for _ in 0..rng.below(3) { serve(cycle, edit model) }
  }
}

test "a running cycle agrees with the model, and nobody misses a deadline" (seed: Int) {
  run_wire(each(1, 3, 5), seed, 60)
}

test "it still does after a long run" { run_wire(each(1, 3, 7), 1, 4500) }
