// Compares the package with a slow planner that tries every base on a written-out table.

import turns { Cycle, plan, plan_ready_for }

// A multiple of every gap and period up to 16.
const span = 720_720

type Gap = Int where 1 <= it <= 16

fn round_down(gap: Int, base: Int) -> Int {
  var period = base
  while 2 * period <= gap { period *= 2 }
  period
}

// Gives each member, most frequent first, the first empty slot and those a period apart from it.
// Returns how many of `span` slots are left spare.
fn deal_by_table(gaps: [Int], base: Int) -> Int? {
  periods = gaps.map(gap => round_down(gap, base)).sorted()
  length = periods.last() else base
  var is_taken = List.filled(length, false)
  for period in periods {
    first = try is_taken.find(false)
    for slot in first..length by period { is_taken[slot] = true }
  }

  is_taken.count(taken => not taken) * (span / length)
}

data Choice { base: Int, spare: Int }

// Of the bases that leave most spare, it takes those with the longest shortest period. They give
// the same periods, and the lowest of them is where their series starts.
fn choose_by_table(gaps: [Int], ready_gap: Int? = none) -> Choice? {
  shortest = gaps.min() else 1
  bases = List.filled_by(min(shortest, ready_gap else shortest), i => i + 1)
  choices = bases.filter_map(base => Choice { base, spare: try deal_by_table(gaps, base) })
  choices.max_by(choice => (choice.spare, round_down(shortest, choice.base), -choice.base))
}

// Whether a walk round the cycle finds some slot, and all that are a period apart from it, empty.
fn has_empty_turn(cycle: Cycle, period: Int) -> Bool {
  period.any_below(offset => cycle.length.all_below(lap => {
    cycle.owner(offset + lap * period) is none
  }))
}

// Offers the cycle a newcomer, and returns whether it got in.
fn admit_like_model(edit cycle: Cycle, base: Int, gap: Int) -> Bool {
  period = round_down(gap, base)
  if period > gap or not has_empty_turn(cycle, period) {
    expect cycle.admit(gap) fails :no_room
    return false
  }

  newcomer = cycle.turns.size
  expect cycle.admit(gap) == newcomer
  expect cycle.turns[newcomer]?.period == period
  true
}

fn plan_by_package(gaps: [Int], ready_gap: Int?) -> Cycle {
  if ready_gap is some(gap) { plan_ready_for(gaps, gap) } else { plan(gaps) }
}

fn expect_same_as_model(gaps: [Int], ready_gap: Int? = none) {
  needed = gaps.sum(gap => span / gap)
  if needed > span {
    expect plan_by_package(gaps, ready_gap) fails :overloaded
    return
  }

  best = choose_by_table(gaps, ready_gap) else {
    expect 2 * needed > span
    expect plan_by_package(gaps, ready_gap) fails :not_found
    return
  }

  cycle = plan_by_package(gaps, ready_gap)
  expect_planned_on(cycle, gaps, best)
  if ready_gap is some(shortest) {
    for gap in shortest..=16 {
      var joined = copy cycle
      if 2 * (needed + span / gap) <= span { expect joined.admit(gap) == gaps.size }
    }
  }
}

fn expect_planned_on(cycle: Cycle, gaps: [Int], best: Choice) {
  expect cycle.spare_count() * (span / cycle.length) == best.spare
  expect cycle.turns.map(turn => turn?.period) == gaps.map(gap => some(round_down(gap, best.base)))
  expect_no_long_wait(cycle, gaps)
  for gap in 1..=16 {
    var joined = copy cycle
    _ = admit_like_model(edit joined, best.base, gap)
  }
}

// Two laps include the wait across the end of the cycle.
fn expect_no_long_wait(cycle: Cycle, gaps: [Int]) {
  var last_turns = List.filled(gaps.size, -1)
  for slot in 0..2 * cycle.length {
    expect gaps.size.all_below(member => slot - last_turns[member] <= gaps[member])
    if cycle.owner(slot % cycle.length) is some(member) { last_turns[member] = slot }
  }

  expect not last_turns.has(-1)
}

test "every group of four members with gaps up to 16" {
  for a in 1..=16 {
    for b in a..=16 {
      for c in b..=16 {
        for d in c..=16 { expect_same_as_model([c, a, d, b]) }
      }
    }
  }
}

// The slow planner sorts the gaps, so their order can't change its periods.
test "every group of up to three members, in every order" {
  for a in 1..=16 {
    expect_same_as_model([a])
    for b in 1..=16 {
      expect_same_as_model([a, b])
      for c in 1..=16 { expect_same_as_model([a, b, c]) }
    }
  }
}

test "any group, as it grows" (drawn: [Gap]) {
  gaps = drawn.map(gap => Int(gap))
  for size in 0..=gaps.size { expect_same_as_model(gaps[..size]) }
}

test "every pair of members, ready for every gap" {
  for a in 1..=16 {
    for b in 1..=16 {
      for ready_gap in 1..=16 { expect_same_as_model([a, b], ready_gap) }
    }
  }
}

test "any group, ready for any gap, as it grows" (drawn: [Gap], ready_gap: Gap) {
  gaps = drawn.map(gap => Int(gap))
  for size in 0..=gaps.size { expect_same_as_model(gaps[..size], ready_gap) }
}

test "newcomers get in when a spare run is frequent enough, and disturb nobody" (
  drawn: [Gap],
  founders: u8,
) {
  var gaps = drawn.first_items(founders % 4).map(gap => Int(gap))
  var cycle = plan(gaps) catch _ { return }
  best = choose_by_table(gaps) else panic("the slow planner found no schedule")
  for gap in drawn[gaps.size..] {
    before = List.filled_by(32, slot => cycle.owner(slot))
    has_room = cycle.spare().any(run => run.period <= gap)
    expect admit_like_model(edit cycle, best.base, gap) == has_room
    if has_room { gaps.push(gap) }
    expect cycle.turns.size == gaps.size
    for slot, owner in before { expect owner is none or cycle.owner(slot) == owner }
    expect_no_long_wait(cycle, gaps)
  }
}

test "shares that total exactly a half get a schedule" {
  gaps: List<Int> = each([2], [3, 7, 42], [3, 7, 43, 1806], List.filled(31, 63) + [126])
  expect_no_long_wait(plan(gaps), gaps)
}

test "any Ints get an answer, and a cycle agrees with itself at any slot" (gaps: [Int], slot: Int) {
  cycle = plan(gaps) catch _ { return }
  held = cycle.turns.map(turn => turn else panic("a member has no turn"))
  for member, turn in held {
    expect turn.period <= gaps[member] and cycle.owner(turn.offset) == member
  }

  expect cycle.spare().any(run => run.has(slot)) == (cycle.owner(slot) is none)
  expect cycle.spare_count() == cycle.length - held.sum(turn => cycle.length / turn.period)
}

// A turn's parts of a longer period, in the order that they're dealt.
fn offsets_in_order(offset: Int, from: Int, period: Int) -> List<Int> {
  if from == period { return [offset] }
  offsets_in_order(offset, 2 * from, period) + offsets_in_order(offset + from, 2 * from, period)
}

// Callers get a cycle back by repeating their calls, so these offsets mustn't change.
test "until someone leaves, changes or moves, each member gets the first spare turn" (drawn: [u8]) {
  base = each(1, 3, 5)
  var cycle = plan([8 * base])
  for gap in drawn.map(extra => base + extra % 40) {
    period = round_down(gap, base)
    offsets =
      List.filled_by(base, lane => lane).flat_map(lane => offsets_in_order(lane, base, period))
    offset = offsets.first_where(at => 64.all_below(lap => cycle.owner(at + lap * period) is none))
      else continue
    newcomer = cycle.admit(gap)
    expect cycle.turns[newcomer] == turns.Turn { offset, period }
  }
}
