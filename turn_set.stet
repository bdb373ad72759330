// A set of turns. Those with the same period and neighboring offsets can be stored as one run, so
// it can hold all the lanes of any base. Every call but `runs` takes a few lookups in a sorted map.
//
// The functions here that have a `proved require` can be `internal`, but never `pub`. That would
// make the release of every program that imports the package prove its claims again.

part proofs/turn_set

import sorted { SortedMap }
import ./run { Run, are_apart, are_apart_or_share_a_turn }
import ./series { weight }
import ./turn { Turn }

pub type TurnSet { by_start: SortedMap<(Int, Int), Run> }
  claim @by_start.is_valid()
  claim every entry in @by_start.entries() { entry.key == (entry.value.period, entry.value.offset) }

  // Runs of the same period don't overlap.
  claim every a in @by_start.entries() {
    every b in @by_start.entries() {
      if a.value.period == b.value.period and a.value.offset < b.value.offset {
        a.value.offset + a.value.count <= b.value.offset
      }
    }
  }

pub fn TurnSet.of(run: Run) -> TurnSet {
  claim result.run_list() == [run]

  var by_start = SortedMap<(Int, Int), Run>.new()
  _ = by_start.put((run.period, run.offset), run)
  TurnSet { by_start }
}

pub fn TurnSet.has(self, turn: Turn) -> Bool {
  claim result == @holds(turn)

  @run_with(turn.period, turn.offset) is not none
}

// Adds a turn as a run of its own.
internal fn TurnSet.add(edit self, turn: Turn) {
  proved require not @holds(turn)

  claim has_one_more(self, old self, turn)
  claim every period: Int {
    period == turn.period or @run_count(period) == (old self).run_count(period)
  }

  @put(Run { offset: turn.offset, count: 1, period: turn.period })
}

// Adds a turn, and makes one run of it and any that it touches.
internal fn TurnSet.add_and_join(edit self, turn: Turn) {
  proved require not @holds(turn)

  claim has_one_more(self, old self, turn)

  var offset = turn.offset, end = turn.offset + 1
  if @take_run_with(turn.period, offset - 1) is some(before) { offset = before.offset }
  if @take_run_with(turn.period, end) is some(after) { end += after.count }
  @put(Run { offset, count: end - offset, period: turn.period })
}

internal fn TurnSet.remove(edit self, turn: Turn) {
  proved require @holds(turn)

  claim has_one_more(old self, self, turn)
  claim if (old self).starts_a_run(turn) {
    every period: Int { @run_count(period) <= (old self).run_count(period) }
  }

  run = @take_run_with(turn.period, turn.offset) else never
  before = turn.offset - run.offset
  after = run.count - before - 1
  if before > 0 { @put(Run { ..run, count: before }) }
  if after > 0 { @put(Run { ..run, offset: turn.offset + 1, count: after }) }
}

// Returns a turn with the longest period that's at most the gap.
pub fn TurnSet.sparsest_within(self, gap: Int) -> Turn? {
  claim if result is some(found) {
    @holds(found) and @starts_a_run(found) and found.period <= gap
  }

  claim every turn: Turn {
    if @holds(turn) and turn.period <= gap { result is some(found) and turn.period <= found.period }
  }

  @last_up_to(gap, Int.max_value()).map(run => run.first())
}

// Returns the turn of this period that comes first at or after the slot.
pub fn TurnSet.soonest(self, period: Int, slot: Int) -> Turn? {
  require period >= 1

  claim if result is some(found) { @holds(found) and found.period == period }
  claim every turn: Turn {
    if @holds(turn) and turn.period == period {
      result is some(found) and found.wait_from(slot) <= turn.wait_from(slot)
    }
  }

  now = Turn { offset: slot.floor_mod(period), period }
  if @has(now) { return now }
  if @first_from(period, now.offset) is some(run) and run.period == period { return run.first() }
  if @first_from(period, 0) is some(run) and run.period == period { return run.first() }
  none
}

// Returns the runs in order of their periods, and then of their offsets.
pub fn TurnSet.runs(self) -> List<Run> {
  claim result == @run_list()

  @by_start.values()
}

fn TurnSet.put(edit self, run: Run) {
  proved require every turn: Turn { not (run.holds(turn) and @holds(turn)) }

  claim has_one_more_run(self, old self, run)

  prove every entry in @by_start.entries() { are_apart(run, entry.value) } by {
    are_apart_or_share_a_turn(run, entry.value)
  }

  _ = @by_start.put((run.period, run.offset), run)
}

fn TurnSet.take_run_with(edit self, period: Int, offset: Int) -> Run? {
  claim if result is some(run) {
    run.period == period
      and run.offset <= offset < run.offset + run.count
      and has_one_more_run(old self, self, run)
  } else {
    are_same(self, old self) and every turn: Turn {
      not (turn.period == period and turn.offset == offset and @holds(turn))
    }
  }

  claim every entry in (old @by_start).entries() {
    entry.key != (period, offset) or result == entry.value
  }

  // A run's first turn only needs this one lookup, and that's the turn that `Pool.deal` takes.
  if @take_run_at(period, offset) is some(run) { return run }
  run = try @run_with(period, offset)
  @take_run_at(period, run.offset)
}

fn TurnSet.take_run_at(edit self, period: Int, offset: Int) -> Run? {
  claim if result is some(run) {
    run.period == period and run.offset == offset and has_one_more_run(old self, self, run)
  } else {
    are_same(self, old self)
      and every entry in @by_start.entries() { entry.key != (period, offset) }
  }

  @by_start.remove((period, offset))
}

fn TurnSet.run_with(self, period: Int, offset: Int) -> Run? {
  claim if result is some(run) {
    run.period == period
      and run.offset <= offset < run.offset + run.count
      and any entry in @by_start.entries() { entry.value == run }
  } else {
    every turn: Turn {
      not (turn.period == period and turn.offset == offset and @holds(turn))
    }
  }

  run = try @last_up_to(period, offset)
  if run.period == period and offset < run.offset + run.count { run } else { none }
}

fn TurnSet.last_up_to(self, period: Int, offset: Int) -> Run? {
  for entry in @by_start.iter().at_most((period, offset)).descending() { return entry.value }
  none
}

fn TurnSet.first_from(self, period: Int, offset: Int) -> Run? {
  for entry in @by_start.iter().at_least((period, offset)) { return entry.value }
  none
}

pub spec fn TurnSet.run_list(self) -> [Run] { @by_start.entries().map(entry => entry.value) }

pub spec fn TurnSet.holds(self, turn: Turn) -> Bool {
  any entry in @by_start.entries() { entry.value.holds(turn) }
}

pub spec fn TurnSet.starts_a_run(self, turn: Turn) -> Bool {
  any entry in @by_start.entries() { entry.key == (turn.period, turn.offset) }
}

pub spec fn TurnSet.run_count(self, period: Int) -> Int {
  @by_start.entries().count(entry => entry.value.period == period)
}

// How many of the turns have this slot.
pub spec fn TurnSet.copies_of(self, slot: Int) -> Int {
  @by_start.entries().count(entry => entry.value.has(slot))
}

pub spec fn TurnSet.total_weight(self, base: Int) -> Int {
  @by_start.entries().sum(entry => entry.value.count * weight(base, entry.value.period))
}

pub spec fn has_one_more(more: TurnSet, fewer: TurnSet, turn: Turn) -> Bool {
  not fewer.holds(turn)
    and (every other: Turn { more.holds(other) == (other == turn or fewer.holds(other)) })
    and (every slot: Int {
      more.copies_of(slot) == fewer.copies_of(slot) + Int(turn.has(slot))
    })
    and every base: Int {
      more.total_weight(base) == fewer.total_weight(base) + weight(base, turn.period)
    }
}

spec fn has_one_more_run(more: TurnSet, fewer: TurnSet, run: Run) -> Bool {
  (every turn: Turn {
    Int(more.holds(turn)) == Int(fewer.holds(turn)) + Int(run.holds(turn))
  })
    and (every slot: Int {
      more.copies_of(slot) == fewer.copies_of(slot) + Int(run.has(slot))
    })
    and (every period: Int {
      more.run_count(period) == fewer.run_count(period) + Int(period == run.period)
    })
    and every base: Int {
      more.total_weight(base) == fewer.total_weight(base) + run.count * weight(base, run.period)
    }
}

spec fn are_same(a: TurnSet, b: TurnSet) -> Bool { a.by_start.entries() == b.by_start.entries() }
