// A schedule: who owns each slot, and which slots are spare.

part proofs/cycle

import sorted
import ./deadline { Deadline }
import ./pool { Pool }
import ./refusals { AdmitError, ChangeError, LeaveError, MoveError }
import ./roster { Roster }
import ./run { Run, are_most_frequent_first, have_rising_periods, runs_add_up }
import ./series { is_in_series, lane_weight, rounded, weight }
import ./turn { Turn, has_all_or_none, has_both_or_neither, unsplit }

type Period = Int where it >= 1

// A cycle stores its members' turns and its spare runs, and never lists its slots, so its size
// doesn't depend on its length.
pub type Cycle {
  // Each member's turn, or none if it has left. They're numbered from 0, in the order they joined.
  pub readonly turns: List<Turn?>,
  // After this many slots, the schedule repeats.
  pub readonly length: Period,
  // By member, like `turns`. A leaver's is never read again.
  deadlines: List<Deadline>,
  // The slot of the latest change or move. Until there's been one, it's the lowest that there is.
  remembered_slot: Int = Int.min_value(),
  roster: Roster,
  pool: Pool,
}
  // No slot is promised to two members.
  claim every slot: Int { has_one_owner_at_most(@turns, slot) }

  // The pool has just the slots that nobody owns.
  claim every slot: Int { @pool.copies_of(slot) == Int(not is_taken(@turns, slot)) }

  claim every member, held in @turns {
    if held is some(turn) { @roster.member_with(turn) == member }
  }
  claim every turn: Turn {
    if @roster.member_with(turn) is some(member) { member < @turns.size and @turns[member] == turn }
  }

  claim @deadlines.size == @turns.size and every member, held in @turns {
    if held is some(turn) { @deadlines[member].is_met_by(turn) }
  }
  claim every kept in @deadlines { kept.since <= @remembered_slot }

  // The length is the longest period of a present member, or the series' start if there is none.
  claim @length == @pool.base
    or any held in @turns { held is some(turn) and turn.period == @length }
  claim is_in_series(@pool.base, @length)
  claim every held in @turns {
    if held is some(turn) {
      turn.period <= @length and is_in_series(@pool.base, turn.period)
    }
  }

// Returns a cycle with no members, whose periods will all be the base times a power of two.
pub fn empty(base: Int, capacity: Size = 0) -> Cycle {
  require base >= 1

  claim result.turns.is_empty() and result.length == base
  claim result.base() == base and result.room() == base * lane_weight and result.is_packed()
  claim result.remembered_slot() == Int.min_value()

  var turns = List<Turn?>(), deadlines = List<Deadline>()
  turns.reserve(capacity)
  deadlines.reserve(capacity)
  Cycle { turns, length: base, deadlines, roster: Roster.new(capacity), pool: Pool.new(base) }
}

// Returns a member's turn, or none if that number has left or was never given.
pub fn Cycle.turn_of(self, member: Int) -> Turn? {
  claim result == if 0 <= member < @turns.size { @turns[member] } else { none }

  try @turns.get(member)
}

// Returns the member that owns a slot, or none if it's spare. Any Int is a slot, so a running
// counter needn't be reduced by the length. It takes one lookup for each period in use, at most 63.
pub fn Cycle.owner(self, slot: Int) -> Size? {
  claim if result is some(member) { member < @turns.size }
  claim (result is none) == not is_taken(@turns, slot)
  claim every member, turn in @turns { (result == member) == owns(turn, slot) }
  claim terminates
  claim never panics

  @roster.owner(slot)
}

// Returns all the slots that nobody owns, as runs with the most frequent first.
pub fn Cycle.spare(self) -> List<Run> {
  claim every slot: Int {
    result.count(run => run.has(slot)) == Int(@owner(slot) is none)
  }

  claim are_most_frequent_first(result)
  claim if @is_packed() { result.size <= 63 and have_rising_periods(result) }
  claim every run in result { @length % run.period == 0 } by {
    spare_turn_fits_length(self, run.first())
    series.shorter_divides_longer(@base(), run.period, @length)
  }

  claim terminates
  claim never panics

  @pool.runs()
}

// Returns how many of the cycle's `length` slots are spare.
pub fn Cycle.spare_count(self) -> Int {
  claim result == range_list(0, @length).count(slot => @owner(slot) is none)
  claim terminates
  claim never panics

  runs = @spare()
  proof runs_add_up(runs, @length)
  prove runs.sum(run => run.slots_in(@length))
    == range_list(0, @length).count(slot => @owner(slot) is none)

  var total = 0
  for at, run in runs {
    invariant total == runs[..at].sum(done => done.slots_in(@length))

    // No slot is in two runs, so the total can't overflow.
    prove total + run.slots_in(@length) <= @length
    total += @length / run.period * run.count
  }

  total
}

// Gives a newcomer a turn out of the spare slots, and returns its number. That takes a spare run
// whose period is at most the gap. Nobody else's turn moves and the series stays the same, so even
// a nearly empty cycle may have no room. Moving members may make some. The cycle may get longer.
//
// A sorted map's `count_one_more` only panics at 2^48 entries, long after memory has run out.
pub fn Cycle.admit(edit self, gap: Int) -> Size fails AdmitError {
  claim (fails :gap_below_one) == (gap < 1)
  claim succeeds == (old self).spare().any(run => run.period <= gap)
  claim succeeds == (old self).has_turn_within(gap)
  claim if (old self).is_packed() {
    @is_packed() and succeeds == (gap >= @base() and weight(@base(), gap) <= (old self).room())
  }

  claim if fails { identical(self, old self) }
  claim if succeeds {
    result == old @turns.size and @turns.size == result + 1 and @turns[..result] == old @turns
  }

  claim if succeeds {
    @turns[result] is some(turn) and turn.period == rounded(@base(), gap) <= gap
  }

  claim if succeeds {
    @has_joined_with(result, gap) and @deadlines[..result] == old @deadlines
  }

  claim if succeeds { @length == max(old @length, rounded(@base(), gap)) }
  claim if succeeds { @room() == (old self).room() - weight(@base(), gap) }
  claim @base() == (old self).base() and @remembered_slot == old @remembered_slot
  claim terminates
  claim never panics except [sorted.SortedMap.count_one_more]

  if gap < 1 { fail :gap_below_one }
  turn = @pool.deal(gap) else fail :no_room
  prove turn.has(turn.offset)
  prove not is_taken(@turns, turn.offset)
  member = @turns.size
  @turns.push(turn)
  @deadlines.push(Deadline.new(turn, gap))
  @roster.add(turn, member)
  @length = max(@length, turn.period)
  member
}

// Makes a member's slots spare. Everyone else keeps their turn and their number, and this number is
// never given again. The cycle may get shorter.
pub fn Cycle.leave(edit self, member: Int) fails LeaveError {
  claim fails == ((old self).turn_of(member) is none)
  claim if fails { identical(self, old self) }
  claim if succeeds { @turns == (old @turns).with_item_at(member, none) }
  claim @base() == (old self).base() and @remembered_slot == old @remembered_slot
  claim terminates
  claim never panics except [sorted.SortedMap.count_one_more]

  turn = @turn_of(member) else fail :no_such_member
  @pool.release(turn)
  @turns[member] = none
  @roster.remove(turn)
  @length = @roster.longest_period() else @pool.base
}

// Gives a member a turn whose period is the new gap, rounded down to the series. `slot` is the
// first that hasn't been served yet, and can't be below that of the latest change or move. The
// member's next turn from there never gets later, and only gets earlier if its period gets shorter.
// Nobody else's turn moves.
pub fn Cycle.change_gap(edit self, member: Int, gap: Int, slot: Int) fails ChangeError {
  spec before = (old self).turn_of(member)

  claim (fails :no_such_member) == (before is none)
  claim (fails :gap_below_one) == (before is not none and gap < 1)
  claim (fails :slot_went_back) == (before is not none and gap >= 1 and slot < old @remembered_slot)
  claim if succeeds { @remembered_slot == slot }
  claim if before is some(turn) and gap >= turn.period and slot >= old @remembered_slot { succeeds }
  claim if before is some(turn) and turn.period <= gap < 2 * turn.period {
    identical(self, Cycle { ..old self, deadlines: @deadlines, remembered_slot: @remembered_slot })
  }

  claim if fails :no_room {
    every wanted: Turn { not (old self).could_take(member, gap, wanted) }
  }

  claim if before is some(turn) and fails :not_yet(wait) {
    wait == turn.wait_from(slot) + 1
      and (any wanted: Turn { (old self).could_take(member, gap, wanted) })
      and every wanted: Turn {
        if (old self).could_take(member, gap, wanted) { wanted.wait_from(slot) >= wait }
      }
  }

  claim if fails { identical(self, old self) }
  claim if succeeds {
    @turns == (old @turns).with_item_at(member, @turn_of(member))
  }

  claim if succeeds and before is some(turn) {
    @turn_of(member) is some(changed)
      and changed.period == rounded(@base(), gap) <= gap
      and changed.wait_from(slot) <= turn.wait_from(slot)
      and (gap < turn.period or changed.wait_from(slot) == turn.wait_from(slot))
  }

  claim if succeeds {
    max_wait = min((old self).max_wait_of(member, slot), gap - 1)
    @deadlines == (old @deadlines).with_item_at(member, Deadline { gap, since: slot, max_wait })
  }

  claim @base() == (old self).base()
  claim terminates
  claim never panics except [sorted.SortedMap.count_one_more]

  turn = @turn_of(member) else fail :no_such_member
  if gap < 1 { fail :gap_below_one }
  if slot < @remembered_slot { fail :slot_went_back }
  changed = @pool.exchange(turn, gap, slot) else {
    proof choices_are_offers(self, member, turn, gap)
    proof spare_turn_gives_a_choice(self, member, gap)
    if @pool.can_deal(gap) { fail :not_yet(turn.wait_from(slot) + 1) }
    fail :no_room
  }

  // If a longer gap put the deadline back, changes and moves together could starve a member.
  max_wait = min(@deadlines[member].max_wait_from(turn, slot), gap - 1)
  deadline = Deadline { gap, since: slot, max_wait }
  prove changed.has(changed.offset) and @pool.copies_of(changed.offset) >= 0
  prove turn.has(changed.offset) or not is_taken(@turns, changed.offset)
  prove has_one_owner_at_most(@turns, changed.offset)
  update = Update { member, from: turn, to: changed, deadline }
  update.apply(edit @turns, edit @roster, edit @deadlines, edit @remembered_slot)
  if changed != turn { @length = @roster.longest_period() else never }
}

// Gives a member the turn with this offset and the same period, and returns how many slots after
// `slot` that turn first comes. `slot` is the first that hasn't been served yet. It can't be below
// that of the latest change or move, and mustn't be reduced by the length. The member never has to
// wait longer than its gap, and nobody else's turn moves.
pub fn Cycle.move(edit self, member: Int, offset: Int, slot: Int) -> Int fails MoveError {
  spec before = (old self).turn_of(member)

  claim (fails :no_such_member) == (before is none)
  claim (fails :out_of_range) == (before is some(turn) and not (0 <= offset < turn.period))
  claim (fails :slot_went_back)
    == (before is some(turn) and 0 <= offset < turn.period and slot < old @remembered_slot)
  claim if before is some(turn) and 0 <= offset < turn.period and slot >= old @remembered_slot {
    wanted = Turn { ..turn, offset }
    is_open = (old self).is_open_to(member, wanted)
    is_in_time = wanted.wait_from(slot) <= (old self).max_wait_of(member, slot)
    (fails :taken) == not is_open and succeeds == (is_open and is_in_time)
  }

  claim if before is some(turn) and fails :not_yet(wait) { wait == turn.wait_from(slot) + 1 }
  claim if fails or before?.offset == offset { identical(self, old self) }
  claim if succeeds and before is some(turn) {
    @turns == (old @turns).with_item_at(member, Turn { ..turn, offset })
      and result == Turn { ..turn, offset }.wait_from(slot)
  }

  claim if succeeds and before?.offset != offset {
    max_wait = (old self).max_wait_of(member, slot)
    kept = Deadline { ..(old @deadlines)[member], since: slot, max_wait }
    @deadlines == (old @deadlines).with_item_at(member, kept) and @remembered_slot == slot
  }

  claim @length == old @length and @base() == (old self).base()
  claim terminates
  claim never panics except [sorted.SortedMap.count_one_more]

  turn = @turn_of(member) else fail :no_such_member
  if offset < 0 or offset >= turn.period { fail :out_of_range }
  if slot < @remembered_slot { fail :slot_went_back }
  moved = Turn { ..turn, offset }
  wait = moved.wait_from(slot)
  if moved == turn { return wait }

  proof open_turn_is_spare(self, member, turn, moved)
  spare = @pool.spare_around(moved) else fail :taken

  // The spare turn has all of the new one's slots. Keep this step, though the prover can do without
  // it by a long search. A program with claims of its own proves `move` again when it's released,
  // and doesn't get the searches that are saved in proofs/found.
  prove @is_open_to(member, moved) by {
    has_all_or_none(@base(), spare, moved)
    pool.has_its_slots(@pool, spare)
  }

  max_wait = @deadlines[member].max_wait_from(turn, slot)
  if wait > max_wait { fail :not_yet(turn.wait_from(slot) + 1) }

  @pool.deal_from(spare, moved)
  @pool.release(turn)
  deadline = Deadline { ..@deadlines[member], since: slot, max_wait }
  update = Update { member, from: turn, to: moved, deadline }
  update.apply(edit @turns, edit @roster, edit @deadlines, edit @remembered_slot)
  wait
}

// What a change of gap or a move does to its member, once the pool has swapped the two turns.
type Update { member: Int, from: Turn, to: Turn, deadline: Deadline }

// This takes the fields and not the Cycle, whose claims don't hold until they agree with the pool.
inline fn Update.apply(
  self,
  edit turns: List<Turn?>,
  edit roster: Roster,
  edit deadlines: List<Deadline>,
  edit remembered_slot: Int,
) {
  deadlines[@member] = @deadline
  remembered_slot = @deadline.since
  if @to == @from { return }
  turns[@member] = @to
  roster.remove(@from)
  roster.add(@to, @member)
}

spec fn owns(turn: Turn?, slot: Int) -> Bool { turn is some(held) and held.has(slot) }

spec fn is_taken(turns: [Turn?], slot: Int) -> Bool {
  any turn in turns { owns(turn, slot) }
}

spec fn has_one_owner_at_most(turns: [Turn?], slot: Int) -> Bool {
  every i in 0..turns.size {
    every j in 0..i { not (owns(turns[i], slot) and owns(turns[j], slot)) }
  }
}

// Every period is this base times a power of two.
pub spec fn Cycle.base(self) -> Int { @pool.base }

// A change or a move is refused at any slot below this.
pub spec fn Cycle.remembered_slot(self) -> Int { @remembered_slot }

// The weight of all the spare slots.
pub spec fn Cycle.room(self) -> Int { @pool.room() }

// Whether some spare run is frequent enough for a gap.
pub spec fn Cycle.has_turn_within(self, gap: Int) -> Bool { @pool.has_turn_within(gap) }

// Whether the spare slots are gathered up, as they always are until someone leaves, changes or
// moves.
pub spec fn Cycle.is_packed(self) -> Bool { @pool.is_packed() }

// Whether a turn has the period for a gap, and is open to the member.
pub spec fn Cycle.could_take(self, member: Int, gap: Int, turn: Turn) -> Bool {
  turn.period == rounded(@base(), gap) <= gap and @is_open_to(member, turn)
}

// Whether a turn's slots are all spare or the member's own.
pub spec fn Cycle.is_open_to(self, member: Int, turn: Turn) -> Bool {
  every slot: Int {
    if turn.has(slot) { @owner(slot) is none or @owner(slot) == member }
  }
}

// Whether a member has this gap, and hasn't been changed or moved.
pub spec fn Cycle.has_joined_with(self, member: Int, gap: Int) -> Bool {
  @turn_of(member) is some(turn) and @deadlines[member].is_new(turn, gap)
}

// Whether the cycle knows at slot `now` that a member has this gap, and has to be served by `due`.
pub spec fn Cycle.has_deadline(self, member: Int, gap: Int, now: Int, due: Int) -> Bool {
  @turn_of(member) is some(turn) and @deadlines[member].is_at(turn, gap, now, due)
}

// How many slots after `slot` a present member has to be served by.
pub spec fn Cycle.max_wait_of(self, member: Int, slot: Int) -> Int {
  require slot >= @remembered_slot()

  turn = @turn_of(member) else return 0
  @deadlines[member].max_wait_from(turn, slot)
}
