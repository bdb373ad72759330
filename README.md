# turns
This package builds a repeating cycle of slots in which every member comes around within its own deadline. It's for things that have to take turns, such as sensors on one wire or notices on one screen. The problem is known as pinwheel scheduling.

## Getting started
Time is divided into numbered *slots*. Each slot either belongs to one member or is *spare*. You give each member's *gap*, which is the longest distance allowed from one of its slots to the next. So a gap of 1 means every slot.

In your Stet project, run `stet add PATH/TO/THIS/FOLDER local/turns`, which can take a few minutes the first time. Then put this in src/main.stet:

```stet
import local/turns

fn main() {
  // These are the gaps of members 0, 1 and 2.
  cycle = turns.plan([2, 5, 9]) catch e {
    Console.print("no schedule: {e}")
    return
  }

  for slot in 0..cycle.length {
    match cycle.owner(slot) {
      some(member) => Console.print("slot {slot}: member {member}")
      none => Console.print("slot {slot}: spare")
    }
  }
}
```

`stet run` prints the cycle's eight slots, which then repeat:

```text
slot 0: member 0
slot 1: member 1
slot 2: member 0
slot 3: member 2
slot 4: member 0
slot 5: member 1
slot 6: member 0
slot 7: spare
```

The rest of this page uses these words:
- A *turn* is a set of evenly spaced slots, and each member has one. Its *period* is the spacing, and its *offset* is its first slot, counting from 0. Member 1 has slots 1, 5, 9 and so on, which is the turn with offset 1 and period 4.
- A cycle's periods all come from one *series*, in which each number is twice the one before, such as 1, 2, 4, 8 or 3, 6, 12. The first number is the *series' start*, and it's always odd. A member's period is its gap rounded down to the series, so here the gaps of 2, 5 and 9 get periods of 2, 4 and 8.
- A member's *share* is the part of all the slots that it needs, which is 1/g for a gap of g.

For a longer example, demo/main.stet draws a cycle of sensors as newcomers ask to join. Run it from this folder with `stet run demo/main.stet`.

## What's proved
The package makes three main promises, which are proved for every input:
1. **No member ever waits longer than its gap,** including across the end of the cycle. That stays true while members join, leave, change their gaps and move, so long as you [count the slots correctly](#counting-slots). A changed gap counts from the slot of the change.
2. **A schedule is always found if the shares total a half or less.**
3. **Finding no schedule is reported separately from demand that exceeds all the slots.** The shares are added up with no rounding error.

These are proved too:
- No slot has two owners, and the calls that read a cycle give what their table below says.
- Each call is refused exactly when this page says that it is.
- A call that succeeds keeps the rules below about the series, periods, next turns and deadlines, and about leaving other members alone. The next section has the exceptions.
- Planning, `owner`, `spare`, `spare_count`, `wait_from` and the four calls that change a cycle always end. None of them panics unless memory runs out, or in planning, the stack.

The proofs assume the claims of Stet's own libraries, such as its sort, its sorted map and its big integers. Filling that map, at 2^48 entries, counts as running out of memory. They take `Turn.has` and `Run.has`, one line each, as the meaning of those two types. No promise rests on a check at run time, but a `Turn` or a `Run` that you build yourself is checked to be in range.

## What's only tested
- The refusals' messages, the demo and the first example's output are only tested.
- So is the choice of an offset when several would do, and whether neighboring spare slots are listed together.
- That the order of the gaps doesn't matter is proved for `plan`, but only tested for `plan_ready_for`.
- No limit on time or memory is proved. test/scale.stet runs members by the million and prints its times, but sets no limit on them.
- slow/release.sh tests that programs which import the package can be released, with and without claims of their own. A program's release only proves the package's claims if its own depend on them, and `stet prove deps` proves them all.

## Planning
`plan(gaps)` returns a `Cycle`, whose members are numbered by their positions in `gaps`. It uses the series that leaves the largest share of the slots spare, and a tie goes to the one that gives the most frequent member the longest period. The cycle is no longer than the longest gap. Reordering the gaps may change the offsets, but not the series, anyone's period or the kind of refusal.

| `plan` fails with the first of | When |
|-|-|
| `:gap_below_one(member)` | A gap is 0 or negative. It names the first such member. |
| `:overloaded` | The shares total more than 1, so no schedule exists. |
| `:not_found` | The rounded gaps don't fit on any series. Some other kind of schedule may exist. |

`plan_ready_for(gaps, ready_gap)` does the same, but only tries the series that start at or below `ready_gap`, which is the shortest gap that you expect a newcomer to have. Before anything else, it fails with `:ready_gap_below_one` if that gap is 0 or negative.

## Reading a cycle
| Call | What it gives |
|-|-|
| `cycle.owner(slot)` | The member whose turn has that slot, or none if it's spare. Any Int is a slot. |
| `cycle.length` | The number of slots after which it repeats. That's the longest period of a present member, or the series' start if there is none. |
| `cycle.turn_of(member)` | That member's `Turn`, with its `offset` and `period`, or none if the number has left or was never given. A turn's `wait_from(slot)` counts the slots until it's next. |
| `cycle.turns` | The same, as a list with an item for each number given so far. |
| `cycle.spare()` | Each spare slot once, in a list of *runs* with the most frequent first. A `Run` is `count` slots from `offset`, again every `period`. Until someone leaves, changes or moves, there are at most 63, and no two have the same period. |
| `cycle.spare_count()` | How many of the slots from 0 to `length - 1` are spare. |

## Counting slots
You *serve* a slot by letting its owner use it when its time comes. `change_gap` and `move` take a `slot`, which has to be the first that you haven't served yet, since that's how the cycle tells when a member was last served. **Give both calls a count that keeps rising,** even if you never move anyone. Don't reduce it by the length, and keep counting as you were when the length changes.

The cycle remembers the slot of its latest successful change or move, whichever member that was for, and refuses a lower one as `:slot_went_back`. An equal slot is fine, and the first change or move may have any slot. A change to the same gap is remembered, but a move to the offset that the member already has isn't.

**A wrong slot that isn't below the remembered one can't be noticed,** and can make a member wait longer than its gap. If you give slot 1 again at slot 9, a whole lap of 8 looks like no time at all. A slot that's too high is remembered like any other, so changes and moves are then refused until your count reaches it.

## Changing a running cycle
Members can join, leave, change their gaps and move between any two slots. Everyone else keeps just the slots that they had, and the series stays the same. A switch to a new plan has no such promise, and can miss anyone's deadline.

A refused call changes nothing. If the refusal is `:not_yet(wait)`, serve `wait` more slots, which goes just past the member's next slot. Asking again then succeeds, if nothing else has changed.

```stet
import local/turns

// Serves some slots, and returns the first that hasn't been served.
fn serve(cycle: turns.Cycle, from: Int, count: Int) -> Int {
  for slot in from..from + count {
    if cycle.owner(slot) is some(member) { Console.print("slot {slot}: sensor {member}") }
  }

  from + count
}

fn main() {
  var cycle = turns.plan_ready_for(List.filled(8, 8), 4)
  var now = serve(cycle, 0, 8)

  // Two sensors are unplugged, and sensor 4 speeds up.
  cycle.leave(2)
  cycle.leave(3)
  cycle.change_gap(4, 4, now) catch :not_yet(wait) {
    // It's due in slot 9, and the spare turn doesn't come until slot 10.
    now = serve(cycle, now, wait)
    cycle.change_gap(4, 4, now)
  }

  // Sensor 0 slows down, but keeps its next turn, in slot 16. Then sensor 8 is added.
  cycle.change_gap(0, 20, now)
  Console.print("sensor {cycle.admit(8)} joins")
  _ = serve(cycle, now, 16)
}
```

### Joining
`cycle.admit(gap)` gives a newcomer a turn, and returns its number. The cycle may get longer. It fails with `:gap_below_one` if the gap is 0 or negative. Otherwise it fails with `:no_room` unless some turn of the series, with a period at most the gap, is wholly spare. So there are two ways to have plenty spare and no room:
- **The series starts too high.** `plan([1000])` uses 125, 250, 500, 1000, and admits no gap below 125. To avoid that, name the gap with `plan_ready_for`. Then, until someone leaves, changes or moves, a newcomer with at least that gap always gets in if all the shares, with its own, total a half or less.
- **The spare slots are scattered.** Freed slots join up where they can, but nobody is moved to bring them together [unless you ask](#moving-a-member).

### Leaving
`cycle.leave(member)` makes the member's slots spare at once, and its number is never given again. It fails with `:no_such_member` if the number has left, or was never given.

### Changing a gap
`cycle.change_gap(member, gap, slot)` rounds the new gap down to the series, and gives the member that period.

A member's *next turn* is its first slot at or after the one that you give, and a change never makes it later. The same period changes no turn or spare run, though the new gap then limits a move. A longer one always finds room, and the next turn stays where it was. A shorter one needs a turn whose slots are all spare or the member's own.

| `change_gap` fails with the first of | When |
|-|-|
| `:no_such_member` | The number has left, or was never given. |
| `:gap_below_one` | The gap is 0 or negative. |
| `:slot_went_back` | The slot is below that of the cycle's latest change or move. |
| `:no_room` | There's no such turn, or the gap is below the series' start. |
| `:not_yet(wait)` | There are such turns, but they all come later than the member's next turn. |

### Moving a member
`cycle.move(member, offset, slot)` gives the member the turn with that offset and the same period, and returns how many slots there are from `slot` to its first one there. Its old slots are spare at once, and the length stays the same. Moving to the offset that it already has changes nothing.

Here a gap of 2 would find no room, until the member that's in the way has moved:

```stet
import local/turns

fn main() {
  // The offsets are 0, 2, 1 and 3, so these leavers free slots 1 and 2 of every 4.
  var cycle = turns.plan([4, 4, 4, 4])
  cycle.leave(1)
  cycle.leave(2)

  // Slot 0 has been served. Sensor 3 moves to offset 2, which frees all the odd slots.
  wait = cycle.move(3, 2, 1)
  Console.print("sensor 3 is next in slot {1 + wait}")
  Console.print("sensor {cycle.admit(2)} joins")
}
```

| `move` fails with the first of | When |
|-|-|
| `:no_such_member` | The number has left, or was never given. |
| `:out_of_range` | The offset is below 0, or isn't below the member's period. |
| `:slot_went_back` | The slot is below that of the cycle's latest change or move. |
| `:taken` | Another member owns a slot of the new turn. |
| `:not_yet(wait)` | The new turn would first come after the member's deadline. |

A member's *deadline* is the slot where it was last served, plus its gap, unless its gap has been changed since. One that was served in slot 0 with a gap of 4 has to be served again by slot 4. So it can move to offset 3 at slot 1, 2 or 3, but at slot 4 it's told to wait one slot. A move that doesn't make the next turn later never has to wait, and no move changes the deadline.

After `change_gap(member, gap, slot)`, the deadline is `slot + gap - 1` or the deadline that the member already had, whichever is earlier. That stands until it's served or changed again. So if a member was served in slot 0, and its gap is cut from 7 to 4 at slot 3, it's due by slot 6.

In two cases the deadline is earlier than you might expect, so a move may be told to wait though it would keep the gap:
- A member that hasn't been served yet counts as served one period before its first turn. So on a new `plan([4])`, a move to offset 3 at slot 0 has to wait.
- A change of gap can bring the deadline forward, but never puts it back. A longer gap only helps a move once the member has been served again.

## Size and speed
A cycle never lists its slots, so gaps can be as long as an Int allows. These times were measured with a million members on one machine, and aren't limits.

| Job | Time |
|-|-|
| Planning | About 0.2 s, or up to 4 s if many different shares total within a hair of 1, where the time grows faster than their number |
| `owner` | About 0.1 microseconds with a few different periods in use, and up to about 2 with 60 of them |
| Joining, leaving, changing or moving | 0.2 to 10 microseconds |

Such a cycle starts at about 100 MB. Two things make it grow:
- **It keeps about 40 bytes for each member that has left.** After 20 million had joined and left one at a time, a program used 800 MB.
- **Periods that are far longer than the number of members leave many spare runs** when members slow down or move. With a million members, moving each to a random offset in a period of 2^30 took about 35 microseconds a move, and 650 to 830 MB. Changing every gap to the largest Int took about 90 microseconds a change, and 2.4 GB. Both grow with each doubling of the period. `spare` and `spare_count` go through all the runs.

## Working on the package
turns.stet is what callers import, cycle.stet has a cycle's calls, and refusals.stet has their errors. Each function's claims are at its top, and proved.stet has the promises in terms of who owns each slot. A module's spec functions stay with the claims that name them, and its lemmas are in the file of the same name in proofs/.

test/ has the tests of the public calls, by topic, and the scripts that `stet test --scripts` runs. A private module's tests are beside it. As a second check on what's proved, test/model.tests compares planning and joining with a slow planner, for gaps up to 16. test/running.tests makes random calls beside a table of every slot, and checks that nobody misses a deadline.

After a change, run `stet prove --thorough` and `stet test --thorough --scripts`. Then run slow/release.sh by hand, which takes several minutes.
