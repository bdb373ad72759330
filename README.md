# turns
Builds a repeating cycle of slots in which every member comes around within its own deadline, such as sensors on one wire or notices on one screen. This is known as pinwheel scheduling.

You give each member's *gap*, the longest allowed distance from one of its turns to the next. A gap of 1 means every slot, and a gap of g needs a *share* of 1/g of the slots. The package rounds the gaps down to a doubling series such as 3, 6, 12, choosing the series that leaves most spare, and deals out the slots by splitting residue classes.

Add it with `stet add PATH/TO/THIS/FOLDER local/turns`, and then:

```stet
import local/turns

fn main() {
  var cycle = turns.plan([4, 7, 7, 15]) catch e {
    Console.print("no schedule: {e}")
    return
  }

  for slot in 0..cycle.length {
    match cycle.owner(slot) {
      some(member) => Console.print("slot {slot} is member {member}'s")
      none => Console.print("slot {slot} is spare")
    }
  }

  newcomer = cycle.admit(30)
  if cycle.turn_of(newcomer) is some(turn) {
    Console.print("member {newcomer} comes every {turn.period} slots")
  }
}
```

demo/main.stet draws that cycle. Build and run it with `stet build demo/main.stet -o tmp/demo && tmp/demo`.

| Call | What it gives |
|-|-|
| `plan(gaps)` | A `Cycle`, whose members are numbered by their positions in `gaps`. |
| `plan_ready_for(gaps, ready_gap)` | The same, on a series that starts at or below `ready_gap`, the shortest gap that you expect a newcomer to have. |
| `cycle.owner(slot)` | The member that owns a slot, or none if it's spare. Any Int is a slot. |
| `cycle.length` | The number of slots after which it repeats. That's the longest period of a present member, or the series' start if there is none. |
| `cycle.turn_of(member)` | That member's `offset` and `period`, or none if the number has left or was never given. A turn's `wait_from(slot)` counts the slots until it's next. |
| `cycle.turns` | The same, as a list with an item for each number given so far. |
| `cycle.spare()` | The spare slots, as runs, the most frequent first. Each is `count` slots from `offset`, again every `period`. There are at most 63 until someone leaves, changes or moves, and then there may be many with one period. |
| `cycle.spare_count()` | How many of the `length` slots are spare. |
| `cycle.admit(gap)` | A newcomer's number. It fails with `:no_room` or `:gap_below_one`. The cycle may get longer. |
| `cycle.leave(member)` | Makes its slots spare at once. Its number is never given again. It fails with `:no_such_member`. |
| `cycle.change_gap(member, gap, slot)` | Rounds the new gap down to the series, and gives the member that period. `slot` is the first that hasn't been served yet. |
| `cycle.move(member, offset, slot)` | Gives the member the turn with that offset and the same period. It returns how many slots there are from `slot` to its first turn there. |

| `plan` fails with | When |
|-|-|
| `:gap_below_one(member)` | A gap is 0 or negative. It names the first such member. |
| `:overloaded` | The shares total more than 1, so no schedule exists. |
| `:not_found` | The shares total more than a half and at most 1, and no doubling series fits. Some other kind of schedule may exist. |

`plan_ready_for` fails in the same ways, but only tries the series that start low enough. Before any of those, it fails with `:ready_gap_below_one` if the named gap is 0 or negative.

## Changing a running cycle
Members can join, leave, change their gaps and move between any two slots, and nobody else's turn moves. That isn't so of a switch to a new plan, which can miss anyone's deadline.

```stet
import local/turns

// Serves some slots, and returns the first that hasn't been served.
fn serve(cycle: turns.Cycle, from: Int, count: Int) -> Int {
  for slot in from..from + count {
    if cycle.owner(slot) is some(member) { Console.print("slot {slot}: sensor {member}") }
  }

  from + count
}

fn main() {
  var cycle = turns.plan_ready_for(List.filled(8, 8), 4)
  var now = serve(cycle, 0, 8)

  // Two sensors are unplugged, and sensor 4 speeds up.
  cycle.leave(2)
  cycle.leave(3)
  cycle.change_gap(4, 4, now) catch :not_yet(wait) {
    // It's due in slot 9, and the spare turn doesn't come until slot 10.
    now = serve(cycle, now, wait)
    cycle.change_gap(4, 4, now)
  }

  // Sensor 0 slows down, but keeps its next turn, in slot 16. Then sensor 8 is added.
  cycle.change_gap(0, 20, now)
  Console.print("sensor {cycle.admit(8)} joins")
  _ = serve(cycle, now, 16)
}
```

A member's *next turn* is its first at or after the slot that you give, and a change never makes it later. The same period changes no turn, though the new gap then limits a move. A longer one always finds room, and the next turn stays where it was. A shorter one needs a turn whose slots are all spare or the member's own, and which comes no later.

| `change_gap` fails with the first of | When |
|-|-|
| `:no_such_member` | The number has left, or was never given. |
| `:gap_below_one` | The gap is 0 or negative. |
| `:slot_went_back` | The slot is below that of the cycle's latest change or move. |
| `:no_room` | There's no such turn, or the gap is below the series' start. |
| `:not_yet(wait)` | There are such turns, but they all come too late. Serve `wait` more slots, which goes just past the member's next turn. Asking again then succeeds, if nothing else has changed. |

No refusal changes anything.

### Counting slots
The cycle tells when a member was last served from the slots that you give to `change_gap` and `move`. **Give both calls a count that keeps rising,** even if you never move anyone. Don't reduce it by the length, and keep counting as you were when the length changes.

The cycle remembers the slot of its latest successful change or move, whichever member that was for, and refuses a lower one as `:slot_went_back`. An equal slot is fine, and the first change or move may have any slot. A change to the same gap is remembered, but a move to the offset that the member already has isn't.

**A wrong slot that isn't below the remembered one can't be noticed,** and can make a member wait longer than its gap. If you give slot 1 again at slot 9, a whole lap of 8 looks like no time at all. A slot that's too high is remembered like any other, so changes and moves are then refused until your count reaches it.

### Room for newcomers
A cycle's series never changes. A newcomer gets in exactly when some turn of that series, with a period at most its gap, is wholly spare. So there are two ways to have plenty spare and no room:
- **The series starts too high.** `plan([1000])` uses 125, 250, 500, 1000, and admits no gap below 125. To avoid that, name the gap with `plan_ready_for`. Then, until someone leaves, changes or moves, a newcomer with at least that gap always gets in if all the shares, with its own, total a half or less.
- **Scattered leavers may free no frequent turn.** Freed slots join up where they can, but nobody is moved to bring them together unless you ask. If members 1 and 2 leave `plan([4, 4, 4, 4])`, slots 1 and 2 of every 4 are spare, and a gap of 2 finds no room.

### Moving a member
Moving whoever is in the way makes room for that gap of 2:

```stet
import local/turns

fn main() {
  // The offsets are 0, 2, 1 and 3, so these leavers free slots 1 and 2 of every 4.
  var cycle = turns.plan([4, 4, 4, 4])
  cycle.leave(1)
  cycle.leave(2)

  // Slot 0 has been served. Sensor 3 moves to offset 2, which frees all the odd slots.
  wait = cycle.move(3, 2, 1)
  Console.print("sensor 3 is next in slot {1 + wait}")
  Console.print("sensor {cycle.admit(2)} joins")
}
```

The member keeps its number and its period. Its old slots are spare at once, and join up as a leaver's do. The length and the series stay the same. Moving to the offset that it already has changes nothing, and succeeds unless the slot went back.

| `move` fails with the first of | When |
|-|-|
| `:no_such_member` | The number has left, or was never given. |
| `:out_of_range` | The offset is below 0, or isn't below the member's period. |
| `:slot_went_back` | The slot is below that of the cycle's latest change or move. |
| `:taken` | Another member owns a slot of the new turn. |
| `:not_yet(wait)` | The new turn would first come after the member's deadline. Serve `wait` more slots, which goes just past the member's next turn. Asking again then succeeds, if nothing else has changed. |

A member's *deadline* is the slot where it was last served, plus its gap, unless its gap has been changed since. One that was served in slot 0 with a gap of 4 has to be served again by slot 4. So it can move to offset 3 at slot 1, 2 or 3, but at slot 4 it's told to wait one slot. A move that doesn't make the next turn later never has to wait.

A changed gap counts from the slot of the change. After `change_gap(member, gap, slot)`, the deadline is `slot + gap - 1` or the deadline that the member already had, whichever is earlier. That stands until it's served or changed again. So if a member was served in slot 0, and its gap is cut from 7 to 4 at slot 3, it's due by slot 6.

In two cases the deadline is earlier than you might expect, so a move may be told to wait though it would keep the gap:
- A member that hasn't been served yet counts as served one period before its first turn. So on a new `plan([4])`, a move to offset 3 at slot 0 has to wait.
- A change of gap can bring the deadline forward, but never puts it back. A longer gap only helps a move once the member has been served again.

## Size and speed
A cycle never lists its slots, so gaps can be as long as an Int allows. It stores its members' turns and deadlines and its spare runs, and keeps an empty item in `turns` and an unused deadline for each member that has left.

Planning for a million members took about 0.1 s, and finding an owner 25 to 650 ns. In a cycle of that size, joining, leaving or changing took about 1 microsecond, and a move takes up to twice as long as a leave. `spare` and `spare_count` go through all the spare runs. Slowing a member down adds a run for each doubling of its period. With a million members each doubled 42 times, a change or a leave took about 80 microseconds, and the program used 3.4 GB. Moving a million members with periods of 2^62 to random offsets scatters the runs as badly, and took about 200 microseconds a move.

The slow case in planning is many different shares that total 1, or within a hair of it, and its time grows faster than their number: a million have taken 1.2 to 3.2 s, and four million 18 to 25 s.

## What's proved
**Gaps**
- No member waits longer than its gap, from any slot, including across the end of the cycle. That includes newcomers. A changed gap counts from the slot of the change.
- That stays true while members join, leave, change and move, so long as you give `change_gap` and `move` the current slot, from a count that keeps rising. A slot below the remembered one is refused and does no harm. The cycle can't notice any other wrong slot.
- A member's next turn never gets later, unless you move that member.

**Slots**
- No slot is promised to two members, and `owner` agrees with `turns` and repeats every `length` slots.
- `spare` lists each slot that nobody owns once, and no others. The most frequent runs come first. Until someone leaves, changes or moves, there are at most 63, each with a longer period than the one before.
- `spare_count` is the number of slots from 0 to `length - 1` that nobody owns.
- `length` is the longest period of a present member, or the series' start if there is none. No call changes the series.

**Planning**
- `plan` finds a schedule whenever the shares total a half or less.
- It reports `:gap_below_one` exactly when a gap is below 1, and names the first such member.
- It reports `:overloaded` exactly when the gaps are valid and their shares total more than 1, with no rounding error. It reports `:not_found` only if no doubling series fits.
- It uses the doubling series that leaves the largest share spare. A tie goes to the series that gives the most frequent member the longest period.
- The series starts at an odd number, and each member's or newcomer's period is its gap rounded down to that series. A planned cycle is no longer than the longest gap.
- Reordering the gaps doesn't change the series, anyone's period or the kind of refusal.
- `plan_ready_for` refuses the named gap exactly when it's below 1. Otherwise it keeps `plan`'s promises, among the series that start at or below that gap, though the one about reordering is only tested.
- Until someone leaves, changes or moves, a newcomer with at least that named gap gets in if all the shares, with its own, total a half or less.

**Joining, leaving, changing and moving**
- Everyone else keeps just the slots that they had, and a refused call changes nothing.
- `admit` succeeds exactly when some turn of the cycle's series is frequent enough and wholly spare. It never uses a turn outside the series.
- `leave` succeeds exactly when the member is present. Its slots become spare, and its number is never given again.
- `change_gap` gives the member its new gap rounded down to the series. The same period changes no turn or spare run, and a longer one keeps the next turn.
- `move` gives the member just the slots of its new turn, and returns the wait for the first of them. The length stays the same, and a move to the same offset changes nothing.
- The remembered slot is that of the latest successful change, or move to another offset. A new plan accepts any slot.
- `change_gap` and `move` are refused exactly as their tables say. After `:not_yet`, asking again right after the wait succeeds, if nothing else has changed.

**No hangs or crashes**
- `plan` and `plan_ready_for` always end, and don't panic unless memory or the stack runs out.
- `owner`, `spare`, `spare_count`, `admit`, `leave`, `change_gap`, `move` and `wait_from` always end, and don't panic unless memory runs out.

The proofs don't say which offset a member gets, unless you choose it. Nor do they limit time or memory, except that planning only adds up shares the slow way when their total is very close to 1.

They assume the claims of Stet's own libraries, such as its sort, its sorted map and its big integers. Filling that map, at 2^48 spare runs, counts as running out of memory. They take `Turn.has` and `Run.has`, one line each, as the meaning of a turn and a run. No promise rests on a check at run time, but a `Turn` or a `Run` that you build yourself is checked to be in range.

## What's only tested
The errors' messages, the demo, which offset a member gets when several would do, and that neighboring spare turns of the shortest period are listed as one run. test/scale.stet plans, replaces, changes and moves members by the million, and prints its times, but sets no limit on them.

That a program which imports the package can be released is tested by slow/release.sh, on this page's examples and on programs with and without claims of their own. It takes several minutes, so run it by hand after a change. A program's release only proves the package's claims if its own depend on them, and `stet prove deps` proves them all.

As a second check on what's proved, test/model.tests compares the package with a slow planner that writes out a table for every base. For gaps up to 16, they have to agree on the refusals, each member's period, how much is spare, and which newcomers get in. test/running.tests runs random joins, leaves, changes and moves, some with slots that went back, beside a table of every slot, and checks that nobody misses a deadline as the slots are served.
