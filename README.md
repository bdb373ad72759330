# turns
Builds a repeating cycle of slots in which every member comes around within its own deadline, such as sensors on one wire or notices on one screen. This is known as pinwheel scheduling.

You give each member's *gap*, the longest allowed distance from one of its turns to the next. A gap of 1 means every slot, and a gap of g needs a *share* of 1/g of the slots. The package rounds the gaps down to a doubling series such as 3, 6, 12, choosing the series that leaves most spare, and deals out the slots by splitting residue classes.

Add it with `stet add PATH/TO/THIS/FOLDER local/turns`, and then:

```stet
import local/turns

fn main() {
  var cycle = turns.plan([4, 7, 7, 15]) catch e {
    Console.print("no schedule: {e}")
    return
  }

  for slot in 0..cycle.length {
    match cycle.owner(slot) {
      some(member) => Console.print("slot {slot} is member {member}'s")
      none => Console.print("slot {slot} is spare")
    }
  }

  newcomer = cycle.admit(30)
  Console.print("member {newcomer} comes every {cycle.turns[newcomer].period} slots")
}
```

demo/main.stet draws that cycle. Build and run it with `stet build demo/main.stet -o tmp/demo && tmp/demo`.

| Call | What it gives |
|-|-|
| `plan(gaps)` | A `Cycle`, whose members are numbered by their positions in `gaps`. |
| `cycle.owner(slot)` | The member that owns a slot, or none if it's spare. Any Int is a slot. |
| `cycle.length` | The number of slots after which it repeats. |
| `cycle.turns[member]` | That member's `offset` and `period`. Its `wait_from(slot)` counts the slots until it's next. |
| `cycle.spare()` | The spare slots, as at most 63 runs, the most frequent first. Each is `count` slots from `offset`, again every `period`. |
| `cycle.spare_count()` | How many of the `length` slots are spare. |
| `cycle.admit(gap)` | A newcomer's number. It fails with `:no_room` or `:gap_below_one`. The cycle may get longer. |

| `plan` fails with | When |
|-|-|
| `:gap_below_one(member)` | A gap is 0 or negative. It names the first such member. |
| `:overloaded` | The shares total more than 1, so no schedule exists. |
| `:not_found` | The shares total more than a half and at most 1, and no doubling series fits. Some other kind of schedule may exist. |

`admit` never moves anyone and keeps to the cycle's series, so it needs a spare run whose period is at most the newcomer's gap. Even a nearly empty cycle may have none: `plan([1000])` uses the series 125, 250, 500, 1000, and admits no gap below 125. If `admit` finds no room, a new `plan` for everyone may. The gaps are kept within one cycle, and not across a switch to a new plan.

A cycle stores one turn for each member, and never lists its slots, so gaps can be as long as an Int allows. Planning for a million members took about 0.15 s, and finding an owner 25 to 650 ns. The slow case is many different shares that total 1, or within a hair of it, and its time grows faster than their number: a million have taken 1.3 to 3.2 s, and four million 18 to 25 s.

## What's proved
- No member waits longer than its gap, from any slot, including across the end of the cycle. The same holds for an admitted newcomer.
- No slot is promised to two members, and `owner` agrees with `turns` and repeats every `length` slots.
- `spare` lists each slot that nobody owns once, and no others. It gives at most 63 runs, each with a longer period than the one before.
- `spare_count` is the number of slots from 0 to `length - 1` for which `owner` gives none.
- `plan` finds a schedule whenever the shares total a half or less.
- It reports `:gap_below_one` exactly when a gap is below 1, and names the first such member.
- It reports `:overloaded` exactly when the gaps are valid and their shares total more than 1, with no rounding error. It reports `:not_found` only if the rounded shares total more than 1 on every doubling series.
- No other doubling series would leave a larger share spare, and a planned cycle is no longer than the longest gap.
- Of the series that leave as much spare, the one with the longest shortest period is used. It starts at an odd number, and each member's or newcomer's period is its gap rounded down to that series.
- The same gaps in another order get the same series and the same periods, or the same kind of refusal.
- `admit` succeeds exactly when a spare run is frequent enough. It takes no slot from anyone, and changes nothing when it fails.
- When `admit` finds no room, every turn in the cycle's series that's frequent enough has a slot that somebody owns. A turn outside the series may still be spare.
- `plan` always ends, and doesn't panic unless memory or the stack runs out. `owner`, `spare`, `spare_count`, `admit` and `wait_from` always end too, and don't panic unless memory runs out.

The proofs assume the claims of Stet's own libraries, such as its sort and its big integers. They take `Turn.has` and `Run.has`, one line each, as the meaning of a turn and a run. They don't say which offset a member gets, or how much time or memory a call takes, except that the slow way of adding up shares is only used when their total is very close to 1. No promise rests on a check at run time, but a `Turn` or a `Run` that you build yourself is checked to be in range.

## What's only tested
The errors' messages, the demo, and the offsets in a few examples. test/scale.stet runs a million members and prints its times, but sets no limit on them.

As a second check on what's proved, tests/model.tests compares the package with a slow planner that writes out a table for every base. For gaps up to 16, they have to agree on the refusals, each member's period, how much is spare, and which newcomers get in.
