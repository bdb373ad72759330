# Reviews

## 2027-01-08, at 6389b46
**No bug found.**

### What I tried
I called the package from a program of my own, which added it by `stet add`.
- README.md's three examples, and the demo.
- 40,000 random plans, about half of them ready for a gap, against exact fractions on every series. Then 2,500 lists built to total exactly 1, with and without one more member of the longest gap, and 2,500 built to total exactly a half.
- 280,000 joins, leaves, changes and moves against a model of my own. Its series started anywhere from 1 to the largest Int, its slots reached both ends of Int, and its moves landed on a deadline and one slot past it. Every answer agreed, and nobody missed a deadline.
- A million members with equal, rising, falling and tied gaps. Planning took under 0.3 s, and a pass of moves, changes or leaves over all of them under 1.4 s. A million different shares that total exactly 1 took 3 to 4 s.

### For the owner to decide
README.md or NOTES.md names each of these, so none is counted as a bug. Each could hurt a user, and the worst is first.

1. **If the slot is reduced by the length, a move can overrun a gap with no warning.** Take `plan([8])`, and call `move(0, 1, 1)`, so the member is served in slot 1. At slot 9, give the slot as 1: `move(0, 0, 1)` succeeds and answers 7. The member is next served in slot 16, a wait of 15 with a gap of 8. Given as 9, the slot gets "not yet". README.md warns of this, but `owner` takes a reduced slot, so the mistake is easy to make. Is the warning enough?
2. **`move` has a refusal that the ticket doesn't list.** With `plan([4])`, `move(0, 3, 4)` is "not yet", where the ticket would answer 3. It keeps the spec's rule on gaps, and is the open question in NOTES.md.
3. **"Not yet" is also given for some moves that would keep the gap.** Should these succeed?
   - *A member that hasn't been served yet.* With `plan([1000, 1000])`, before any slot is served, `move(1, 501, 0)` is told to wait 501 slots, though slot 501 is well within the gap. So before a cycle starts, a member whose period is its gap can't be moved to a later offset. A newcomer meets the same refusal.
   - *A member whose gap has just grown.* With `plan([4])`, serve slot 0 and call `change_gap(0, 100, 1)`. Then `move(0, 5, 1)` is told to wait 4 slots, though the member would wait only 5 with a gap of 100.
4. **Memory grows with everyone who has ever joined.** On `plan([8, 8, 8])`, 20 million newcomers joined and left one at a time. The program peaked at 785 MB, with never more than four members present. Does a cycle have to run for good under such turnover?
5. **Scattered moves are costly well below README.md's periods of 2^62.** Moving a million members with periods of 2^30 to random offsets took 33 s and 830 MB. Are cycles that large and sparse expected?

I also tried the gaps that the spec and the tickets settle. `plan([2, 6, 6, 6])` finds no schedule though one exists, and `plan([1001])` refuses a gap of 1,000 even after its only member leaves.

## 2027-01-08, second review, at 92654d6
**One bug found.** It stops a caller from shipping. I saw no wrong answer.

### The bug
**A program that calls `leave`, `change_gap` or `move` can't be released.**

*Input.* Make a project with `stet new DIR tool`, empty its src/ and test/, and add this package with `stet add`, as README.md says. Put this in src/main.stet, and run `stet release`:

```stet
import local/turns

fn main() {
  var cycle = turns.plan([4, 8])
  cycle.leave(1)
  Console.print("{cycle.length}")
}
```

*The right answer.* The release passes. SPEC.md asks for "a package that other programs import", README.md calls these calls proved, and the caller has no claim or `must` line of its own.

*What happened.* `stet run` prints 4, but `stet release` exits with 1 and builds nothing. Its output includes these lines:

```
deps/local.turns/bases.stet:53: not proved: the proof obligation on turn_set.stet:262 isn't proved.
release: FAILED: the claim at deps/local.turns/bases.stet:53 isn't proved.
```

- The caller's `stet prove --thorough` fails on the same claim.
- The release also fails with `change_gap` or `move` in place of `leave`, and for README.md's second and third examples as they're written. The second also reports turn.stet:109.
- It passes for README.md's first example, and for callers that only plan, admit and read the cycle.
- The second example already failed at 8f62cfb, before `move` was added.
- The package's own `stet release` passes, as do the demo's and the caller's `stet prove deps`. So nothing that the package checks of itself shows this.

That's with stet 20270105-b000e3838. I didn't settle whether the package or the toolchain is at fault.

### What else I tried
I called the package from programs of my own, and looked where the first review didn't.
- **Today's calls give today's answers.** 60,000 random plans gave the same offsets, spare runs and refusals as at d22380d and 8f62cfb. So did 1.3 million joins, leaves and changes, compared with 8f62cfb.
- **The rules that aren't proved.** Over 216,000 steps, the spare runs were always joined up as far as they can be. In 35,000 changes to a shorter period, the member kept its slots if it could, and otherwise took the sparsest run that would do.
- **The ticket's story.** On two cycles about 85% full, a gap of 10 was refused 3,933 times with enough slots spare. Moves made room every time while slots were being served, and nobody waited longer than its gap.
- **Speed.** Offsets in eleven strides up to 2^44 made no lookup slow. Eighteen million calls on 100,000 members didn't slow down as they went. A million 62-bit gaps within a hair of 1 took 3.5 s. `owner` took 1.1 microseconds with about 60 periods in use, where README.md saw at most 650 ns.
- **A caller's reach.** The compiler refused eleven ways to edit `turns` or `length`. Eight tasks that changed copies of one cycle got the same answers as they did alone.

### For the owner to decide
README.md or NOTES.md names each of these, so none is counted as a bug. The worst is first.

1. **One stale slot lets a later, correct move overrun a gap.** This is a second way into the first review's point 1. Take `plan_ready_for([15], 1)`, serve slots 0 to 7, and call `move(0, 7, 8)`, so the member is due in slot 15. Then call `change_gap(0, 15, 7)`, with the same gap and a slot that's one too low. It succeeds. Now `move(0, 6, 15)` succeeds too, and the member waits 22 slots with a gap of 15. Without the stale call, that move is "not yet". The cycle can see that the count went back. Should it refuse such a call?
2. **Just after a gap is shortened, a move can exceed it.** Take `plan_ready_for([7], 1)`, serve slots 0 to 2, and call `change_gap(0, 4, 3)`. The member is still next in slot 4, which meets its new gap. But `move(0, 2, 3)` succeeds, and it waits 6 slots with a gap of 4. That follows "a changed gap counts from the slot of the change". README.md's deadline, "the slot where it was last served, plus its gap", reads as slot 4. Which is meant?
3. **`admit`'s "no room" message points to the unsafe way out.** When members 1 and 2 have left `plan([4, 4, 4, 4])`, `admit(2)` says that "a new plan may fit", and doesn't mention moving. A switch to `plan([4, 4, 2])` at slot 7 makes the old member 3 wait 7 slots with a gap of 4, where one move would have made room safely.
4. **A very long gap is costly.** Changing a million members from a gap of 2^20 to the largest Int took 76 s and 2.3 GB. A caller might do that to pause its sensors.
