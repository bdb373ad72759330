# Reviews

## 2027-01-08, at 6389b46
**No bug found.**

### What I tried
I called the package from a program of my own, which added it by `stet add`.
- README.md's three examples, and the demo.
- 40,000 random plans, about half of them ready for a gap, against exact fractions on every series. Then 2,500 lists built to total exactly 1, with and without one more member of the longest gap, and 2,500 built to total exactly a half.
- 280,000 joins, leaves, changes and moves against a model of my own. Its series started anywhere from 1 to the largest Int, its slots reached both ends of Int, and its moves landed on a deadline and one slot past it. Every answer agreed, and nobody missed a deadline.
- A million members with equal, rising, falling and tied gaps. Planning took under 0.3 s, and a pass of moves, changes or leaves over all of them under 1.4 s. A million different shares that total exactly 1 took 3 to 4 s.

### For the owner to decide
README.md or NOTES.md names each of these, so none is counted as a bug. Each could hurt a user, and the worst is first.

1. **If the slot is reduced by the length, a move can overrun a gap with no warning.** Take `plan([8])`, and call `move(0, 1, 1)`, so the member is served in slot 1. At slot 9, give the slot as 1: `move(0, 0, 1)` succeeds and answers 7. The member is next served in slot 16, a wait of 15 with a gap of 8. Given as 9, the slot gets "not yet". README.md warns of this, but `owner` takes a reduced slot, so the mistake is easy to make. Is the warning enough?
2. **`move` has a refusal that the ticket doesn't list.** With `plan([4])`, `move(0, 3, 4)` is "not yet", where the ticket would answer 3. It keeps the spec's rule on gaps, and is the open question in NOTES.md.
3. **"Not yet" is also given for some moves that would keep the gap.** Should these succeed?
   - *A member that hasn't been served yet.* With `plan([1000, 1000])`, before any slot is served, `move(1, 501, 0)` is told to wait 501 slots, though slot 501 is well within the gap. So before a cycle starts, a member whose period is its gap can't be moved to a later offset. A newcomer meets the same refusal.
   - *A member whose gap has just grown.* With `plan([4])`, serve slot 0 and call `change_gap(0, 100, 1)`. Then `move(0, 5, 1)` is told to wait 4 slots, though the member would wait only 5 with a gap of 100.
4. **Memory grows with everyone who has ever joined.** On `plan([8, 8, 8])`, 20 million newcomers joined and left one at a time. The program peaked at 785 MB, with never more than four members present. Does a cycle have to run for good under such turnover?
5. **Scattered moves are costly well below README.md's periods of 2^62.** Moving a million members with periods of 2^30 to random offsets took 33 s and 830 MB. Are cycles that large and sparse expected?

I also tried the gaps that the spec and the tickets settle. `plan([2, 6, 6, 6])` finds no schedule though one exists, and `plan([1001])` refuses a gap of 1,000 even after its only member leaves.
