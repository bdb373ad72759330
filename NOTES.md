# Notes

## Rules that must always hold
1. No member ever waits longer than its gap, including across the end of the cycle and when it moves. A changed gap counts from the slot of the change.
2. No slot is promised to two members, and a slot is offered as spare exactly when nobody owns it.
3. If the members' shares total half the slots or less, they get a schedule, whatever gap it has to be ready for.
4. Demand is reported as exceeding all slots exactly when it does, however narrowly. Finding no schedule is a different answer.
5. Joining, leaving, changing a gap or moving never moves or takes anyone else's turn, and changes nothing at all if it's refused.
6. Changing a member's gap never makes its next turn later, however many changes follow one another.
7. A newcomer gets in exactly when some turn of the cycle's series, with a period at most its gap, is wholly spare.
8. A cycle's series never changes, and no member's number is given twice.
9. A change or a move is refused if its slot is below that of the cycle's latest successful change or move, whichever member that was for. A move to the same offset isn't remembered.
10. A program that imports the package can be released, whichever calls it uses.

## Other rules
- With no members, the plan is a cycle of one spare slot, whatever gap it has to be ready for.
- The same calls in the same order always give the same cycle, including its offsets.
- A member whose period gets shorter keeps all of its slots if it can. Otherwise its turn comes out of the sparsest spare run that will do, which saves the frequent ones for others.
