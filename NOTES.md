# Notes

## Rules that must always hold
1. No member ever waits longer than its gap, including across the end of the cycle. A move that would break this is "not yet". A changed gap counts from the slot of the change.
2. No slot is promised to two members.
3. A slot is offered as spare exactly when nobody owns it.
4. If the members' shares total half the slots or less, they get a schedule, whatever gap it has to be ready for.
5. I'm told that demand exceeds all slots exactly when it does, however narrowly. Finding no schedule is a different answer.
6. Joining, leaving, changing a gap or moving never moves or takes anyone else's turn.
7. Changing a member's gap never makes its next turn later, however many changes follow one another.
8. A newcomer gets in exactly when some turn of the cycle's series, with a period at most its gap, is wholly spare.
9. No refusal changes anything.
10. A cycle's series never changes, and no member's number is given twice.
11. A change or a move is refused if its slot is below that of the cycle's latest successful change or move, whichever member that was for. A move to the same offset isn't remembered.
12. A program that imports the package can be released, whichever calls it uses.

## Other rules
- With no members, the plan is a cycle of one spare slot, whatever gap it has to be ready for.
- A member's gap below 1 is reported before too much demand, and the first such member is named.
- The same calls in the same order always give the same cycle. Planning the gaps in another order gives the same periods, but may give other offsets.
- If two series leave the same share spare, the one with the longer shortest period wins.
- A newcomer's gap is rounded down to the cycle's own series, which starts at an odd number. So a cycle of periods 6 and 12 may admit a gap of 3, but never a gap of 2.
- A member whose period gets shorter keeps all of its slots if it can. Otherwise its turn comes out of the sparsest spare run that will do, which saves the frequent ones for others.
- A move is only "not yet" if nothing else refuses it, and the member would miss its deadline. That goes by the gap that it asked for, which may be longer than its period.
- A move leaves the member's deadline where it was.
- The cycle isn't told when a member joins, so a move takes a new member to have been served one period before its first turn.
