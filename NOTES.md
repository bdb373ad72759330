# Notes

## Open questions about the spec
- **What does a gap count?** Here it's the distance from one turn to the next, so a gap of 1 means every slot, and a gap of 3 allows two other slots between turns. If it was meant to count only the slots in between, callers have to add 1.
- **Which base wins when several work?** Here it's the one that leaves the largest share of the slots spare, since the spec values room for newcomers. That isn't always the one with the shortest cycle.

## Rules that must always hold
1. No member ever waits longer than its gap, including across the end of the cycle.
2. No slot is promised to two members.
3. A slot is offered as spare exactly when nobody owns it.
4. If the members' shares total half the slots or less, they get a schedule.
5. I'm told that demand exceeds all slots exactly when it does, however narrowly. Finding no schedule is a different answer.
6. A newcomer never moves or takes anyone else's turn.

## Other rules
- With no members, the plan is a cycle of one spare slot.
- A gap below 1 is reported before too much demand, and the first such member is named.
- The same gaps in the same order always give the same cycle. Another order gives the same periods, but may give other offsets.
- If two series leave the same share spare, the one with the longer shortest period wins.
- A newcomer's gap is rounded down to the cycle's own series, which starts at an odd number. So a cycle of periods 6 and 12 may admit a gap of 3, but never a gap of 2.
- Members can't leave. To drop one, plan again.
