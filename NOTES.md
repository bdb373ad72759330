# Notes

## Open questions about the spec
- **What does a gap count?** Here it's the distance from one turn to the next, so a gap of 1 means every slot, and a gap of 3 allows two other slots between turns. If it was meant to count only the slots in between, callers have to add 1.
- **Which base wins when several work?** Here it's the one that leaves the largest share of the slots spare, since the spec values room for newcomers. That isn't always the one with the shortest cycle.
- **Does the promise about half the slots cover newcomers?** Here it only covers `plan`. A newcomer has to fit the cycle's series, so a cycle planned for one gap of 1,001 refuses a gap of 1,000, with 1,000 of its 1,001 slots spare. The caller has to plan again, and gaps aren't kept across that switch. The alternatives are to let the caller tell `plan` the shortest gap that a newcomer may have, or to give newcomers unevenly spaced turns.
- **Does "compact" mean small to store, or short?** Here it's small to store. Gaps of 2 and 1,000,000 take two records, but make a cycle of 524,288 slots, where two slots would keep both gaps. Shortening it would suit a caller that writes the cycle out as a table, and would leave less spare.
- **Does a cycle have to be saved, or its members leave?** Here a cycle has no saved form, and nobody can leave. To get a cycle back after a restart, repeat its `plan` and each `admit` in order. To drop a member, ignore its slots or plan again. The alternative is to add a saved form and a call that frees a turn.

## Rules that must always hold
1. No member ever waits longer than its gap, including across the end of the cycle.
2. No slot is promised to two members.
3. A slot is offered as spare exactly when nobody owns it.
4. If the members' shares total half the slots or less, they get a schedule.
5. I'm told that demand exceeds all slots exactly when it does, however narrowly. Finding no schedule is a different answer.
6. A newcomer never moves or takes anyone else's turn.

## Other rules
- With no members, the plan is a cycle of one spare slot.
- A gap below 1 is reported before too much demand, and the first such member is named.
- The same gaps in the same order always give the same cycle. Another order gives the same periods, but may give other offsets.
- If two series leave the same share spare, the one with the longer shortest period wins.
- A newcomer's gap is rounded down to the cycle's own series, which starts at an odd number. So a cycle of periods 6 and 12 may admit a gap of 3, but never a gap of 2.
