# Notes

## Open questions about the spec
None.

## Rules that must always hold
1. I'm never left at a slower level, or waiting, past the point where the fastest, estimated pessimistically, could still finish. So if any level could finish at its pessimistic rate, I'm either on such a level, or one could still take over with no more work done: at my next check, or when it's due back if that's later.
2. If my deadline is predicted to be missed, I'm told at once. Rounding never hides a miss, beyond a shortfall of under a billionth of a unit.
3. A plan's periods and changeovers are whole ticks that fit the time left.
4. I'm never advised to use a level that's out, and no period starts before its level is back.
5. I don't pay for speed that I don't need: the plan is the cheapest safe mix, of up to two of the levels that aren't ruled out, that does all the work.
6. If no level can be the fastest, I get whichever of the allowed plans should finish soonest: one level alone, a relay of two, or a relay of three whose first level is in service. So I'm never told to wait when an allowed plan that works first would finish sooner.
7. The level that I'm last advised to use in a tick is the one that's charged and measured until my next report, or until the beginning that I give for its outage. Ticks spent waiting, or lost to an outage that I report, cost nothing and count toward no rate. Finished work costs me nothing more.
8. Advice that's replaced within its own tick costs me no changeover, and never decides which level is measured. It makes no difference which of a tick's calls reports that tick's work, unless one finishes the job.
9. From the same calls, the least gap changes nothing but the check, and never makes that sooner, or later than the plan's finish or its change of level.
10. A report that's refused changes nothing.

## Other rules
These are the ones that neither SPEC.md nor README.md gives.

- Finishing exactly at the deadline is on time.
- A job that's nearly done still escalates while the fastest would finish pessimistically, even if it then finishes later. So a small slip near the end can cost a changeover, and checks can come every tick, whatever the least gap.
- A level that's left for a tick or more needs a whole new changeover, even if it was partway through one.
- Raising the total of a finished job reopens it, with a new changeover unless that's in the same tick. Nothing is learned from the report that finished it, even then.
- A rate changes only when a window closes, when work is added to that window in the same tick, or when it's reset.
- A stall is held against the level in use. A level that's abandoned keeps its poor estimate until the others look worse, or the caller resets it.

### Ties
- Of equally cheap plans, the one that starts sooner wins, then the one that stays at the level that was in use when the tick began, then one with a single period, then the one that starts faster, then the one that leaves its first level later. Waiting for a level that was just taken out isn't staying at it.
- Of levels that are equally fastest, the plan counts on the one that allows the best plan, then the one that the plan starts at, then the one that would need the least time to take over and finish at its pessimistic rate, then the favorite, and then the one that's listed first. The favorite is whichever of them all would finish soonest by itself at its pessimistic rate, then the cheaper, and then the one that's listed first.
- With no fastest, a tie that README.md leaves open goes to the level that costs less a tick, or to the relay that starts sooner and then the one that starts faster. After that, the levels that are listed first win.

### Checks
- With a least gap of 1, a plan's check is at the first of these ticks. README.md says how a longer gap puts it off.
  - The plan finishes or leaves its level, even if that's after the deadline.
  - Any level is due back.
  - At the fastest level, or if there's no fastest, the current window ends.
  - At any other level, even one that ties with the fastest, it's the last tick at which the fastest could take over.

### Outages
- A level that's out keeps what was learned about it. With no due tick, it's planned as if it weren't listed.
- If the beginning of the advised level's outage leaves no ticks of work since the last report, that call's progress counts toward no rate. For any other level, or during a wait, the beginning is checked but makes no difference.
- Taking levels out or bringing them back is refused first as a report is, then for an unknown level, then for its due tick, and then for its beginning.
- It's harmless to name no levels, to name one twice, or to bring back one that's in service.
- If nothing would ever finish and no level is in service, the wait has no periods.
