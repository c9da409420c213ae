# Notes

## Open questions about the spec
- **Should a report that finishes a job be measured after all, if the total is raised in the same tick?** It isn't, since the work may have run out long before the report, and the level would seem slow. So two such calls can leave a different rate, or check, from one report with the new total. The alternative is to measure it once the job is reopened.

## Rules that must always hold
1. I'm never left at a slower level past the point where the fastest, estimated pessimistically, could still finish.
2. If my deadline is predicted to be missed, I'm told at once.
3. A plan's periods and changeovers are whole ticks that fit the time left.
4. Finished work costs me nothing more.
5. I don't pay for speed that I don't need: the plan is the cheapest safe mix, of up to two of the levels that aren't ruled out, that does all the work.
6. A report that's refused changes nothing.
7. The level that I'm last advised to use in a tick is the one that's charged and measured until my next report.
8. If any level could finish at its pessimistic rate, I'm either on such a level, or one could still take over at my next check with no more work done.
9. Advice that's replaced within its own tick costs me no changeover, and never decides which level is measured.

## Other rules
- Finishing exactly at the deadline is on time.
- A job that's nearly done still escalates while the fastest would finish pessimistically, even if it then finishes later. So a small slip near the end can cost a changeover, and checks can come every tick.
- A beaten level may be used if changeovers make it the cheapest. It's ruled out only if levels with no changeover beat it.
- A level whose rate is only a guess may be the fastest.
- A stall is held against the level in use. A level that's abandoned keeps its poor estimate until the others look worse, or the caller resets it.
- A partly done unit counts for nothing.
- A plan has at most two periods.
- A changeover doesn't depend on the level being left.
- A job that will be late carries on at the level that should finish soonest, whatever it costs. If all have stalled, it uses the one listed as fastest.
- A check is never later than the end of the current period, or a late job's expected finish. At the fastest level, or in a late job, it's also no later than the end of the current window.
- Of equally cheap plans, the one that stays at the level that was in use when the tick began wins, then one with a single period, then the one that starts faster.
- Of equally fast levels that would finish at their pessimistic rates, the fastest is the one that allows the best plan, then the one that the plan starts at, then the one that can be left until later. If none would, it's the one that would come closest, and then the cheaper. Of levels that would be equally late, the cheapest is used.
- The controller assumes that a tick's last advice was followed, and charges for it until the next report, even a late one.
- A level that's left for a tick or more needs a whole new changeover, even if it was partway through one.
- A total at or below the work that's done finishes the job. Raising it reopens the job, with a new changeover unless that's in the same tick.
- Work that a later call in a tick adds is measured as that of the level in use when the tick began. If there was none, or its changeover isn't over, the work counts toward no rate. A changeover that ends at that tick is over.
- A rate changes only when a window closes. A long gap between reports counts once for each window that it spans. Nothing is learned during a changeover, or from the report that finishes the job.
- The fastest level is never discarded, and nor is one that others only equal.
