# Notes

## Open questions about the spec
- **Should rule 15 look beyond three levels?** It's kept among the plans that may be given, and a tie goes to the one with fewer levels. So if three or more levels are due back, a job may wait because working first saves no tick in a relay of three, though it would in one of four.

## Rules that must always hold
1. I'm never left at a slower level, or waiting, past the point where the fastest, estimated pessimistically, could still finish.
2. If my deadline is predicted to be missed, I'm told at once.
3. A plan's periods and changeovers are whole ticks that fit the time left.
4. Finished work costs me nothing more.
5. I don't pay for speed that I don't need: the plan is the cheapest safe mix, of up to two of the levels that aren't ruled out, that does all the work. If no level can be the fastest, it's the plan that should finish soonest.
6. A report that's refused changes nothing.
7. The level that I'm last advised to use in a tick is the one that's charged and measured until my next report, or until the beginning that I give for its outage.
8. If any level could finish at its pessimistic rate, I'm either on such a level, or one could still take over with no more work done: at my next check, or when it's due back if that's later.
9. Advice that's replaced within its own tick costs me no changeover, and never decides which level is measured.
10. I'm never advised to use a level that's out, and no period starts before its level is back.
11. Ticks spent waiting, or lost to an outage that I report, cost nothing and count toward no rate.
12. From the same calls, the least gap changes nothing but the check: not the level, outlook, periods, cost, finish, discards, rates, outages or bill.
13. The least gap never makes a check sooner, or later than the plan's finish or its change of level.
14. It makes no difference which of a tick's calls reports that tick's work, unless one finishes the job.
15. With no fastest, I'm never told to wait when working first would finish sooner.
16. Rounding never hides a miss, beyond a shortfall of under a billionth of a unit.

## Other rules
- Finishing exactly at the deadline is on time.
- A job that's nearly done still escalates while the fastest would finish pessimistically, even if it then finishes later. So a small slip near the end can cost a changeover, and checks can come every tick, whatever the least gap.
- A beaten level may be used if changeovers make it the cheapest. It's ruled out only if levels in service with no changeover beat it. That goes for a level that's out too.
- No period is at a level whose expected rate is 0, unless nothing would ever finish.
- A level whose rate is only a guess may be the fastest.
- A stall is held against the level in use. A level that's abandoned keeps its poor estimate until the others look worse, or the caller resets it.
- A partly done unit counts for nothing.
- A plan has at most two periods, unless it's a relay of three levels.
- A changeover doesn't depend on the level being left.
- Of equally cheap plans, the one that starts sooner wins, then the one that stays at the level that was in use when the tick began, then one with a single period, then the one that starts faster, then the one that leaves its first level later. A plan with a single period never leaves it. Waiting for a level that was just taken out isn't staying at it.
- Of equally fast levels that would finish at their pessimistic rates, the fastest is the one that allows the best plan, then the one that the plan starts at, then the one that can be left until later. If none would, the same goes for those in service that are expected to finish, and the one that can be left until later is the one that would come closest.
- The controller assumes that a tick's last advice was followed, and charges for it until the next report, even a late one. Advice to wait lasts as long, and work that's reported after it counts toward no rate.
- A level that's left, or is out, for a tick or more needs a whole new changeover, even if it was partway through one.
- A total at or below the work that's done finishes the job. Raising it reopens the job, with a new changeover unless that's in the same tick.
- Work that a later call in a tick adds belongs with that tick's first call: to the same level and the same windows, even ones that it closed. It counts toward no rate if the first call measured no ticks of work, if that level's rate has since been reset, or in the job's first tick.
- A rate changes only when a window closes, or when work is added to it in that tick. A long gap between reports counts once for each window that it spans. Nothing is learned during a changeover, or from the report that finishes the job, even if the job is reopened in that tick.
- The fastest level is never discarded. Nor is one that others only equal, and rounding never rules that one out. So a level may be kept if others beat it by less than 10^-20 of a unit a tick. README.md gives the other limits of rounding.

### Checks
- A plan's check is never later than the tick at which it finishes or leaves its level, even if that's after the deadline. If nothing would ever finish, there's no such tick. At any level but the fastest, even one that ties with it, the check is also never later than the last tick at which the fastest could take over.
- Within those limits, it's at the next tick at which any level is due back. At the fastest level, or if there's no fastest, it's at the end of the current window if that's sooner.
- Within the same limits, a check that would come sooner than the least gap after the latest report is put off until the gap has passed. The gap is 1 unless the job gives one, and counts from the job's start and from each accepted call that reports. A report may still come sooner.
- A wait is checked when the next level is due back, whatever the gap, and has no check if none is due.

### Outages
- A level is in service again from its due tick, or when it's brought back. Taking it out again replaces its due tick, or removes it. It keeps what was learned.
- If the advised level is taken out with a beginning, the progress counts as done by that tick. If that leaves no ticks of work since the last report, it counts toward no rate. For any other level, or during a wait, the beginning is checked but makes no difference. Either way, the last report is then the tick of the call, so a second call in that tick can't give an earlier beginning.
- Taking levels out or bringing them back is refused as a report is, and then for an unknown level, a due tick that isn't in the future, or a beginning that's before the last report or after now.
- It's harmless to name no levels, to name one twice, or to bring back one that's in service.
- Finishing or reopening the job, or resetting a rate, doesn't change which levels are out.
- A level that's out with no due tick is planned as if it weren't listed. No level that's out beats another, or is listed as discarded.
- A plan may wait before its first or second period, but only until that period's level is due back. If it begins by waiting, the advice is to wait.

### Which plan is given
The first of these that applies gives the plan.
1. Some level would finish pessimistically by itself, allowing for any wait. The fastest is one of those, and may be out. The plan is the cheapest safe mix, on track. Waiting is safe on the same terms as a slower level.
2. Some level in service is expected to finish by itself. The fastest is one of those, and the plan is the cheapest safe mix, at risk.
3. There's no fastest, and the plan is whichever should finish soonest, whatever it costs: one level alone, or a relay, in which each level is used until the next is due back, and must be expected to do some work. A relay has two levels, or may have three if the first is in service now. It's at risk if that's in time, and otherwise missed. In a tie the one with fewer levels wins, then the one that's cheaper to finish, counting any ticks after the deadline, and then the one that stays at the level in use.
4. Nothing would ever finish, so it's missed, with no finish. It uses the level in service that's listed as fastest, then the cheaper, and then the level in use. With none, it waits, with no periods.
