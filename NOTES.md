# Notes

## Open questions about the spec
- **Whose work is reported in the tick that a level starts?** It's credited to that level, which suits a clock that rounds down. If it was really done earlier, the level seems too fast for four windows. The alternative is to ignore it, and make the first window seem too slow.

## Rules that must always hold
1. I'm never left at a slower level past the point where the fastest, estimated pessimistically, could still finish.
2. If my deadline is predicted to be missed, I'm told at once.
3. A plan's periods and changeovers are whole ticks that fit the time left.
4. Finished work costs me nothing more.
5. I don't pay for speed that I don't need: the plan is the cheapest safe mix, of up to two of the levels that aren't ruled out, that does all the work.
6. A report that's refused changes nothing.
7. The level that I'm advised to use is the one that's charged and measured.
8. If any level could finish at its pessimistic rate, I'm either on such a level, or one could still take over at my next check with no more work done.

## Other rules
- Finishing exactly at the deadline is on time.
- A job that's nearly done still escalates while the fastest would finish pessimistically, even if it then finishes later. So a small slip near the end can cost a changeover, and checks can come every tick.
- A beaten level may be used if changeovers make it the cheapest. It's ruled out only if levels with no changeover beat it.
- A level whose rate is only a guess may be the fastest.
- A stall is held against the level in use. A level that's abandoned keeps its poor estimate until the others look worse, or the caller resets it.
- A partly done unit counts for nothing.
- A plan has at most two periods.
- A changeover doesn't depend on the level being left.
- A job that will be late carries on at the level that should finish soonest, whatever it costs. If all have stalled, it uses the one listed as fastest.
- A check is never later than the end of the current period, or a late job's expected finish. At the fastest level, or in a late job, it's also no later than the end of the current window.
- Of equally cheap plans, the one that stays at the current level wins, then one with a single period, then the one that starts faster.
- Of equally fast levels that would finish at their pessimistic rates, the fastest is the one that allows the best plan, then the one that the plan starts at, then the one that can be left until later. If none would, it's the one that would come closest, and then the cheaper. Of levels that would be equally late, the cheapest is used.
- The controller assumes that its advice was followed, and charges for it until the next report, even a late one.
- A changeover that's abandoned starts from the beginning next time. A level that's left needs a new changeover, even if a second call in the same tick goes back to it.
- A total at or below the work that's done finishes the job. Raising it reopens the job, with a new changeover.
- A rate changes only when a window closes. A long gap between reports counts once for each window that it spans. Nothing is learned during a changeover, or from the report that finishes the job.
- The fastest level is never discarded, and nor is one that others only equal.
