# Notes

## Open questions about the spec
- **Should a job that's nearly done still escalate?** The spec says "never", so it does, even if the slower level is expected to finish a few ticks later. The cheapest plan often has no slack to spare, so a small slip near the end can cost a changeover, and checks can come every tick. It even escalates to a level that will finish later: with one tick of work left, 100 ticks to go and a fastest level whose changeover is 99, it changes over, though with 99 or 101 to go it wouldn't. That can make a safe job late. Given 480 units and 100 ticks, a level that does 8 a tick would finish at 60 for a cost of 60. The job goes to one that does 10 after a changeover of 50, for 2,940, and is late if that runs 10% slow. The alternative is to let a job stay at a level that would itself finish pessimistically, with no rescue if that level stalls.
- **Should a beaten level be discarded even when it's the cheapest choice?** A mix that's better tick for tick can cost more once its changeovers are paid. A level is ruled out only if levels with no changeover beat it. Any other beaten level is priced, and discarded unless the cheapest plan uses it.
- **Which level is "the fastest" if its changeover is too long to help?** It's taken to be the one with the highest expected rate of those that are expected to finish in time. So it can change as rates are learned, even to a level that's still only a guess. If the guess is bad, a job can be late that would have been on time where it was. The alternative is to escalate only to a level that's listed as faster, or has been measured to be.
- **Is a stall the level's fault?** Reports can't say, so it's held against the level in use. A level that's abandoned keeps its poor estimate until the others look worse, or the caller resets it.
- **Should a plan allow for a unit that's partly done?** Reports are in whole units, and the part counts for nothing. So at a fractional rate, a job that goes just as listed can seem behind, and escalate or be called late. The alternative is to keep a unit of slack in each plan, which makes every plan a little dearer.
- **Whose work is reported in the tick that a level starts?** It's credited to that level, which suits a clock that rounds down. If it was really done earlier, the level seems too fast for four windows. The alternative is to ignore it, and make the first window seem too slow.
- **Should a plan have more than two periods?** It doesn't, though a third is sometimes a few percent cheaper. Planning again at each report often wins that back.
- **Does a changeover depend on the level being left?** It's taken not to.

## Rules that must always hold
1. I'm never left at a slower level past the point where the fastest, estimated pessimistically, could still finish.
2. If my deadline is predicted to be missed, I'm told at once.
3. A plan's periods and changeovers are whole ticks that fit the time left.
4. Finished work costs me nothing more.
5. I don't pay for speed that I don't need: the plan is the cheapest safe mix, of up to two of the levels that aren't ruled out, that does all the work.
6. A report that's refused changes nothing.
7. The level that I'm advised to use is the one that's charged and measured.

## Other rules
- Finishing exactly at the deadline is on time.
- A job that will be late carries on at the level that should finish soonest, whatever it costs. If all have stalled, it uses the one listed as fastest.
- A check is never later than the end of the current period, or a late job's expected finish. At the fastest level, or in a late job, it's also no later than the end of the current window.
- Of equally cheap plans, the one that stays at the current level wins, then one with a single period, then the one that starts faster.
- Of equally fast levels that would finish at their pessimistic rates, the fastest is the one that allows the best plan, then the one that the plan starts at, then the one that can be left until later. If none would, it's the one that would come closest, and then the cheaper. Of levels that would be equally late, the cheapest is used.
- The controller assumes that its advice was followed, and charges for it until the next report, even a late one.
- A changeover that's abandoned starts from the beginning next time. A level that's left needs a new changeover, even if a second call in the same tick goes back to it.
- A total at or below the work that's done finishes the job. Raising it reopens the job, with a new changeover.
- A rate changes only when a window closes. A long gap between reports counts once for each window that it spans. Nothing is learned during a changeover, or from the report that finishes the job.
- The fastest level is never discarded, and nor is one that others only equal.
