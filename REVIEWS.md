# Reviews

## 2027-01-08, after the least gap

A level is (work a tick, cost, changeover), and they're numbered from 0. Unless a case says
otherwise, the window is 10, the margin is 20%, and the caller reports at each check, with work going
as listed.

### What was tried
All through a separate program that imports the package.

- 600,000 random whole jobs that go as listed, with outages, gaps, early reports, free levels, tied
  rates and margins from 0 to 100%. None was late without warning, no bill was wrong, and the gap
  never changed a cost or an outlook. None without outages cost more than README.md allows.
- By hand: ties in rate, cost and finish, stalls, slumps, a reopened job, levels that broke together
  or came back late, the largest gap, README.md's examples and the demo.
- Times, with up to 1,000 levels and up to 500 tied for fastest. They're within README.md's.

### Bugs

**1. A plan keeps announcing a change of level that it never makes, so checks come every few ticks,
whatever the least gap.**

- Input: levels (2, 1, 0) and (10, 5, 0), which cost the same for a unit of work. Level 0 is running,
  the total is 4,000, the deadline 1,000 and the least gap 100.
- Right: about ten reports. SPEC.md promises the latest safe moment to check, and the gap is there to
  save reports. Level 0 for 600 ticks and then level 1 is safe, costs the same 2,000, and needs no
  check until 500.
- Seen: "level 0 for 5 ticks, then level 1", with a check at 5. At 5 it says the same, with a check
  at 10, and so on until 665. That's 136 reports. If level 1 costs 6, the job takes 7.
- Likewise with a free level that stalls: (2, 0, 0) and (10, 30, 5), total 400, deadline 1,000, least
  gap 100, and level 0 does nothing. From tick 200 it says "level 0 for 1 tick, then level 1" at every
  tick until 945, though it has learned that level 0's rate is 0. That's 747 reports, and a finish
  at 990. If level 0 costs 1, it's 2 reports and a finish at 245.

**2. A job that's at risk or missed is moved off its running level for no gain.** This is minor.

- Input: levels (12, 3, 20) and (10, 3, 0), with level 1 running, total 1,200, deadline 100.
- Right: stay at level 1. Either level costs the same and finishes at 120, and NOTES.md gives a tie
  to the plan that stays at the level in use.
- Seen: change to level 0, with 20 ticks of changeover. With the list reversed, it stays.
- Likewise with two levels (10, 3, 0), the second running, and a deadline of 100. A total of 900 (at
  risk) or 1,100 (missed) moves it to the first. A total of 700 (on track) stays.

### For the owner to decide
Each of these follows a written rule or a stated limit, but could hurt a user.

1. **The limit of two periods can make a job late, by idling a level that works.** Levels (4, 2, 0),
   (6, 2, 0) due at 32 and (8, 3, 0) due at 90, total 1,240, deadline 191. At tick 10 the advice is to
   stop and wait until 32, and the job finishes at 197. Carrying on until 32 would allow 186, and
   with a least gap of 32 the job does carry on, and is back in time. Should a late job ever wait
   while a level in service could work?
2. **A gap can turn a job that would be saved into a late one.** Levels (9, 40, 0) and (10, 30, 0),
   total 600, deadline 100, window 5, and level 1 really does 2 a tick. With no gap it finishes at
   71. With a gap of 60 it's on track until 60, and finishes at 114. The fastest level is never
   checked in time for another to take over.
3. **Fewer reports make the pessimistic rate less so.** A level that's listed at 10 does 100, 0, 100
   and 200 in four windows. Reported one by one, its pessimistic rate is 0. Reported together, it's 8.
4. **An at-risk job leaves a level that's on time for an untried twin.** Two levels (100, 1, 8), the
   first running, total 8,800, deadline 100, window 2, and both really do 95. It changes at tick 2,
   and finishes at 101. Staying finishes at 93.
5. **An at-risk job pays for the dearer of two equally fast levels.** Levels (10, 100, 0) and
   (10, 1, 1), total 900, deadline 100. The plan costs 5,833 and finishes at 91. Level 1 alone would
   cost 91, and finish at 91 too.
6. **A level that's ruled out can be far cheaper.** Levels (1, 1, 0) and (1000, 900, 0), total 5,
   deadline 100. The plan costs 900, where level 0 would cost 5.
7. **Of equally late levels, "the cheapest" is by the tick, and not to finish.** Levels (10, 2, 90)
   and (10, 3, 0) due at 90, total 200, deadline 100. Both finish at 110. It uses level 0, for 220,
   where level 1 would cost 60. Relays are compared by their cost to finish.
8. **An exact fit can be called missed.** One level that does 1 in 11 ticks, window 11, total 10,
   deadline 110, is missed, finishing at 111.
9. **A huge gap can crash a caller that follows README.md's loop.** Level (2, 1, 0), total 100,
   deadline 200, least gap 10^13. Report 0 done at tick 50. The check is at 10^13 + 50, and passing
   that to `report` panics.
10. **Many levels that tie for fastest are slow.** A call takes 0.1 s with 100, and 12 s with 500.

The open question in NOTES.md, on the gap at a slower level, still needs an answer too.
