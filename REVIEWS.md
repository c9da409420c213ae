# Reviews

## 2027-01-08, after the least gap

A level is (work a tick, cost, changeover), and they're numbered from 0. Unless a case says
otherwise, the window is 10, the margin is 20%, and the caller reports at each check, with work going
as listed.

### What was tried
All through a separate program that imports the package.

- 600,000 random whole jobs that go as listed, with outages, gaps, early reports, free levels, tied
  rates and margins from 0 to 100%. None was late without warning, no bill was wrong, and the gap
  never changed a cost or an outlook. None without outages cost more than README.md allows.
- By hand: ties in rate, cost and finish, stalls, slumps, a reopened job, levels that broke together
  or came back late, the largest gap, README.md's examples and the demo.
- Times, with up to 1,000 levels and up to 500 tied for fastest. They're within README.md's.

### Bugs

**1. A plan keeps announcing a change of level that it never makes, so checks come every few ticks,
whatever the least gap.**

- Input: levels (2, 1, 0) and (10, 5, 0), which cost the same for a unit of work. Level 0 is running,
  the total is 4,000, the deadline 1,000 and the least gap 100.
- Right: about ten reports. SPEC.md promises the latest safe moment to check, and the gap is there to
  save reports. Level 0 for 600 ticks and then level 1 is safe, costs the same 2,000, and needs no
  check until 500.
- Seen: "level 0 for 5 ticks, then level 1", with a check at 5. At 5 it says the same, with a check
  at 10, and so on until 665. That's 136 reports. If level 1 costs 6, the job takes 7.
- Likewise with a free level that stalls: (2, 0, 0) and (10, 30, 5), total 400, deadline 1,000, least
  gap 100, and level 0 does nothing. From tick 200 it says "level 0 for 1 tick, then level 1" at every
  tick until 945, though it has learned that level 0's rate is 0. That's 747 reports, and a finish
  at 990. If level 0 costs 1, it's 2 reports and a finish at 245.

**2. A job that's at risk or missed is moved off its running level for no gain.** This is minor.

- Input: levels (12, 3, 20) and (10, 3, 0), with level 1 running, total 1,200, deadline 100.
- Right: stay at level 1. Either level costs the same and finishes at 120, and NOTES.md gives a tie
  to the plan that stays at the level in use.
- Seen: change to level 0, with 20 ticks of changeover. With the list reversed, it stays.
- Likewise with two levels (10, 3, 0), the second running, and a deadline of 100. A total of 900 (at
  risk) or 1,100 (missed) moves it to the first. A total of 700 (on track) stays.

### For the owner to decide
Each of these follows a written rule or a stated limit, but could hurt a user.

1. **The limit of two periods can make a job late, by idling a level that works.** Levels (4, 2, 0),
   (6, 2, 0) due at 32 and (8, 3, 0) due at 90, total 1,240, deadline 191. At tick 10 the advice is to
   stop and wait until 32, and the job finishes at 197. Carrying on until 32 would allow 186, and
   with a least gap of 32 the job does carry on, and is back in time. Should a late job ever wait
   while a level in service could work?
2. **A gap can turn a job that would be saved into a late one.** Levels (9, 40, 0) and (10, 30, 0),
   total 600, deadline 100, window 5, and level 1 really does 2 a tick. With no gap it finishes at
   71. With a gap of 60 it's on track until 60, and finishes at 114. The fastest level is never
   checked in time for another to take over.
3. **Fewer reports make the pessimistic rate less so.** A level that's listed at 10 does 100, 0, 100
   and 200 in four windows. Reported one by one, its pessimistic rate is 0. Reported together, it's 8.
4. **An at-risk job leaves a level that's on time for an untried twin.** Two levels (100, 1, 8), the
   first running, total 8,800, deadline 100, window 2, and both really do 95. It changes at tick 2,
   and finishes at 101. Staying finishes at 93.
5. **An at-risk job pays for the dearer of two equally fast levels.** Levels (10, 100, 0) and
   (10, 1, 1), total 900, deadline 100. The plan costs 5,833 and finishes at 91. Level 1 alone would
   cost 91, and finish at 91 too.
6. **A level that's ruled out can be far cheaper.** Levels (1, 1, 0) and (1000, 900, 0), total 5,
   deadline 100. The plan costs 900, where level 0 would cost 5.
7. **Of equally late levels, "the cheapest" is by the tick, and not to finish.** Levels (10, 2, 90)
   and (10, 3, 0) due at 90, total 200, deadline 100. Both finish at 110. It uses level 0, for 220,
   where level 1 would cost 60. Relays are compared by their cost to finish.
8. **An exact fit can be called missed.** One level that does 1 in 11 ticks, window 11, total 10,
   deadline 110, is missed, finishing at 111.
9. **A huge gap can crash a caller that follows README.md's loop.** Level (2, 1, 0), total 100,
   deadline 200, least gap 10^13. Report 0 done at tick 50. The check is at 10^13 + 50, and passing
   that to `report` panics.
10. **Many levels that tie for fastest are slow.** A call takes 0.1 s with 100, and 12 s with 500.

The open question in NOTES.md, on the gap at a slower level, still needs an answer too.

## 2027-01-08, a second look

Levels and defaults are as above, and a rate of 1/11 is one unit in 11 ticks. The bugs and cases above
aren't repeated.

### What was tried
All through a separate program that adds the package.

- 150,000 random whole jobs, with fractional rates, noise of 15% a tick, rates better than listed, or
  outages. Each began on track, or for the last two kinds, perhaps at risk. None was late or ever
  called missed.
- 800,000 random states, each beside the same job in other units of work and cost, starting near the
  last tick with 5 × 10^14 done. The advice and the bill always matched.
- By hand: progress that's split between calls in one tick, ties between uneven fractions, stalls, a
  mistyped report, and gaps that README.md and NOTES.md name but the first review didn't list.
- Times, with up to 1,000 levels, large uneven rates and 10^12 ticks. They're within README.md's.

### Bugs

**1. Work that a second call in a tick adds is counted in the next window, if the first call closed
one. So a steady level is rated too slow and then too fast, and a miss is hidden.**

- Input: one level (10, 1, 0), which does exactly 10 a tick, total 1,050, deadline 100. At tick 40,
  report 200 done, and then 400 done.
- Right: a rate of 10, and missed throughout, finishing at 105, as when 400 is reported in one call.
  README.md says that the expected rate is the mean of the last four windows, and that work which a
  later call adds is measured. The level did 400 in the first four windows, and 100 in each since.
- Seen: a rate of 5 at tick 40, and then 11.25, rising to 15. From tick 50 the job is only at risk,
  finishing at 96 to 99. It isn't called missed again until 90.
- It costs money too. Levels (2, 1, 0) and (10, 30, 5), total 150, deadline 100. At tick 40, raise the
  total to 160 with `done` unchanged, and then report 80 done. Level 0's rate stays at 0, it's
  discarded, and the bill is 430. With both in one call, it's 80.
- NOTES.md's "A rate changes only when a window closes" covers the first figure, but doesn't say that
  work is moved into ticks that came after it was reported.

**2. With a rate that doesn't divide evenly, a level that another only equals is discarded, and the
plan can cost many times more.**

- Input: levels (1/11, 1, 0) and (100, 1100, 0), which both cost 11 for a unit of work. The total is
  7, the deadline 1,000 and the window 110.
- Right: level 0, for 77, or 78 with the extra tick that README.md allows for rounding. NOTES.md says
  that a level which others only equal is never discarded.
- Seen: level 0 is discarded, and the plan is level 1, for 1,100. With 1/10 against a cost of 1,000,
  or 1/12 against 1,200, level 0 is used, for 70 or 84.
- Likewise (1/13, 1, 0) is discarded beside (2/13, 2, 0) and (100, 20000, 0), with a total of 1 and a
  window of 130. The loss is large only when little work is left.

### For the owner to decide
Each of these follows a written rule or a stated limit, but could hurt a user.

1. **A job that's going as listed is sent to a level that's dearer and finishes later.** Levels
   (10, 1, 0) and (1000, 1000, 98), total 100. With a deadline of 98 or 109, it costs 10 and finishes
   at 10. With one of 99, 100 or 108, it costs 99,000 and finishes at 99.
   - A level that comes back can do this in mid-job. Levels (9, 11, 0) and (25, 63, 18) due at 98,
     total 1,001, deadline 127. The first plan is 1,232, finishing at 112. Six ticks from its finish it
     changes level, and ends at 126, for 2,426.
   - So can a partly done unit. Levels (6/56, 4, 14) and (20/56, 42, 16), total 12, deadline 144,
     window 86. The first plan is 504, finishing at 126. It changes level at 124, and costs 1,210.
2. **A level that has stalled is never tried again, even if the job has nothing else.** Levels
   (10, 1, 0) and (10, 2, 0) due at 5,000, total 1,000, deadline 200, and nothing gets done before
   tick 40. The advice is then to wait until 5,000, where level 0 would finish at 140. And if levels
   (9, 1, 0) and (10, 30, 0) both stall and only level 0 recovers, the job pays for level 1 forever.
   In both, the caller has to know to call `reset_rate`.
3. **A breakdown that a report reveals can't be backdated, even in that tick.** Levels (2, 1, 0) and
   (10, 30, 5), total 100, deadline 200, and level 0 breaks at 10 and is due at 60. After a report of
   20 done at tick 50, `since: 10` is refused. Without it the bill is 315, against 50 if `take_out`
   comes first.
4. **An at-risk job pays for a changeover that it's bound to abandon.** Levels (7, 10, 0),
   (19, 46, 19) due at 5 and (26, 73, 17) due at 19, total 1,758, deadline 115. It changes to level 1
   at 5, and leaves at 19, having paid 644 for no work. It costs 6,826 and finishes at 103, where
   its first plan was 6,030 and 99.
5. **A missed job pays anything for a tick.** Levels (100, 1, 0) and (101, 1000, 0), total 10,200,
   deadline 100. It pays 100,001 to finish at 101, where level 0 would cost 102, a tick later.
6. **A safe level is passed over on trust.** Levels (5, 2, 0) and (20, 1, 0) due at 60, total 400,
   deadline 100. It waits, on track, and if level 1 doesn't come back it finishes at 140, against 80.
   Likewise it leaves a running (10, 5, 10) for an untried (12, 1, 10), with a total of 720 and a
   deadline of 100. If that really does 1 a tick, it finishes at 101, against 72.
7. **A report that's too high can't be taken back.** After 900 is typed for 90, the true figure is
   refused, and a level that's listed at 10 is expected to do 50.

On the open question in NOTES.md: today's answer can undo the gap altogether. Levels (8, 1, 0) and
(10, 30, 0), total 7,990, deadline 1,000, least gap 100, ask for 999 reports, one at every tick.
