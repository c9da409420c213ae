# effort

A Stet package that chooses the cheapest mix of speeds that should finish a job on time. You list
the effort levels and report progress. It learns each level's real rate, and tells you which level
to use now and the latest safe moment to check again. It has no clock, and runs nothing itself.

Add it to a program, where DIR is this folder:

    stet add DIR local/effort

```stet
import local/effort { Controller, Job, Level, Rate }

fn main() {
  levels = [
    Level { name: "slow", rate: Rate { work: 2 }, cost: 1 },
    Level { name: "fast", rate: Rate { work: 10 }, cost: 30, changeover: 5 },
  ]

  real_rates = [1, 10]  // The slow level is half as fast as we thought.
  var controller = Controller(Job { levels, total: 160, deadline: 100, window: 10 })
  while controller.advice is :run(plan) {
    if plan.outlook == :missed { Console.print("this will be late") }
    Console.print("{levels[plan.level].name} until {plan.check_at}")

    // A real program would do the work here, and measure its progress.
    ticks_worked = max(plan.check_at - plan.working_from, 0)
    controller.report(plan.check_at, done: controller.done + real_rates[plan.level] * ticks_worked)
  }

  Console.print("finished at {controller.now}, for {controller.spent}")
}
```

[demo/main.stet](demo/main.stet) is an overnight render whose total grows partway through.

A job can also plan around levels that are out of service. The advice may then be to wait, so a loop
like the one above would stop too soon.

```stet
import local/effort { Controller, Job, Level, Rate }

fn main() {
  levels = [
    Level { name: "slow", rate: Rate { work: 2 }, cost: 1 },
    Level { name: "fast", rate: Rate { work: 10 }, cost: 30, changeover: 5 },
  ]

  var controller = Controller(Job { levels, total: 100, deadline: 100, window: 10 })

  // At tick 20, we find that the slow level broke down at 10. It should be mended by 30.
  controller.take_out([0], now: 20, done: 20, due: 30, since: 10)
  loop {
    match controller.advice {
      :run(plan) => {
        Console.print("{levels[plan.level].name} until {plan.check_at}")
        work = levels[plan.level].rate.work * max(plan.check_at - plan.working_from, 0)
        controller.report(plan.check_at, done: controller.done + work)
      }
      :wait(wait) => {
        check_at = wait.check_at else return Console.print("no level is due back")
        Console.print("wait until {check_at}")
        controller.report(check_at, controller.done)
      }
      :finished => break
    }
  }

  Console.print("finished at {controller.now}, for {controller.spent}")
}
```

It waits until 30, uses the slow level until 70, and costs 50.

## Using it

Time, work and cost are whole numbers, in units that you choose. So that the arithmetic is exact,
their types stop at 10^13 ticks, 10^15 units of work and a cost of 10^12 a tick. Passing a number
outside its type panics, so check one from outside with `Ticks.of(n)`, `Work.of(n)` or `Cost.of(n)`.

A **Level** has a first guess at its `rate`, such as `Rate { work: 3, ticks: 60 }`, and a `cost` for
each tick. Its `changeover` is how long it takes to start it or change to it. Those ticks are
charged at its cost, and make no progress.

A **Job** has `levels`, a `total`, a `deadline` and a `window`, which is how much working time a
rate is measured over. Make it long enough for the slowest level to do several units. A level's
expected rate is the mean of its last four windows, with your guess as the first. Its pessimistic
rate is the slowest of them, less `margin_percent` (20 by default). For a job that doesn't begin at
tick 0 with nothing done, set `start`, `done` and `running`, since the work that you report at later
ticks counts toward a rate.

"The fastest" is the level that a job escalates to. It has the highest expected rate of those that
would finish in time at their pessimistic rates, even if they're out for now, or if none would, of
those in service that are expected to. The job may wait, or use any other level, even one with a
higher expected rate, for as long as the fastest could still take over. If there's no fastest, the
plan is whichever should finish soonest: one level alone, or a *relay*, in which each level does
some work until the next is due back. A relay has two levels, or may have three if the first is in
service now.

The fastest is chosen afresh at each call, and a plan is judged against that choice alone. So a
faster level that comes back within reach is the fastest again, and may be escalated to. Such a job
can cost far more than its first plan, even though it goes as listed.

If reports are costly, give the job a `least_gap`, in ticks. It has the same limits as the window,
and is 1 by default. A plan's check that would come sooner than that after the latest report is put
off until the gap has passed, even past the end of a window or a tick at which a level is due back.
The gap counts afresh from the job's start and from each accepted call that reports, and you may
still report sooner. It changes nothing but `check_at`. But the controller only learns when you
report, so it may be that much later in finding a wrong rate or a miss, or in using a level that's
back. Some checks can still come sooner than the gap:

- A check is never put off past the tick at which the plan finishes or leaves its level, even if
  that's after the deadline. If nothing would ever finish, there's no such tick.
- At any level but the fastest, it's never put off past the last tick at which the fastest could
  take over. So a job with little time to spare may still be checked often.
- A wait is checked when the next level is due back, whatever the gap.

Make all of a tick's calls before acting on the advice. Advice that's replaced within its own tick
counts as never followed, even a job's first advice, or `:finished`. It makes no difference which
of a tick's calls reports that tick's work, unless one finishes the job.

Guess each rate with care. A level that has never been measured can be the fastest, so a bad guess
can make a job late that would have been on time where it was. That includes a level that's listed
as slower, if it seems safe when the one in use no longer does.

Due ticks are trusted. A level is back in service at its due tick without your saying so, and a job
may wait or go slowly because it counts on that. So a level that comes back late can make a job late
that would have been on time without it. Take it out again as soon as you know. If you aren't sure
when it will be back, give no due tick.

Take levels that broke together out in one call. That call's tick is then the last report, even if
it gave an earlier `since`, so a second call couldn't give the same beginning. You can then give
each level its own due tick, by taking it out again in the same tick, with no `since`.

Choose a small unit of work. One that's partly done counts for nothing, so if a tick doesn't do a
whole number of units, a job can seem behind, and escalate, when it isn't.

### Rounding

While every number, the finish included, is at most a million, rounding adds no tick to a plan, even
at a rate such as 1 in 11 ticks. At any size, it may overlook a shortfall of under a billionth of a
unit, and never more. Nor does it discard or rule out a level that others only equal. It errs the
other way, and may keep one that they beat by under 10^-20 of a unit a tick.

In a larger job, a plan may count on slightly less than each rate, by up to two *grains*. A grain is at
most 10^-20 of the work that's left, or of the highest expected rate if that's more. So an exact fit
may be called late. A job with one level that takes up to 10^13 ticks is given at most one tick too
many, plus a ten-millionth of its time. A rate below one grain counts as stalled, so its level gets
no period, even if it isn't discarded.

### Calls and plans

| Call | What it does |
|-|-|
| `Controller(job)` | Starts a job. It fails if there are no levels, if `running` isn't one, or if a level couldn't do one unit in a window. |
| `advice` | Is `:run(plan)`, `:wait(wait)` or `:finished`, as of the latest report. |
| `report(now, done, total)` | Takes all the work done so far, and optionally a new total. It fails if time or progress goes backward. |
| `take_out(levels, now, done, due, since)` | Reports progress, and takes levels out until the tick `due`, or if that's left out, until they're brought back. It replaces any due tick that they had. `since` is when the outage began, and is optional too. If the advised level is among them, your progress counts as done by then, and the ticks since are neither charged nor measured. It fails as a report does, or for an unknown level, a `due` that isn't after `now`, or a `since` that's before the last report or after `now`. |
| `bring_back(levels, now, done)` | Reports progress, and puts levels back in service at once. One that was out for a tick or more needs a whole changeover. It fails as a report does, or for an unknown level. |
| `outages()` | Returns each `level` that's out as of the latest report, and its `due` tick, if it has one. |
| `rates()` | Returns each level's expected and pessimistic rate. |
| `reset_rate(level, now, done)` | Reports progress, and then goes back to a level's listed rate. Call it after a slump, or an outage that you didn't report, since a level that seems slow isn't used, and so isn't measured again. |
| `now`, `done`, `total`, `spent` | Say where the job stands. |

| In a plan | Meaning |
|-|-|
| `level` | The level to use now, as a position in `levels`. |
| `working_from` | When its changeover ends. |
| `check_at` | Report by this tick. Reporting sooner finds a wrong rate while it's cheap to make up for. |
| `outlook` | `:on_track` if some level would finish in time at its pessimistic rate; `:missed` if no level or relay is expected to finish in time; otherwise `:at_risk`. |
| `periods`, `cost` | Up to two periods, or three in a relay, each a `level`, a `changeover` that begins at `start` and some `ticks` of work, and what they cost. There's a gap before one whose level isn't back yet. In a late plan they stop at the deadline. |
| `finish_at` | When the job should finish, or none if every level has stalled or is out with no due tick. |
| `discarded` | The levels in service that were passed over because others in service, alone or mixed, are better value. |

A **Wait** has `outlook`, `periods`, `cost` and `finish_at`, as a plan does. Its `check_at` is the
next tick at which any level is due back, or none if none is. You're taken to wait until your next
report, even a late one.

## What's proved

These hold for the advice that you get from starting a job, and from every call that reports.

- You're never advised to use a level that's out, and no period starts before its level is back.
- If there's a fastest level and it isn't in use, you could make no progress at all until
  `check_at`, and it could still take over, once it's back, and finish at its pessimistic rate.
- If any level could finish at its pessimistic rate, you're either on such a level, or one could
  still take over with no more work done, at `check_at` or when it's due back if that's later.
- The outlook is `:on_track` exactly when some level would finish at its pessimistic rate, and
  `:missed` exactly when no level or relay is expected to finish in time.
- A plan that isn't `:missed` does all the work at the expected rates, or falls short by under a
  billionth of a unit.
- A plan's periods and changeovers are whole ticks that fit the time left, and `cost` is their cost.
- No period is at a level whose expected rate is 0, unless nothing would ever finish.
- If there's a fastest level, the plan starts at `level` or waits for one that's out, and does just
  the remaining work by `finish_at`. Each period starts as soon as it can. The plan is *safe*: at
  the expected rates, that fastest level could still take over from any other level, or any wait.
- No other safe plan of one or two periods is cheaper, or as cheap and starts sooner, unless it uses
  a level that's *ruled out*. Those are the levels that have stalled or are out with no due tick,
  and any but the fastest that's beaten tick for tick, by stopping or by one or two levels in
  service with no changeover. Other ties go as [NOTES.md](NOTES.md) says, and last to the later
  change of level.
- If several levels are equally fastest, and any would finish at its pessimistic rate, the plan
  counts on one of those. If none would, it counts on one in service that's expected to finish.
  Either way, counting on another of them wouldn't make it cheaper, or let it stay at the level in
  use for the same cost.
- If there's no fastest, the plan is the level or relay that should finish soonest, and `finish_at`
  says when. In a tie fewer levels win, then the plan that's cheaper to finish, counting ticks after
  the deadline, and then the one that stays at the level in use. If nothing would finish, it uses
  the level in service that's listed as fastest, then the cheaper, and then the one in use. With
  none in service, it waits.
- `check_at` is in the future, and never later than the plan's finish or its change of level. It's
  the latest tick that the rules under "Checks" in [NOTES.md](NOTES.md) allow for that plan, though
  an equally cheap plan might allow a much later one. In a wait it's the next tick at which any
  level is due back.
- `discarded` has just the levels in service that are beaten tick for tick by one or two others in
  service, or by stopping, apart from the fastest and those that the plan uses. To beat a level, the
  others have to do more than rounding could explain for no more cost, or one has to do as much for
  less.
- The advice is `:finished` exactly when the work that you've reported reaches the total. Nothing is
  charged after that report, but the ticks up to it are, even if the work ran out sooner.

These hold for the calls themselves.

- A job starts with the levels, deadline, window, margin and least gap that you gave it, and with no
  level out. It's refused only for the reasons in the table of calls.
- From the same calls, a job with a least gap has the same advice, rates, outages and bill as one
  with none, except that a plan's `check_at` may be later. It's never sooner.
- The level that's last advised in a tick is the one that's charged for every tick until the next
  report, and the only one that the report measures. It's measured from `working_from`, which is
  when its changeover ends, and not at all by a report that finishes the job.
- The exception is an outage of that level with a `since`: nothing is charged or measured after that
  tick. Nor is anything while you wait.
- Advice that's replaced within its own tick costs no changeover, and never decides which level is
  measured. Each call plans from the level that was in use when its tick began, with what's left of
  that changeover, unless it's out. In a job's first tick, that's `running`.
- Work that a later call in a tick adds is measured just as if the tick's first call had reported
  it, even in windows that have closed. It counts toward no rate if the first call measured no ticks
  of work, if the level's rate has since been reset, in a job's first tick, or if it finishes the
  job.
- A level's expected and pessimistic rates come from its last four windows, as described above. A
  window only closes at a report, so several that pass between reports all get their average rate,
  and a slow one among them isn't seen.
- A report is refused only if it goes backward, and then it changes nothing.
- `reset_rate` counts as a report, and resets only the level that you name.
- `take_out` and `bring_back` count as reports. They're refused only for the reasons in the table,
  and then change nothing. They change only the named levels' outages, and no other call changes
  one, except by reaching its due tick. `outages()` has just the levels that are out.
- No call overflows, panics or runs forever, if its numbers are within their types and `reset_rate`
  is given one of the job's levels.

src/promises.stet, src/accounts.stet, src/gaps.stet, src/plan_rules.stet, src/mix_rules.stet and
src/sprint_rules.stet have the exact terms.

### Where the proofs stop

- They're about estimated rates and due ticks, so they can't promise that a real job is on time.
- They're about one plan at a time. A later plan may count on a different fastest level, and cost
  far more.
- They compare a job with a least gap to one that gets the same reports. If the gap leads you to
  report less often, the job may cost more, or be late when it would have been on time.
- Apart from the bound on a shortfall, they're about rates and work that are rounded as described
  under "Rounding".
- Three or more periods may be cheaper than the plan. So may a level that's ruled out, as when the
  work that's left is much less than one tick of the level that beats it.
- If three or more levels are due back at different ticks, a relay that counts on three of them may
  be sooner than any that's allowed. So a job that's called `:missed` can turn out to be on time.
- If a late job would run past tick 10^13, or never finish, its `check_at` can be too large to pass
  to `report`.
- They don't cover running out of memory, or out of stack in the search's one recursion.

### What's only tested or checked

These are only tested:

- Other ties between levels or relays that are equally fast or would be equally late, the order of
  `discarded` and of `outages()`, the numbers that `rates()` shows, and which error a refusal gives.
- That rounding adds no tick up to a million, how little it adds beyond that, and that it keeps a
  level which others only equal at their exact rates.
- That with no fastest, no schedule of up to three periods that begins with work is sooner, at
  whatever ticks it changes level.
- That two callers who split a tick's work differently get the same advice.

So is how a whole job turns out:

- If it goes as listed, at whole units a tick, and its levels come back when due, it's late only if
  that was predicted.
- If it also has no outages, it costs no more than its first plan, unless that plan was late or a
  faster level comes back within reach.
- Slumps in slower levels don't make it late, while the same level stays fastest and keeps its
  pessimistic rate.

tests/model.tests also compares the controller with a plain model, and test/readme.sh runs the
examples above.

The limits on the numbers that you pass, and the level given to `reset_rate`, are checked at run
time.

A report takes about 20 µs with 4 levels, 20 ms with 100, and 3 s with 1,000. Multiply that by the
number of levels that tie for fastest.
