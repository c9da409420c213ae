# effort

This Stet package chooses the cheapest mix of speeds that should finish a job on time. It's for a
job, such as an overnight render, that can run slowly and cheaply or quickly at a premium, and whose
real speed is uncertain.

You list the effort levels and report progress. It learns each level's real rate, and tells you
which level to use now and the latest safe moment to check again. It has no clock, and runs nothing
itself.

## Running a job

Add the package to your program, where DIR is this folder:

    stet add DIR local/effort

Start a `Controller` with your job. Then do as its advice says, and report the work that's done,
until the job is finished.

```stet
import local/effort { Controller, Job, Level, Rate }

fn main() {
  levels = [
    Level { name: "slow", rate: Rate { work: 2 }, cost: 1 },
    Level { name: "fast", rate: Rate { work: 10 }, cost: 30, changeover: 5 },
  ]

  real_rates = [1, 10]  // The slow level is half as fast as we thought.
  var controller = Controller(Job { levels, total: 160, deadline: 100, window: 10 })
  while controller.advice is :run(plan) {
    if plan.outlook == :missed { Console.print("this will be late") }
    Console.print("{levels[plan.level].name} until {plan.check_at}")

    // A real program would do the work here, and measure its progress.
    ticks_worked = max(plan.check_at - plan.working_from, 0)
    controller.report(plan.check_at, done: controller.done + real_rates[plan.level] * ticks_worked)
  }

  Console.print("finished at {controller.now}, for {controller.spent}")
}
```

It prints this. The slow level falls behind, so the job moves to the fast one while there's time.

```text
slow until 75
slow until 80
fast until 93
finished at 93, for 470
```

Time, work and cost are whole numbers, in units that you choose. A unit of time is called a *tick*.

A **Level** has a first guess at its `rate`, such as `Rate { work: 3, ticks: 60 }`, and a `cost` for
each tick. Its `changeover` is how long it takes to start it, or to change to it from any other
level. Those ticks are charged at its cost, and make no progress.

A **Job** has `levels`, a `total` of work, a `deadline` and a `window`, which is how much working
time a rate is measured over. Make the window long enough for the slowest level to do several units.
For a job that doesn't begin at tick 0 with nothing done, set `start`, `done` and `running`, since
the work that you report at later ticks counts toward a rate.

The advice is usually a **Plan**. Use its `level`, and report by its `check_at`. Its `outlook` says
whether the job is on track, at risk or expected to miss its deadline. A report can also give a new
total, as in [demo/main.stet](demo/main.stet), where a render grows partway through.

### When a level is out of service

Call `take_out` when a level breaks down, and the job is planned around it. The advice may then be
to wait, so a loop like the one above would stop too soon.

```stet
import local/effort { Controller, Job, Level, Rate }

fn main() {
  levels = [
    Level { name: "slow", rate: Rate { work: 2 }, cost: 1 },
    Level { name: "fast", rate: Rate { work: 10 }, cost: 30, changeover: 5 },
  ]

  var controller = Controller(Job { levels, total: 100, deadline: 100, window: 10 })

  // At tick 20, we find that the slow level broke down at 10. It should be mended by 30.
  controller.take_out([0], now: 20, done: 20, due: 30, since: 10)
  loop {
    match controller.advice {
      :run(plan) => {
        Console.print("{levels[plan.level].name} until {plan.check_at}")
        work = levels[plan.level].rate.work * max(plan.check_at - plan.working_from, 0)
        controller.report(plan.check_at, done: controller.done + work)
      }
      :wait(wait) => {
        check_at = wait.check_at else return Console.print("no level is due back")
        Console.print("wait until {check_at}")
        controller.report(check_at, controller.done)
      }
      :finished => break
    }
  }

  Console.print("finished at {controller.now}, for {controller.spent}")
}
```

It prints this. The wait is free, and so are the ticks that were lost to the breakdown.

```text
wait until 30
slow until 70
finished at 70, for 50
```

### When reports are costly

Give the job a `least_gap`, in ticks, to be asked for fewer reports. It's 1 by default.

```stet
import local/effort { Controller, Job, Level, Rate }

fn main() {
  levels = [Level { name: "only", rate: Rate { work: 10 }, cost: 1 }]
  job = Job { levels, total: 700, deadline: 100, window: 10, least_gap: 30 }

  var controller = Controller(job)
  while controller.advice is :run(plan) {
    Console.print("check at {plan.check_at}")
    controller.report(plan.check_at, done: 10 * plan.check_at)
  }
}
```

It prints this. Without the gap, it would ask for a report after every window of 10 ticks.

```text
check at 30
check at 60
check at 70
```

A plan's check that would come sooner than the gap after the latest report is put off until the gap
has passed, even past the end of a window or a tick at which a level is due back. The gap counts
afresh from the job's start and from each accepted call that reports, and you may still report
sooner. It changes nothing but `check_at`. Some checks can still come sooner than the gap:

- A check is never put off past the tick at which the plan finishes or leaves its level, even if
  that's after the deadline. If nothing would ever finish, there's no such tick.
- At any level but the fastest, it's never put off past the last tick at which the fastest could
  take over. So a job with little time to spare may still be checked often.
- A wait is checked when the next level is due back, whatever the gap.

## How it chooses

Each level has two rates. Its *expected* rate is the mean of its last four windows, with your guess
as the first. Its *pessimistic* rate is the slowest of them, less the job's `margin_percent`, which
is 20 by default.

The *fastest* is the level that a job escalates to. It has the highest expected rate of those that
would finish in time at their pessimistic rates, even if they're out for now. If none would, it has
the highest of those in service that are expected to finish in time. The plan is the cheapest mix of
one or two levels that's *safe*. That means that the job may wait, or use any other level, even one
with a higher expected rate, only for as long as the fastest could still take over.

If there's no fastest, the plan is whichever should finish soonest. That may be one level alone, or
a *relay*, in which each level does some work until the next is due back. A relay has two levels, or
may have three if the first is in service now. Among those plans, a job is never told to wait when
working first would finish sooner.

[NOTES.md](NOTES.md) says how ties are broken, and just when a check comes.

## What to watch for

### In your reports

- **A report that's too high can't be taken back.** Progress can't go backward, so the true figure
  is refused. `reset_rate` undoes the harm to the level's rate, but the work still counts as done.
- **A breakdown can be backdated only by its tick's first call.** Any accepted call makes its tick
  the last report, and `since` can't be before that. So call `take_out` before you report, or the
  lost ticks are charged and held against the level's rate. For the same reason, take levels that
  broke together out in one call. You can then give each its own due tick, by taking it out again in
  the same tick, with no `since`.
- **Make all of a tick's calls before you act on the advice.** Advice that's replaced within its own
  tick counts as never followed, even a job's first advice, or `:finished`. It makes no difference
  which of a tick's calls reports that tick's work, unless one finishes the job.
- **A level that has stalled isn't tried again while another could finish,** even one that isn't due
  back until long after the deadline. Call `reset_rate` once it's mended.
- **Fewer reports teach it less.** With a least gap, it may be that much later in finding a wrong
  rate or a miss, or in using a level that's back. A slow window that passes between two reports is
  averaged with the others, so the job can look safer than it is.
- **Choose a small unit of work.** One that's partly done counts for nothing, so if a tick doesn't
  do a whole number of units, a job can seem behind, and escalate, when it isn't.
- **A number outside its type panics.** So that the arithmetic is exact, the types stop at 10^13
  ticks, 10^15 units of work and a cost of 10^12 a tick. A window or a least gap is at least 1.
  Check a number from outside with `Ticks.of(n)`, `Work.of(n)` or `Cost.of(n)`.

### In its advice

- **A missed job pays any price to finish a tick sooner.** So does any job with no fastest level. If
  a late finish isn't worth that to you, look at `outlook` before you follow the plan.
- **With three or more levels due back, a job may be told to wait, and finish late, where working on
  would have saved it.** That's because no plan looks ahead to a relay of four.
- **A job can cost far more than its first plan, even though it goes as listed.** The fastest is
  chosen afresh at each call, and a plan is judged against that choice alone. So a faster level that
  comes back within reach is the fastest again, and may be escalated to.
- **Guesses are trusted.** A level that has never been measured can be the fastest, so a bad guess
  can make a job late that would have been on time where it was. That includes a level that's listed
  as slower, if it seems safe when the one in use no longer does.
- **Due ticks are trusted.** A level is back in service at its due tick without your saying so, and
  a job may wait or go slowly because it counts on that. So a level that comes back late can make a
  job late that would have been on time without it. Take it out again as soon as you know. If you
  aren't sure when it will be back, give no due tick.

## Reference

### Calls and plans

| Call | What it does |
|-|-|
| `Controller(job)` | Starts a job. It fails if there are no levels, if `running` isn't one, or if a level couldn't do one unit in a window. |
| `advice` | Is `:run(plan)`, `:wait(wait)` or `:finished`, as of the latest report. |
| `report(now, done, total)` | Takes all the work done so far, and optionally a new total. It fails if time or progress goes backward. |
| `take_out(levels, now, done, due, since)` | Reports progress, and takes levels out until the tick `due`, or if that's left out, until they're brought back. It replaces any due tick that they had. `since` is when the outage began, and is optional too. If the advised level is among them, your progress counts as done by then, and the ticks since are neither charged nor measured. It fails as a report does, or for an unknown level, a `due` that isn't after `now`, or a `since` that's before the last report or after `now`. |
| `bring_back(levels, now, done)` | Reports progress, and puts levels back in service at once. One that was out for a tick or more needs a whole changeover. It fails as a report does, or for an unknown level. |
| `outages()` | Returns each `level` that's out as of the latest report, and its `due` tick, if it has one. |
| `rates()` | Returns each level's expected and pessimistic rate. |
| `reset_rate(level, now, done)` | Reports progress, and then goes back to a level's listed rate. Call it after a slump, or an outage that you didn't report, since a level that seems slow isn't used, and so isn't measured again. |
| `now`, `done`, `total`, `spent` | Say where the job stands. |

| In a plan | Meaning |
|-|-|
| `level` | The level to use now, as a position in `levels`. |
| `working_from` | When its changeover ends. |
| `check_at` | Report by this tick. Reporting sooner finds a wrong rate while it's cheap to make up for. |
| `outlook` | `:on_track` if some level would finish in time at its pessimistic rate; `:missed` if no level or relay is expected to finish in time; otherwise `:at_risk`. |
| `periods`, `cost` | Up to two periods, or three in a relay, each a `level`, a `changeover` that begins at `start` and some `ticks` of work, and what they cost. There's a gap before one whose level isn't back yet. In a late plan they stop at the deadline. |
| `finish_at` | When the job should finish, or none if every level has stalled or is out with no due tick. |
| `discarded` | The levels in service that were passed over because others in service, alone or mixed, are better value. |

A **Wait** has `outlook`, `periods`, `cost` and `finish_at`, as a plan does. Its `check_at` is the
next tick at which any level is due back, or none if none is. You're taken to wait until your next
report, even a late one.

### Rounding

While every number, the finish included, is at most a million, rounding adds no tick to a plan, even
at a rate such as 1 in 11 ticks. At any size, it may overlook a shortfall of under a billionth of a
unit, and never more.

A plan counts work in *grains*. A grain is at most 10^-20 of the work that's left, or of the highest
expected rate if that's more. In a larger job, a plan may count on up to two grains a tick less than
each rate, so an exact fit may be called late. A job with one level that takes up to 10^13 ticks is
given at most one tick too many, plus a ten-millionth of its time.

Rounding never makes a level count as beaten by others that only equal it, so that level is never
discarded. It errs the other way, and may keep one that they beat by under 10^-20 of a unit a tick.
But a rate below one grain a tick counts as stalled, so its level is ruled out and gets no period,
even if others only equal it.

### Speed

A report takes about 20 µs with 4 levels, 20 ms with 100, and 3 s with 1,000. Multiply that by the
number of levels that tie for fastest.

## What's proved

Stet proves these for every input, within the limits under "Where the proofs stop".

### About the advice

These hold for the advice that you get from starting a job, and from every call that reports.

- You're never advised to use a level that's out, and no period starts before its level is back.
- If there's a fastest level and it isn't in use, you could make no progress at all until
  `check_at`, and it could still take over, once it's back, and finish at its pessimistic rate.
- If any level could finish at its pessimistic rate, you're either on such a level, or one could
  still take over with no more work done, at `check_at` or when it's due back if that's later.
- The outlook is `:on_track` exactly when some level would finish at its pessimistic rate, and
  `:missed` exactly when no level or relay is expected to finish in time.
- A plan that isn't `:missed` does all the work at the expected rates, or falls short by under a
  billionth of a unit.
- A plan's periods and changeovers are whole ticks that fit the time left, and `cost` is their cost.
- No period is at a level whose expected rate is 0, unless nothing would ever finish.
- If there's a fastest level, the plan starts at `level` or waits for one that's out, and does just
  the remaining work by `finish_at`. Each period starts as soon as it can. The plan is safe: at
  the expected rates, that fastest level could still take over from any other level, or any wait.
- No other safe plan of one or two periods is cheaper, or as cheap and starts sooner, unless it uses
  a level that's *ruled out*. Those are the levels that have stalled or are out with no due tick,
  and any but the fastest that's beaten tick for tick, by stopping or by one or two levels in
  service with no changeover. Other ties between equally cheap plans go as [NOTES.md](NOTES.md)
  says.
- If several levels are equally fastest, and any would finish at its pessimistic rate, the plan
  counts on one of those. If none would, it counts on one in service that's expected to finish.
  Either way, counting on another of them wouldn't make it cheaper, or let it stay at the level in
  use for the same cost.
- If there's no fastest, the plan is the level or relay that should finish soonest, and `finish_at`
  says when. In a tie fewer levels win, then the plan that's cheaper to finish, counting ticks after
  the deadline, and then the one that stays at the level in use. If nothing would finish, it uses
  the level in service that's listed as fastest, then the cheaper, and then the one in use. With
  none in service, it waits.
- `check_at` is in the future, and never later than the plan's finish or its change of level. It's
  the latest tick that the least gap and the rules under "Checks" in [NOTES.md](NOTES.md) allow for
  that plan, though an equally cheap plan might allow a much later one. In a wait it's the next tick
  at which any level is due back.
- `discarded` has just the levels in service that are beaten tick for tick by one or two others in
  service, or by stopping, apart from the fastest and those that the plan uses. To beat a level, the
  others have to do more than rounding could explain for no more cost, or one has to do as much for
  less.
- The advice is `:finished` exactly when the work that you've reported reaches the total. Nothing is
  charged after that report, but the ticks up to it are, even if the work ran out sooner.

### About the calls

- A job starts with the levels, deadline, window, margin and least gap that you gave it, and with no
  level out. It's refused only for the reasons in the table of calls.
- From the same calls, a job with a least gap has the same advice, rates, outages and bill as one
  with none, except that a plan's `check_at` may be later. It's never sooner.
- The level that's last advised in a tick is the one that's charged for every tick until the next
  report, and the only one that the report measures. It's measured from `working_from`, which is
  when its changeover ends, and not at all by a report that finishes the job.
- The exception is an outage of that level with a `since`: nothing is charged or measured after that
  tick. Nor is anything while you wait.
- Advice that's replaced within its own tick costs no changeover, and never decides which level is
  measured. Each call plans from the level that was in use when its tick began, with what's left of
  that changeover, unless it's out. In a job's first tick, that's `running`.
- Work that a later call in a tick adds is measured just as if the tick's first call had reported
  it, even in windows that have closed. It counts toward no rate if the first call measured no ticks
  of work, if the level's rate has since been reset, in a job's first tick, or if it finishes the
  job.
- A level's expected and pessimistic rates come from its last four windows, as described above. A
  window only closes at a report, so several that pass between reports all get their average rate,
  and a slow one among them isn't seen.
- A report is refused only if it goes backward, and then it changes nothing.
- `reset_rate` counts as a report, and resets only the level that you name.
- `take_out` and `bring_back` count as reports. They're refused only for the reasons in the table,
  and then change nothing. They change only the named levels' outages, and no other call changes
  one, except by reaching its due tick. `outages()` has just the levels that are out.
- No call overflows, panics or runs forever, if its numbers are within their types and `reset_rate`
  is given one of the job's levels.

The exact terms are in src/promises.stet, src/accounts.stet, src/gaps.stet and the files in src/
whose names end in `_rules`.

### Where the proofs stop

- They're about estimated rates and due ticks, so they can't promise that a real job is on time.
- They're about one plan at a time. A later plan may count on a different fastest level, and cost
  far more.
- They compare a job with a least gap to one that gets the same reports. If the gap leads you to
  report less often, the job may cost more, or be late when it would have been on time.
- Apart from the bound on a shortfall, they're about rates and work that are rounded as described
  under "Rounding".
- Three or more periods may be cheaper than the plan. So may a level that's ruled out, as when the
  work that's left is much less than one tick of the level that beats it.
- They're about the relays that are allowed. If three or more levels are due back at different
  ticks, one that counts on three of them may be sooner. So a job that's called `:missed` can turn
  out to be on time, and one that's told to wait may have done better to work on.
- If a late job would run past tick 10^13, or never finish, its `check_at` can be too large to pass
  to `report`.
- They don't cover running out of memory, or out of stack in the search's one recursion.

## What's only tested or checked

These are tested, and not proved:

- The remaining ties, between levels or relays that are equally fast or would be equally late, go as
  [NOTES.md](NOTES.md) says.
- `discarded` and `outages()` are in the order that the levels were listed, `rates()` shows the
  rates that were learned, and a refusal gives the right error.
- Rounding adds no tick up to a million, adds as little as is said above beyond that, and doesn't
  discard a level that others only equal at their exact rates.
- With no fastest, no schedule of up to three periods that begins with work is sooner, at whatever
  ticks it changes level.
- Two callers who split a tick's work differently get the same advice.

How a whole job turns out is only tested, too:

- If it goes as listed, at whole units a tick, and its levels come back when due, it's late only if
  that was predicted.
- If it also has no outages, it costs no more than its first plan, unless that plan was late or a
  faster level comes back within reach.
- Slumps in slower levels don't make it late, while the same level stays fastest and keeps its
  pessimistic rate.

tests/model.tests also compares the controller with a plain model, and test/readme.sh checks that
the examples above print what's shown.

The limits on the numbers that you pass, and the level given to `reset_rate`, are checked at run
time.
