# effort

A Stet package that chooses the cheapest mix of speeds that should finish a job on time. You list
the effort levels and report progress. It learns each level's real rate, and tells you which level
to use now and the latest safe moment to check again. It has no clock, and runs nothing itself.

Add it to a program, where DIR is this folder:

    stet add DIR local/effort

```stet
import local/effort { Controller, Job, Level, Rate }

fn main() {
  levels = [
    Level { name: "slow", rate: Rate { work: 2 }, cost: 1 },
    Level { name: "fast", rate: Rate { work: 10 }, cost: 30, changeover: 5 },
  ]

  real_rates = [1, 10]  // The slow level is half as fast as we thought.
  var controller = Controller(Job { levels, total: 160, deadline: 100, window: 10 })
  while controller.advice is :run(plan) {
    if plan.outlook == :missed { Console.print("this will be late") }
    Console.print("{levels[plan.level].name} until {plan.check_at}")

    // A real program would do the work here, and measure its progress.
    ticks_worked = max(plan.check_at - plan.working_from, 0)
    controller.report(plan.check_at, done: controller.done + real_rates[plan.level] * ticks_worked)
  }

  Console.print("finished at {controller.now}, for {controller.spent}")
}
```

[demo/main.stet](demo/main.stet) is an overnight render whose total grows partway through.

## Using it

Time, work and cost are whole numbers, in units that you choose. So that the arithmetic is exact,
their types stop at 10^13 ticks, 10^15 units of work and a cost of 10^12 a tick. Passing a number
outside its type panics, so check one from outside with `Ticks.of(n)`, `Work.of(n)` or `Cost.of(n)`.

A **Level** has a first guess at its `rate`, such as `Rate { work: 3, ticks: 60 }`, and a `cost` for
each tick. Its `changeover` is how long it takes to start it or change to it. Those ticks are
charged at its cost, and make no progress.

A **Job** has `levels`, a `total`, a `deadline` and a `window`, which is how much working time a
rate is measured over. Make it long enough for the slowest level to do several units. A level's
expected rate is the mean of its last four windows, with your guess as the first. Its pessimistic
rate is the slowest of them, less `margin_percent` (20 by default). For a job that doesn't begin at
tick 0 with nothing done, set `start`, `done` and `running`, since any work that you report counts
toward a rate.

"The fastest" is the level that a job escalates to. It has the highest expected rate of those that
would finish in time at their pessimistic rates, or if none would, of those that are expected to.
Every other level, even one with a higher expected rate, may be used for as long as the fastest
could still take over.

The fastest is chosen afresh at each call, and a plan is judged against that choice alone. So a
faster level that comes back within reach is the fastest again, and may be escalated to. Such a job
can cost far more than its first plan, even though it goes as listed.

Make all of a tick's calls before acting on the advice. Advice that's replaced within its own tick
counts as never followed, even a job's first advice, or `:finished`.

Guess each rate with care. A level that has never been measured can be the fastest, so a bad guess
can make a job late that would have been on time where it was. That includes a level that's listed
as slower, if it seems safe when the one in use no longer does.

Choose a small unit of work. One that's partly done counts for nothing, so if a tick doesn't do a
whole number of units, a job can seem behind, and escalate, when it isn't.

| Call | What it does |
|-|-|
| `Controller(job)` | Starts a job. It fails if there are no levels, if `running` isn't one, or if a level couldn't do one unit in a window. |
| `advice` | Is `:run(plan)` or `:finished`, as of the latest report. |
| `report(now, done, total)` | Takes all the work done so far, and optionally a new total. It fails if time or progress goes backward. |
| `rates()` | Returns each level's expected and pessimistic rate. |
| `reset_rate(level, now, done)` | Reports progress, and then goes back to a level's listed rate. Call it after an outage, since a level that seems slow isn't used, and so isn't measured again. |
| `now`, `done`, `total`, `spent` | Say where the job stands. |

| In a plan | Meaning |
|-|-|
| `level` | The level to use now, as a position in `levels`. |
| `working_from` | When its changeover ends. |
| `check_at` | Report by this tick. Reporting sooner finds a wrong rate while it's cheap to make up for. |
| `outlook` | `:on_track` if some level would finish in time at its pessimistic rate; `:missed` if no level is expected to finish in time; otherwise `:at_risk`. |
| `periods`, `cost` | Up to two periods, each a `level`, a `changeover` that begins at `start` and some `ticks` of work, and what they cost. In a late plan they stop at the deadline. |
| `finish_at` | When the job should finish, or none if every level has stalled. |
| `discarded` | The levels that were passed over because others, alone or mixed, are better value. |

## What's proved

These hold for the advice that you get from starting a job, reporting or resetting a rate.

- Unless the fastest level is in use or the deadline is reported missed, you could make no progress
  at all until `check_at`, and the fastest could still take over and finish at its pessimistic rate.
- If any level could finish at its pessimistic rate, you're either on such a level, or one could
  still take over at `check_at` with no more work done.
- The outlook is `:on_track` exactly when some level would finish at its pessimistic rate, and
  `:missed` exactly when no level is expected to finish in time.
- A plan's periods and changeovers are whole ticks that fit the time left, and `cost` is their cost.
- A plan that isn't `:missed` starts at `level`, does just the remaining work by `finish_at`, and
  would need no escalation at the expected rates. No other such mix of one or two periods is
  cheaper, among the levels that aren't ruled out. A level is ruled out exactly when it isn't the
  fastest, and is beaten tick for tick by one or two levels with no changeover, or by stopping.
- If several levels are equally fastest, and any would finish at its pessimistic rate, the plan
  counts on one of those. Counting on another of them wouldn't make it cheaper.
- A `:missed` plan uses the level that should finish soonest, and `finish_at` says when. If all have
  stalled, it uses the one listed as fastest.
- `check_at` is in the future, and is the latest tick that the first rule above and those in
  [NOTES.md](NOTES.md) allow, given the fastest level that the plan counts on.
- `discarded` has just the levels that are beaten tick for tick by one or two others, or by
  stopping, apart from the fastest and those that the plan uses.
- The advice is `:finished` exactly when the work is done, and a finished job isn't charged.

These hold for the calls themselves.

- A job starts with the levels, deadline, window and margin that you gave it. It's refused only for
  the reasons in the table of calls.
- The level that's last advised in a tick is the one that's charged for every tick until the next
  report, and the only one that the report measures. It's measured from `working_from`, which is
  when its changeover ends, and not at all by a report that finishes the job.
- Advice that's replaced within its own tick costs no changeover, and never decides which level is
  measured. Each call plans from the level that was in use when its tick began, with what's left of
  that changeover. In a job's first tick, that's `running`. Work that a later call in the tick adds
  is measured as that level's, unless its changeover isn't over or the call finishes the job.
- A level's expected and pessimistic rates come from its last four windows, as described above.
- A report is refused only if it goes backward, and then it changes nothing.
- `reset_rate` counts as a report, and resets only the level that you name.
- No call overflows, panics or runs forever, if its numbers are within their types and `reset_rate`
  is given one of the job's levels.

src/promises.stet, src/accounts.stet, src/plan_rules.stet and src/mix_rules.stet have the exact
terms.

### Where the proofs stop

- They're about estimated rates, so they can't promise that a real job is on time.
- Rates are rounded down, to a step of at most 10^-20 of the work that's left, or of the highest
  expected rate if that's more. So a rate that doesn't divide evenly, such as 1 in 11 ticks, may be
  given one tick too many, and an exact fit called late. A rate below one step counts as stalled.
- Three or more periods may be cheaper than the plan. So may a level that's ruled out, as when the
  work that's left is much less than one tick of the level that beats it.
- If a late job would run past tick 10^13, its `check_at` can be too large to pass to `report`.
- They don't cover running out of memory, or out of stack in the search's one recursion.

### What's only tested or checked

These are only tested: other ties between levels that are equally fast or would be equally late, the
order of `discarded`, how little rounding delays a finish, the numbers that `rates()` shows, and
which error a refusal gives. So is how a whole job turns out: that one which goes as listed, at
whole units a tick, costs no more than its first plan, unless that plan was late or a faster level
comes back within reach, and that slumps in slower levels don't make a job late while the same level
stays fastest and keeps its pessimistic rate. tests/model.tests also compares the controller with a
plain model.

The limits on the numbers that you pass, and the level given to `reset_rate`, are checked at run
time.

A report takes about 20 µs with 4 levels, 20 ms with 100, and 3 s with 1,000. Multiply that by the
number of levels that tie for fastest.
