// Brings the controller up to date with a report that has been checked.

part of effort

// The level in use, and how much of its changeover is left.
data Running { level: Size, changeover_left: Ticks }

// What came of following the advice to use a level, since the latest report.
data Stint { running: Running, cost: i128, ticks_worked: PositiveTicks? }

// `broke_down_at` is when the advised level stopped, if that was before now. New advice counts from
// `now`, so this has to come before it.
fn Controller.record(edit self, now: Ticks, done: Work, total: Work, broke_down_at: Ticks? = none) {
  proved require now >= @now and done >= @done
  proved require if broke_down_at is some(tick) { @now <= tick < now }

  // The report that ends a job says little about the rate, since the work ran out before it.
  is_measured = done < total
  if now > @now {
    stint = @stint_until(broke_down_at else now)
    @spent += stint?.cost else 0
    @running = if broke_down_at is none { stint?.running } else { none }
    @learner.begin_tick()
    if is_measured and stint is some(Stint { running, ticks_worked: some(ticks), .. }) {
      @learner.measure(running.level, done - @done, ticks)
    }
  } else if is_measured {
    @learner.add_work(done - @done)
  }

  @now = now
  @done = done
  @total = total
}

// It's none unless the advice was to use a level.
fn Controller.stint_until(self, end: Ticks) -> Stint? {
  proved require end >= @now

  :run(plan) = @advice else return none
  elapsed = end - @now
  changeover = @changeover_left(plan.level)
  Stint {
    running: Running { level: plan.level, changeover_left: max(changeover - elapsed, 0) },
    cost: i128(@levels[plan.level].cost) * elapsed,
    ticks_worked: PositiveTicks.of(elapsed - changeover),
  }
}
