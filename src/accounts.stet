// How each call may change what the controller knows. The promises are about that state, so these
// are what tie them to the job and the reports that the caller gave.

part of effort

// This is what keeps each index and each running total in range.
spec fn Controller.is_consistent(self) -> Bool {
  if @running is some(running) {
    level = @levels.get(running.level) else return false
    if running.changeover_left > level.changeover { return false }
  }

  if @advice is :run(plan) and plan.level >= @levels.size { return false }

  if @learner.measurement is some(measurement) and not @has_learned_from(measurement) {
    return false
  }

  0 <= @spent <= units.max_cost * @now
    and every estimate in @learner.estimates { estimate.has_seen_at_most(@done, @now) }
}

// However many calls reported the work, the level's estimate is what one report would have made it.
spec fn Controller.has_learned_from(self, measurement: Measurement) -> Bool {
  Measurement { level, before, work, ticks } = measurement
  estimate = @learner.estimates.get(level) else return false
  estimate.has_observed(before, work, ticks) and before.has_seen_at_most(@done - work, @now - ticks)
}

// Each level does at least a unit in a window.
spec fn Job.makes_sense(self) -> Bool {
  (@running else 0) < @levels.size
    and every level in @levels { level.rate.work * @window >= level.rate.ticks }
}

spec fn Controller.starts(self, job: Job) -> Bool {
  (@levels, @deadline, @margin_percent) == (job.levels, job.deadline, job.margin_percent)
    and @least_gap == job.least_gap
    and (@now, @done, @total) == (job.start, job.done, job.total)
    and @spent == 0
    and @learner.measurement is none
    and (every tick in @back_at { tick == job.start })
    and every level, estimate in @learner.estimates {
      estimate.is_fresh(@levels[level].rate, job.window)
    }
}

spec fn Job.running_at_start(self) -> Running? {
  Running { level: try @running, changeover_left: 0 }
}

// The level in use doesn't change within a tick. After that it's the one that was last advised.
spec fn Controller.running_at(self, tick: Int) -> Running? {
  if tick == @now { return @running }

  :run(plan) = @advice else return none
  Running {
    level: plan.level,
    changeover_left: try Ticks.of(max(@now + @exact_changeover_left(plan.level) - tick, 0)),
  }
}

spec fn Controller.has_terms_of(self, before: Controller) -> Bool {
  (@levels, @deadline, @margin_percent) == (before.levels, before.deadline, before.margin_percent)
    and @least_gap == before.least_gap
}

// The report doesn't go backward, and each level is one of the job's.
spec fn Controller.accepts(self, levels: [Size], now: Int, done: Int) -> Bool {
  now >= @now and done >= @done and every level in levels { level < @levels.size }
}

// The levels that were named are in service from `tick`, and the others are as they were.
spec fn Controller.has_set_back_at(self, before: Controller, levels: [Size], tick: Ticks?) -> Bool {
  @back_at.size == before.back_at.size and every level, back_at in @back_at {
    back_at == if levels.has(level) { tick } else { before.back_at[level] }
  }
}

spec fn Controller.has_outage(self, outage: Outage) -> Bool {
  outage.level < @levels.size
    and not @is_back_by(outage.level, @now)
    and outage.due == @back_at[outage.level]
}

// An outage only cuts the advice short if it's the advised level that's taken out.
spec fn Controller.stops_at(self, levels: [Size], now: Ticks, since: Ticks?) -> Int {
  :run(plan) = @advice else return now
  if levels.has(plan.level) { since else now } else { now }
}

// The level that was advised is the one that's charged and measured, up to the tick `until` and no
// further. Advice to wait isn't charged or measured at all.
spec fn Controller.accounts_for_advice(self, before: Controller, until: Int, reset: Size?) -> Bool {
  @charges_for_advice(before, until)
    and (if @now > before.now {
      @begins_measurement(before, until, reset)
    } else {
      @adds_to_measurement(before, reset)
    })
    and every level, estimate in @learner.estimates {
      reset == level
        or @learner.measurement?.level == level
        or before.learner.estimates.get(level) == estimate
    }
}

spec fn Controller.charges_for_advice(self, before: Controller, until: Int) -> Bool {
  :run(plan) = before.advice else return @spent == before.spent
  level = @levels.get(plan.level) else return false
  @spent == before.spent + level.cost * (until - before.now)
}

// A tick's first call measures a level from the end of its changeover, unless it finishes the job.
spec fn Controller.begins_measurement(self, before: Controller, until: Int, reset: Size?) -> Bool {
  :run(plan) = before.advice else return @learner.measurement is none
  if until <= plan.working_from or @done >= @total or reset == plan.level {
    return @learner.measurement is none
  }

  @learner.measurement is some(measurement)
    and measurement.level == plan.level
    and before.learner.estimates.get(plan.level) == measurement.before
    and measurement.work == @done - before.done
    and measurement.ticks == until - plan.working_from
}

// A later call's work belongs to the same level and the same ticks, unless it finishes the job.
spec fn Controller.adds_to_measurement(self, before: Controller, reset: Size?) -> Bool {
  first = before.learner.measurement else return @learner.measurement is none
  if reset == first.level { return @learner.measurement is none }

  added = if @done >= @total { 0 } else { @done - before.done }
  @learner.measurement is some(measurement)
    and measurement == Measurement { ..first, work: measurement.work }
    and measurement.work == first.work + added
}
