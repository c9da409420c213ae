// What every piece of advice promises.

part of effort

// The harms that never happen, in terms of the controller's own state and not the planner's.
spec fn Controller.keeps_promises(self) -> Bool {
  @stops_when_done() and (@advice == :finished or @may_give(@advice))
}

spec fn Controller.may_give(self, advice: Advice) -> Bool {
  forecast = planning.forecast_of(advice) else return false
  @can_act_on(advice)
    and forecast.fits(@now, max(@deadline, @now))
    and @reports_a_miss(forecast.outlook)
    and @escalates_in_time(advice)
    and @keeps_a_safe_finish(advice, forecast.outlook)
}

spec fn Controller.stops_when_done(self) -> Bool { (@advice == :finished) == (@done >= @total) }

// The level starts work as soon as its changeover ends, and the check is in the future.
spec fn Controller.can_act_on(self, advice: Advice) -> Bool {
  match advice {
    :run(plan) => plan.level < @levels.size
      and plan.working_from == @now + @delay(plan.level)
      and plan.check_at > @now
    :wait(wait) => if wait.check_at is some(tick) { tick > @now } else { true }
    :finished => true
  }
}

spec fn Controller.reports_a_miss(self, outlook: Outlook) -> Bool {
  (outlook == :missed) == every level in 0..@levels.size { not @could_finish(level) }
}

// If any level is expected to finish, the fastest is in use or within reach.
spec fn Controller.escalates_in_time(self, advice: Advice) -> Bool {
  has_fastest = any level in 0..@levels.size { @could_finish(level) }
  not has_fastest
    or any level in 0..@levels.size { @is_fastest(level) and @keeps_within_reach(advice, level) }
}

// A job is on track exactly when some level could finish at its pessimistic rate. Then such a level
// is in use or within reach.
spec fn Controller.keeps_a_safe_finish(self, advice: Advice, outlook: Outlook) -> Bool {
  is_safe = any level in 0..@levels.size { @could_safely_finish(level) }
  if not is_safe { return outlook != :on_track }

  outlook == :on_track and any level in 0..@levels.size {
    @could_safely_finish(level) and @keeps_within_reach(advice, level)
  }
}

// Unless the level is in use, it could take over after the check with no more work done, and still
// finish at its pessimistic rate.
spec fn Controller.keeps_within_reach(self, advice: Advice, level: Int) -> Bool {
  require 0 <= level < @levels.size

  match advice {
    :run(plan) => plan.level == level or @could_rescue(level, plan.check_at)
    :wait(wait) => wait.check_at is some(tick) and @could_rescue(level, tick)
    :finished => false
  }
}

spec fn Controller.is_fastest(self, level: Int) -> Bool {
  require 0 <= level < @levels.size

  if @could_safely_finish(level) {
    return every other in 0..@levels.size {
      if @could_safely_finish(other) { @pace(other) <= @pace(level) }
    }
  }

  @could_finish(level) and every other in 0..@levels.size {
    not @could_safely_finish(other) and if @could_finish(other) { @pace(other) <= @pace(level) }
  }
}

spec fn Controller.could_finish(self, level: Int) -> Bool {
  require 0 <= level < @levels.size

  @grains_left() <= @pace(level) * (@deadline - @now - @delay(level))
}

spec fn Controller.could_safely_finish(self, level: Int) -> Bool {
  require 0 <= level < @levels.size

  @grains_left() <= @pessimistic_pace(level) * (@deadline - @now - @delay(level))
}

spec fn Controller.could_rescue(self, level: Int, from: Int) -> Bool {
  require 0 <= level < @levels.size

  @grains_left() <= @pessimistic_pace(level) * (@deadline - from - @levels[level].changeover)
}

// Only what's left of its changeover, for the level that was in use when this tick began.
spec fn Controller.delay(self, level: Int) -> Int {
  require 0 <= level < @levels.size

  match @running {
    some(running) if running.level == level => running.wait
    else => @levels[level].changeover
  }
}

spec fn Controller.grains_left(self) -> Int { @in_grains((@total - @done) * units.parts_per_unit) }

spec fn Controller.pace(self, level: Int) -> Int {
  require 0 <= level < @levels.size

  @in_grains(@estimates[level].expected())
}

spec fn Controller.pessimistic_pace(self, level: Int) -> Int {
  require 0 <= level < @levels.size

  @in_grains(@estimates[level].pessimistic(@margin_percent))
}

spec fn Controller.in_grains(self, parts: Int) -> Int {
  parts / grain_size(max(@total - @done, 0), @estimates)
}

// The advice is the plan that plan_rules.stet asks for.
spec fn Controller.advises_best(self) -> Bool {
  if @advice == :finished { return @done >= @total }
  any job: Situation {
    @is_described_by(job) and any fastest: Size? {
      job.is_fastest_of_first(job.speeds.size, fastest) and planning.is_right(@advice, job, fastest)
    }
  }
}

// This has to name every field of a Situation and a Speed, or the planner could be told anything.
spec fn Controller.is_described_by(self, job: Situation) -> Bool {
  job.remaining == @grains_left()
    and job.now == @now
    and job.time_left == max(@deadline - @now, 0)
    and job.current == @running?.level
    and job.speeds.size == @levels.size
    and every level, speed in job.speeds {
      speed.cost == @levels[level].cost
        and speed.changeover == @levels[level].changeover
        and speed.service == :in_service
        and speed.wait == @delay(level)
        and speed.listed_pace == parts_per_tick(@levels[level].rate)
        and speed.pace == @pace(level)
        and speed.pessimistic_pace == @pessimistic_pace(level)
        and speed.next_estimate_in == @estimates[level].revised_in()
    }
}
