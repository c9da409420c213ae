// What every piece of advice promises.

part of effort

// The harms that never happen, in terms of the controller's own state and not the planner's.
spec fn Controller.keeps_promises(self) -> Bool {
  :run(plan) = @advice else return @stops_when_done()
  @stops_when_done()
    and @waits_only_for_changeover(plan)
    and @fits(plan)
    and @reports_a_miss(plan)
    and @escalates_in_time(plan)
    and @keeps_a_safe_finish(plan)
}

spec fn Controller.waits_only_for_changeover(self, plan: Plan) -> Bool {
  plan.level < @levels.size and plan.working_from == @now + @delay(plan.level)
}

spec fn Controller.stops_when_done(self) -> Bool { (@advice == :finished) == (@done >= @total) }

spec fn Controller.fits(self, plan: Plan) -> Bool {
  plan.level < @levels.size and plan.check_at > @now and plan.length() <= max(@deadline - @now, 0)
}

spec fn Controller.reports_a_miss(self, plan: Plan) -> Bool {
  (plan.outlook == :missed) == every level in 0..@levels.size { not @could_finish(level) }
}

// Unless the fastest level is in use, it could take over at the check with no more work done, and
// still finish at its pessimistic rate.
spec fn Controller.escalates_in_time(self, plan: Plan) -> Bool {
  plan.outlook == :missed or any level in 0..@levels.size {
    @is_fastest(level) and (plan.level == level or @could_rescue(level, plan.check_at))
  }
}

// A job is on track exactly when some level could finish at its pessimistic rate. Then such a level
// is in use, or could take over at the check with no more work done.
spec fn Controller.keeps_a_safe_finish(self, plan: Plan) -> Bool {
  is_safe = any level in 0..@levels.size { @could_safely_finish(level) }
  if not is_safe { return plan.outlook != :on_track }

  plan.outlook == :on_track and any level in 0..@levels.size {
    @could_safely_finish(level) and (plan.level == level or @could_rescue(level, plan.check_at))
  }
}

spec fn Controller.is_fastest(self, level: Int) -> Bool {
  require 0 <= level < @levels.size

  if @could_safely_finish(level) {
    return every other in 0..@levels.size {
      if @could_safely_finish(other) { @pace(other) <= @pace(level) }
    }
  }

  @could_finish(level) and every other in 0..@levels.size {
    not @could_safely_finish(other) and if @could_finish(other) { @pace(other) <= @pace(level) }
  }
}

spec fn Controller.could_finish(self, level: Int) -> Bool {
  require 0 <= level < @levels.size

  @grains_left() <= @pace(level) * (@deadline - @now - @delay(level))
}

spec fn Controller.could_safely_finish(self, level: Int) -> Bool {
  require 0 <= level < @levels.size

  @grains_left() <= @pessimistic_pace(level) * (@deadline - @now - @delay(level))
}

spec fn Controller.could_rescue(self, level: Int, from: Int) -> Bool {
  require 0 <= level < @levels.size

  @grains_left() <= @pessimistic_pace(level) * (@deadline - from - @levels[level].changeover)
}

// Only what's left of its changeover, for the level that was in use when this tick began.
spec fn Controller.delay(self, level: Int) -> Int {
  require 0 <= level < @levels.size

  match @running {
    some(running) if running.level == level => running.wait
    else => @levels[level].changeover
  }
}

spec fn Controller.grains_left(self) -> Int { @in_grains((@total - @done) * units.parts_per_unit) }

spec fn Controller.pace(self, level: Int) -> Int {
  require 0 <= level < @levels.size

  @in_grains(@estimates[level].expected())
}

spec fn Controller.pessimistic_pace(self, level: Int) -> Int {
  require 0 <= level < @levels.size

  @in_grains(@estimates[level].pessimistic(@margin_percent))
}

spec fn Controller.in_grains(self, parts: Int) -> Int {
  parts / grain_size(max(@total - @done, 0), @estimates)
}

// The advice is the plan that plan_rules.stet asks for.
spec fn Controller.advises_best(self) -> Bool {
  :run(plan) = @advice else return @done >= @total
  any job: Situation {
    @is_described_by(job) and any fastest: Size? {
      job.is_fastest_of_first(job.speeds.size, fastest) and planning.is_right(plan, job, fastest)
    }
  }
}

// This has to name every field of a Situation and a Speed, or the planner could be told anything.
spec fn Controller.is_described_by(self, job: Situation) -> Bool {
  job.remaining == @grains_left()
    and job.now == @now
    and job.time_left == max(@deadline - @now, 0)
    and job.current == @running?.level
    and job.speeds.size == @levels.size
    and every level, speed in job.speeds {
      speed.cost == @levels[level].cost
        and speed.changeover == @levels[level].changeover
        and speed.service == :in_service
        and speed.wait == @delay(level)
        and speed.listed_pace == parts_per_tick(@levels[level].rate)
        and speed.pace == @pace(level)
        and speed.pessimistic_pace == @pessimistic_pace(level)
        and speed.next_estimate_in == @estimates[level].revised_in()
    }
}
