// What every piece of advice promises.

part of effort

// The harms that never happen, in terms of the controller's own state and not the planner's.
spec fn Controller.keeps_promises(self) -> Bool {
  @stops_when_done() and (@advice == :finished or @may_give(@advice))
}

spec fn Controller.may_give(self, advice: Advice) -> Bool {
  forecast = planning.forecast_of(advice) else return false
  @can_act_on(advice)
    and forecast.fits(@now, max(@deadline, @now))
    and (every period in forecast.periods { @is_back_by(period.level, period.start) })
    and @avoids_stalled_levels(forecast)
    and checks_before_any_change(advice)
    and @reports_a_miss(forecast.outlook)
    and @hides_no_miss(forecast)
    and @escalates_in_time(advice)
    and @keeps_a_safe_finish(advice, forecast.outlook)
}

spec fn Controller.stops_when_done(self) -> Bool { (@advice == :finished) == (@done >= @total) }

spec fn Controller.is_back_by(self, level: Int, tick: Int) -> Bool {
  0 <= level < @levels.size and @back_at[level] is some(back_at) and back_at <= tick
}

// The level is in service and starts work when its changeover ends, and the check is in the future.
spec fn Controller.can_act_on(self, advice: Advice) -> Bool {
  match advice {
    :run(plan) => @is_back_by(plan.level, @now)
      and plan.working_from == @now + @exact_changeover_left(plan.level)
      and plan.check_at > @now
    :wait(wait) => if wait.check_at is some(tick) { tick > @now } else { true }
    :finished => true
  }
}

// No time is planned at a level that's expected to do nothing, unless nothing would ever finish.
spec fn Controller.avoids_stalled_levels(self, forecast: planning.Forecast) -> Bool {
  forecast.finish_at is none
    or every period in forecast.periods { period.level < @levels.size and @pace(period.level) > 0 }
}

// However long the gap, a level isn't left running after the job should finish, or its period ends.
// A late plan's periods are cut short at the deadline, so there it's the next one's start that
// counts.
spec fn checks_before_any_change(advice: Advice) -> Bool {
  :run(plan) = advice else return true
  if plan.finish_at is some(finish) and plan.check_at > finish { return false }
  if plan.periods.get(1) is some(next) and plan.check_at > next.start { return false }
  plan.outlook == :missed
    or (plan.periods.first() is some(first) and plan.check_at <= first.exact_end())
}

spec fn Controller.reports_a_miss(self, outlook: Outlook) -> Bool {
  (outlook == :missed) == every level in 0..@levels.size {
    not @could_finish(level) and every relief in 0..@levels.size {
      not @could_finish_relay_of_two(level, relief)
        and every last in 0..@levels.size { not @could_finish_relay_of_three(level, relief, last) }
    }
  }
}

// Whatever was rounded to grains, a plan that isn't called missed does the work at the expected
// rates, or falls short by under a billionth of a unit.
spec fn Controller.hides_no_miss(self, forecast: planning.Forecast) -> Bool {
  planned = forecast.periods.sum(period => @parts_done_in(period))
  forecast.outlook == :missed
    or (@total - @done) * units.parts_per_unit - planned < units.billionth_of_a_unit
}

spec fn Controller.parts_done_in(self, period: Period) -> Int {
  estimate = @learner.estimates.get(period.level) else return 0
  estimate.expected().parts * period.ticks
}

// If there's a fastest level, it's in use or within reach.
spec fn Controller.escalates_in_time(self, advice: Advice) -> Bool {
  has_fastest = any level in 0..@levels.size {
    @could_safely_finish(level) or @could_finish_from_now(level)
  }

  not has_fastest
    or any level in 0..@levels.size { @is_fastest(level) and @keeps_within_reach(advice, level) }
}

// A job is on track exactly when some level could finish at its pessimistic rate. Then such a level
// is in use or within reach.
spec fn Controller.keeps_a_safe_finish(self, advice: Advice, outlook: Outlook) -> Bool {
  is_safe = any level in 0..@levels.size { @could_safely_finish(level) }
  if not is_safe { return outlook != :on_track }

  outlook == :on_track and any level in 0..@levels.size {
    @could_safely_finish(level) and @keeps_within_reach(advice, level)
  }
}

// Unless the level is in use, it could take over after the check, once it's back, with no more work
// done, and still finish at its pessimistic rate.
spec fn Controller.keeps_within_reach(self, advice: Advice, level: Int) -> Bool {
  require 0 <= level < @levels.size

  match advice {
    :run(plan) => plan.level == level or @could_rescue(level, plan.check_at)
    :wait(wait) => wait.check_at is some(tick) and @could_rescue(level, tick)
    :finished => false
  }
}

spec fn Controller.is_fastest(self, level: Int) -> Bool {
  require 0 <= level < @levels.size

  if @could_safely_finish(level) {
    return every other in 0..@levels.size {
      if @could_safely_finish(other) { @pace(other) <= @pace(level) }
    }
  }

  @could_finish_from_now(level) and every other in 0..@levels.size {
    not @could_safely_finish(other)
      and if @could_finish_from_now(other) { @pace(other) <= @pace(level) }
  }
}

spec fn Controller.could_finish(self, level: Int) -> Bool {
  require 0 <= level < @levels.size

  back_at = @back_at[level] else return false
  start = max(@now, back_at)
  @work_to_plan() <= @pace(level) * (@deadline - start - @exact_changeover_left(level))
}

spec fn Controller.could_finish_from_now(self, level: Int) -> Bool {
  @is_back_by(level, @now) and @could_finish(level)
}

spec fn Controller.could_safely_finish(self, level: Int) -> Bool {
  require 0 <= level < @levels.size

  back_at = @back_at[level] else return false
  start = max(@now, back_at)
  @work_to_plan() <= @pessimistic_pace(level) * (@deadline - start - @exact_changeover_left(level))
}

spec fn Controller.could_rescue(self, level: Int, from: Int) -> Bool {
  require 0 <= level < @levels.size

  back_at = @back_at[level] else return false
  start = max(from, back_at)
  @work_to_plan() <= @pessimistic_pace(level) * (@deadline - start - @levels[level].changeover)
}

// One level could work until another is due back, and that one could do the rest in time.
spec fn Controller.could_finish_relay_of_two(self, level: Int, relief: Int) -> Bool {
  require 0 <= level < @levels.size and 0 <= relief < @levels.size

  back_at = @back_at[level] else return false
  start = max(@now, back_at)
  handover = @back_at[relief] else return false
  first_ticks = handover - start - @exact_changeover_left(level)
  second_ticks = @deadline - handover - @levels[relief].changeover
  min(first_ticks, second_ticks) > 0
    and @work_to_plan() <= @pace(level) * first_ticks + @pace(relief) * second_ticks
}

// A level in service could work until a second is due back, that one until a third is, and the
// third could do the rest in time.
spec fn Controller.could_finish_relay_of_three(self, level: Int, relief: Int, last: Int) -> Bool {
  require 0 <= level < @levels.size and 0 <= relief < @levels.size and 0 <= last < @levels.size

  handover = @back_at[relief] else return false
  next_handover = @back_at[last] else return false
  first_ticks = handover - @now - @exact_changeover_left(level)
  second_ticks = next_handover - handover - @levels[relief].changeover
  third_ticks = @deadline - next_handover - @levels[last].changeover
  @is_back_by(level, @now)
    and min(first_ticks, min(second_ticks, third_ticks)) > 0
    and @work_to_plan()
      <= @pace(level) * first_ticks + @pace(relief) * second_ticks + @pace(last) * third_ticks
}

// The level that was in use when this tick began, unless it's out.
spec fn Controller.level_to_stay_at(self) -> Size? {
  running = try @running
  if @is_back_by(running.level, @now) { running.level } else { none }
}

// A level needs its whole changeover, unless it's the one to stay at.
spec fn Controller.exact_changeover_left(self, level: Int) -> Int {
  require 0 <= level < @levels.size

  match @running {
    some(running) if running.level == level and @is_back_by(level, @now) => running.changeover_left
    else => @levels[level].changeover
  }
}

spec fn Controller.has_service(self, level: Int, service: Service) -> Bool {
  require 0 <= level < @levels.size

  match service {
    :in_service => @is_back_by(level, @now)
    :due_in(ticks) => @back_at[level] is some(due) and due == @now + ticks
    :out_indefinitely => @back_at[level] is none
  }
}

spec fn Controller.work_to_plan(self) -> Int {
  if @done >= @total { 0 } else { work_to_plan(@total - @done, @grain()) }
}

spec fn Controller.pace(self, level: Int) -> Int {
  require 0 <= level < @levels.size

  if @back_at[level] is none { return 0 }
  @in_grains(@learner.estimates[level].expected().parts)
}

spec fn Controller.pessimistic_pace(self, level: Int) -> Int {
  require 0 <= level < @levels.size

  if @back_at[level] is none { return 0 }
  @in_grains(@learner.estimates[level].pessimistic(@margin_percent))
}

spec fn Controller.in_grains(self, parts: Int) -> Int { parts / @grain() }

spec fn Controller.grain(self) -> GrainSize {
  grain_size(max(@total - @done, 0), @learner.estimates, @back_at)
}

// The advice is the plan that plan_rules.stet asks for. Even in a tie that those rules leave open,
// it depends on nothing but the situation and the gap.
spec fn Controller.advises_best(self) -> Bool {
  if @advice == :finished { return @done >= @total }
  any job: Situation {
    @is_described_by(job)
      and planning.advice_for(job, @least_gap) returns _
      and planning.advice_for(job, @least_gap) == @advice
      and any fastest: Size? {
        strategy.is_fastest(job, fastest) and planning.is_right(@advice, job, fastest, @least_gap)
      }
  }
}

// This has to name every field of a Situation and a Speed, or the planner could be told anything.
spec fn Controller.is_described_by(self, job: Situation) -> Bool {
  job.work_to_plan == @work_to_plan()
    and job.now == @now
    and job.time_left == max(@deadline - @now, 0)
    and job.current == @level_to_stay_at()
    and job.speeds.size == @levels.size
    and every level, speed in job.speeds {
      speed.cost == @levels[level].cost
        and speed.changeover == @levels[level].changeover
        and @has_service(level, speed.service)
        and speed.changeover_left == @exact_changeover_left(level)
        and speed.listed_rate == parts_per_tick(@levels[level].rate)
        and speed.expected_rate == @learner.estimates[level].expected()
        and speed.pace == @pace(level)
        and speed.pessimistic_pace == @pessimistic_pace(level)
        and speed.next_estimate_in == @learner.estimates[level].revised_in()
    }
}
