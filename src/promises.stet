// What every piece of advice promises, in terms of the controller's own state and not the
// planner's.

part of effort

spec fn Controller.keeps_promises(self) -> Bool {
  :run(plan) = @advice else return @stops_when_done()
  @stops_when_done()
    and @is_running(plan)
    and @fits(plan)
    and @reports_a_miss(plan)
    and @escalates_in_time(plan)
}

spec fn Controller.is_running(self, plan: Plan) -> Bool {
  running = @running else return false
  running.level == plan.level and plan.working_from == @now + running.wait
}

spec fn Controller.stops_when_done(self) -> Bool {
  (@advice == :finished) == (@done >= @total) and (@running is none) == (@done >= @total)
}

spec fn Controller.fits(self, plan: Plan) -> Bool {
  plan.level < @levels.size and plan.check_at > @now and plan.length() <= max(@deadline - @now, 0)
}

spec fn Controller.reports_a_miss(self, plan: Plan) -> Bool {
  (plan.outlook == :missed) == every level in 0..@levels.size { not @could_finish(level) }
}

// Unless the fastest level is in use, it could take over at the check with no more work done, and
// still finish at its pessimistic rate.
spec fn Controller.escalates_in_time(self, plan: Plan) -> Bool {
  plan.outlook == :missed or any level in 0..@levels.size {
    @is_fastest(level) and (plan.level == level or @could_rescue(level, plan.check_at))
  }
}

spec fn Controller.is_fastest(self, level: Int) -> Bool {
  require 0 <= level < @levels.size

  @could_finish(level) and every other in 0..@levels.size {
    if @could_finish(other) { @estimates[other].expected() <= @estimates[level].expected() }
  }
}

spec fn Controller.could_finish(self, level: Int) -> Bool {
  require 0 <= level < @levels.size

  @grains_left() <= @estimates[level].expected() * (@deadline - @now - @delay(level))
}

spec fn Controller.could_rescue(self, level: Int, from: Int) -> Bool {
  require 0 <= level < @levels.size

  pace = @estimates[level].pessimistic(@margin_percent)
  @grains_left() <= pace * (@deadline - from - @levels[level].changeover)
}

spec fn Controller.delay(self, level: Int) -> Int {
  require 0 <= level < @levels.size

  match @running {
    some(running) if running.level == level => running.wait
    else => @levels[level].changeover
  }
}

spec fn Controller.grains_left(self) -> Int { (@total - @done) * grains_per_unit }
