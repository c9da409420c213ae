part of effort

// What the planner promises of a situation holds for the controller that it describes.
proof fn advice_carries_over(
  controller: Controller,
  job: Situation,
  advice: Advice,
  fastest: Size?,
) {
  require controller.is_described_by(job)
  require job.is_fastest_of_first(job.speeds.size, fastest)
  require planning.is_right(advice, job, fastest, controller.least_gap)

  claim controller.may_give(advice)

  prove every level in 0..job.speeds.size { agrees_on(controller, job, level) } by {
    level_carries_over(controller, job, level)
  }

  prove every level, a in job.speeds {
    every relief, b in job.speeds {
      controller.could_relay(level, relief) == sprint.should_relay(job, a, b)
    }
  } by {
    relay_carries_over(controller, job, level, relief)
  }

  prove every level, a in job.speeds {
    every relief, b in job.speeds {
      every last, c in job.speeds {
        controller.could_relay_twice(level, relief, last) == sprint.should_relay_twice(job, a, b, c)
      }
    }
  } by {
    relay_of_three_carries_over(controller, job, level, relief, last)
  }

  prove planning.forecast_of(advice) is some(forecast)
    and controller.avoids_stalled_levels(forecast)
  prove planning.forecast_of(advice) is some(forecast)
    and controller.reports_a_miss(forecast.outlook)

  if fastest is some(level) {
    prove controller.is_fastest(level)
    prove controller.keeps_within_reach(advice, level)
  }
}

spec fn agrees_on(controller: Controller, job: Situation, level: Int) -> Bool {
  require 0 <= level < min(job.speeds.size, controller.levels.size)

  speed = job.speeds[level]
  controller.could_finish(level) == job.should_finish(speed)
    and controller.could_safely_finish(level) == job.safely_finishes(speed)
    and (job.should_finish(speed) or not job.safely_finishes(speed))
}

proof fn level_carries_over(controller: Controller, job: Situation, level: Int) {
  require controller.is_described_by(job), 0 <= level < job.speeds.size
  claim agrees_on(controller, job, level)

  speed = job.speeds[level]
  if controller.back_at[level] is some(back_at) {
    prove max(controller.now, back_at) == job.now + speed.due_in()
  }
}

proof fn relay_carries_over(controller: Controller, job: Situation, level: Int, relief: Int) {
  require controller.is_described_by(job),
    0 <= level < job.speeds.size,
    0 <= relief < job.speeds.size
  claim controller.could_relay(level, relief)
    == sprint.should_relay(job, job.speeds[level], job.speeds[relief])

  a = job.speeds[level]
  b = job.speeds[relief]
  if controller.back_at[level] is some(back_at) and controller.back_at[relief] is some(handover) {
    first_ticks = handover - max(controller.now, back_at) - controller.delay(level)
    second_ticks = controller.deadline - handover - controller.levels[relief].changeover
    if min(first_ticks, second_ticks) > 0 {
      prove first_ticks == b.due_in() - a.ready_in()
      prove second_ticks == job.time_left - b.ready_in()
    }
  }
}

proof fn relay_of_three_carries_over(
  controller: Controller,
  job: Situation,
  level: Int,
  relief: Int,
  last: Int,
) {
  require controller.is_described_by(job),
    0 <= level < job.speeds.size,
    0 <= relief < job.speeds.size,
    0 <= last < job.speeds.size

  spec a = job.speeds[level]
  spec b = job.speeds[relief]
  spec c = job.speeds[last]
  claim controller.could_relay_twice(level, relief, last) == sprint.should_relay_twice(job, a, b, c)

  if controller.back_at[relief] is some(handover) and controller.back_at[last] is some(next) {
    first_ticks = handover - controller.now - controller.delay(level)
    second_ticks = next - handover - controller.levels[relief].changeover
    third_ticks = controller.deadline - next - controller.levels[last].changeover
    if not a.is_out() and min(first_ticks, min(second_ticks, third_ticks)) > 0 {
      prove first_ticks == b.due_in() - a.ready_in()
      prove second_ticks == c.due_in() - b.ready_in()
      prove third_ticks == job.time_left - c.ready_in()
    }
  }
}
