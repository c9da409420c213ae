part of effort

// What the planner promises of a situation holds for the controller that it describes.
proof fn advice_carries_over(
  controller: Controller,
  job: Situation,
  advice: Advice,
  fastest: Size?,
) {
  require controller.is_described_by(job)
  require strategy.is_fastest(job, fastest)
  require planning.is_right(advice, job, fastest, controller.least_gap)

  claim controller.may_give(advice)

  prove every level in 0..job.speeds.size { agrees_on(controller, job, level) } by {
    level_carries_over(controller, job, level)
  }

  prove every level, a in job.speeds {
    every relief, b in job.speeds {
      controller.could_finish_relay_of_two(level, relief)
        == sprint.should_finish_relay_of_two(job, a, b)
    }
  } by {
    relay_of_two_carries_over(controller, job, level, relief)
  }

  prove every level, a in job.speeds {
    every relief, b in job.speeds {
      every last, c in job.speeds {
        controller.could_finish_relay_of_three(level, relief, last)
          == sprint.should_finish_relay_of_three(job, a, b, c)
      }
    }
  } by {
    relay_of_three_carries_over(controller, job, level, relief, last)
  }

  prove planning.forecast_of(advice) is some(forecast)
    and controller.avoids_stalled_levels(forecast)
  prove planning.forecast_of(advice) is some(forecast)
    and controller.reports_a_miss(forecast.outlook)

  checks_in_time(job, advice, fastest, controller.least_gap)
  if planning.forecast_of(advice) is some(planned) { work_carries_over(controller, job, planned) }
  if fastest is some(level) {
    prove controller.is_fastest(level)
    reach_carries_over(controller, job, advice, level)
  }
}

proof fn reach_carries_over(controller: Controller, job: Situation, advice: Advice, level: Size) {
  require controller.is_described_by(job), level < job.speeds.size
  require job.may_be_fastest(job.speeds[level])
  require planning.is_right(advice, job, level, controller.least_gap)
  claim controller.keeps_within_reach(advice, level)

  match advice {
    :run(plan) => rescue_carries_over(controller, job, level, plan.check_at)
    :wait(wait) => if wait.check_at is some(tick) {
      rescue_carries_over(controller, job, level, tick)
    }
    :finished => {}
  }
}

proof fn rescue_carries_over(controller: Controller, job: Situation, level: Size, from: Int) {
  require controller.is_described_by(job), level < job.speeds.size

  spec rescue = job.speeds[level]
  spec time = job.deadline() - max(from, job.now + rescue.due_in()) - rescue.changeover
  claim if from >= job.now and job.work_to_plan <= rescue.pessimistic_pace * time {
    controller.could_rescue(level, from)
  }
}

proof fn checks_in_time(job: Situation, advice: Advice, fastest: Size?, gap: Int) {
  require planning.is_right(advice, job, fastest, gap)
  claim checks_before_any_change(advice)
}

proof fn work_carries_over(controller: Controller, job: Situation, forecast: planning.Forecast) {
  require controller.is_described_by(job)
  require forecast.outlook == :missed
    or job.work_to_plan <= mix.work_of(forecast.periods, job.speeds)
  claim controller.hides_no_miss(forecast)

  paces_are_rounded_down(controller, job, forecast.periods)
}

proof fn paces_are_rounded_down(controller: Controller, job: Situation, periods: [Period]) {
  require controller.is_described_by(job)
  claim mix.work_of(periods, job.speeds) * controller.grain()
    <= periods.sum(period => controller.parts_done_in(period))

  if periods.last() is some(period) {
    paces_are_rounded_down(controller, job, periods[..periods.size - 1])
    if period.level < job.speeds.size {
      pace = job.speeds[period.level].pace
      prove pace * controller.grain() <= controller.learner.estimates[period.level].expected().parts
      prove pace * period.ticks * controller.grain() <= controller.parts_done_in(period)
    }
  }
}

spec fn agrees_on(controller: Controller, job: Situation, level: Int) -> Bool {
  require 0 <= level < min(job.speeds.size, controller.levels.size)

  speed = job.speeds[level]
  controller.could_finish(level) == job.should_finish(speed)
    and controller.could_safely_finish(level) == job.safely_finishes(speed)
    and (job.should_finish(speed) or not job.safely_finishes(speed))
}

proof fn level_carries_over(controller: Controller, job: Situation, level: Int) {
  require controller.is_described_by(job), 0 <= level < job.speeds.size
  claim agrees_on(controller, job, level)

  speed = job.speeds[level]
  if controller.back_at[level] is some(back_at) {
    prove max(controller.now, back_at) == job.now + speed.due_in()
  }
}

proof fn relay_of_two_carries_over(
  controller: Controller,
  job: Situation,
  level: Int,
  relief: Int,
) {
  require controller.is_described_by(job),
    0 <= level < job.speeds.size,
    0 <= relief < job.speeds.size
  claim controller.could_finish_relay_of_two(level, relief)
    == sprint.should_finish_relay_of_two(job, job.speeds[level], job.speeds[relief])

  a = job.speeds[level]
  b = job.speeds[relief]
  if controller.back_at[level] is some(back_at) and controller.back_at[relief] is some(handover) {
    first_ticks = handover - max(controller.now, back_at) - controller.exact_changeover_left(level)
    second_ticks = controller.deadline - handover - controller.levels[relief].changeover
    if min(first_ticks, second_ticks) > 0 {
      prove first_ticks == b.due_in() - a.ready_in()
      prove second_ticks == job.time_left - b.ready_in()
    }
  }
}

proof fn relay_of_three_carries_over(
  controller: Controller,
  job: Situation,
  level: Int,
  relief: Int,
  last: Int,
) {
  require controller.is_described_by(job),
    0 <= level < job.speeds.size,
    0 <= relief < job.speeds.size,
    0 <= last < job.speeds.size

  spec a = job.speeds[level]
  spec b = job.speeds[relief]
  spec c = job.speeds[last]
  claim controller.could_finish_relay_of_three(level, relief, last)
    == sprint.should_finish_relay_of_three(job, a, b, c)

  if controller.back_at[relief] is some(handover) and controller.back_at[last] is some(next) {
    first_ticks = handover - controller.now - controller.exact_changeover_left(level)
    second_ticks = next - handover - controller.levels[relief].changeover
    third_ticks = controller.deadline - next - controller.levels[last].changeover
    if not a.is_out() and min(first_ticks, min(second_ticks, third_ticks)) > 0 {
      prove first_ticks == b.due_in() - a.ready_in()
      prove second_ticks == c.due_in() - b.ready_in()
      prove third_ticks == job.time_left - c.ready_in()
    }
  }
}
