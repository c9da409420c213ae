part of effort

// What the planner promises of a situation holds for the controller that it describes.
proof fn plan_carries_over(controller: Controller, job: Situation, plan: Plan, fastest: Size?) {
  require controller.is_described_by(job)
  require job.is_fastest_of_first(job.speeds.size, fastest)
  require planning.is_right(plan, job, fastest)

  claim controller.reports_a_miss(plan)
  claim controller.escalates_in_time(plan)
  claim controller.keeps_a_safe_finish(plan)

  prove every level in 0..job.speeds.size { agrees_on(controller, job, level, plan.check_at) } by {
    level_carries_over(controller, job, level, plan.check_at)
  }

  if fastest is some(level) { prove controller.is_fastest(level) }
}

spec fn agrees_on(controller: Controller, job: Situation, level: Int, check_at: Int) -> Bool {
  require 0 <= level < min(job.speeds.size, controller.levels.size)

  speed = job.speeds[level]
  rescue_time = job.time_left - (check_at - controller.now) - speed.changeover
  controller.could_finish(level) == job.should_finish(speed)
    and controller.could_safely_finish(level) == job.safely_finishes(speed)
    and (job.should_finish(speed) or not job.safely_finishes(speed))
    and if job.remaining <= speed.pessimistic_pace * rescue_time {
      controller.could_rescue(level, check_at)
    }
}

proof fn level_carries_over(controller: Controller, job: Situation, level: Int, check_at: Int) {
  require controller.is_described_by(job), 0 <= level < job.speeds.size, check_at > controller.now
  claim agrees_on(controller, job, level, check_at)
}
