part of effort

// What the planner promises of a situation holds for the controller that it describes.
proof fn advice_carries_over(
  controller: Controller,
  job: Situation,
  advice: Advice,
  fastest: Size?,
) {
  require controller.is_described_by(job)
  require job.is_fastest_of_first(job.speeds.size, fastest)
  require planning.is_right(advice, job, fastest)

  claim controller.may_give(advice)

  prove every level in 0..job.speeds.size { agrees_on(controller, job, level) } by {
    level_carries_over(controller, job, level)
  }

  if fastest is some(level) {
    prove controller.is_fastest(level)
    prove controller.keeps_within_reach(advice, level)
  }
}

spec fn agrees_on(controller: Controller, job: Situation, level: Int) -> Bool {
  require 0 <= level < min(job.speeds.size, controller.levels.size)

  speed = job.speeds[level]
  controller.could_finish(level) == job.should_finish(speed)
    and controller.could_safely_finish(level) == job.safely_finishes(speed)
    and (job.should_finish(speed) or not job.safely_finishes(speed))
}

proof fn level_carries_over(controller: Controller, job: Situation, level: Int) {
  require controller.is_described_by(job), 0 <= level < job.speeds.size
  claim agrees_on(controller, job, level)
}
