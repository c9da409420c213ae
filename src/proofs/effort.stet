part of effort

proof fn more_is_enough(work: Int, pace: Int, time: Int, faster: Int, longer: Int) {
  claim if 0 < work <= pace * time and 0 <= pace <= faster and time <= longer {
    time > 0 and work <= faster * longer
  }
}

// Leaving a level only makes it harder to reach, so the plan's promises still hold after the
// change.
proof fn plan_carries_over(
  before: Controller,
  after: Controller,
  job: Situation,
  plan: Plan,
  fastest: Size?,
) {
  require before.is_described_by(job, before.running), plan.level < job.speeds.size
  require identical(after, Controller { ..before, running: after.running, advice: after.advice })
  require after.running is some(running)
    and running.level == plan.level
    and running.wait == before.delay(plan.level)
  require job.is_fastest_of_first(job.speeds.size, fastest)
  require planning.is_right(plan, job, before.now, fastest)

  claim after.reports_a_miss(plan) and after.escalates_in_time(plan)

  prove after.grains_left() == job.remaining and every level, speed in job.speeds {
    after.pace(level) == speed.pace and after.pessimistic_pace(level) == speed.pessimistic_pace
  }

  prove every level in 0..job.speeds.size {
    if after.could_finish(level) { job.should_finish(job.speeds[level]) }
  } by {
    speed = job.speeds[level]
    time = after.deadline - after.now - after.delay(level)
    more_is_enough(job.remaining, speed.pace, time, speed.pace, job.time_left - speed.wait)
  }

  if fastest is some(level) {
    speed = job.speeds[level]
    rescue_time = before.now + job.time_left - plan.check_at - speed.changeover
    prove job.time_left > 0
    prove plan.level == level or job.remaining <= speed.pessimistic_pace * rescue_time
    more_is_enough(
      job.remaining,
      speed.pessimistic_pace,
      rescue_time,
      speed.pace,
      job.time_left - after.delay(level),
    )
    prove after.could_finish(level)
    prove plan.level == level or after.could_rescue(level, plan.check_at)
  }
}
