// Draws the numbers, jobs and calls for the tests that try many of them.

import effort { Controller, Job, Level, Plan, Rate, Ticks, Work }
import random

// A number from 1 to 10^digits. Every magnitude is likely, and so is the limit itself.
pub fn any_size(edit rng: random.Rng, digits: Int) -> Int {
  if rng.chance(0.2) {
    max(10.pow(digits) - rng.below(3), 1)
  } else {
    1 + rng.below(10.pow(rng.below(digits + 1)))
  }
}

// Rates rise along the list, so the last level is the fastest.
pub fn random_job(edit rng: random.Rng) -> Job {
  var levels = List<Level>(), work = 0
  for level in 0..=rng.below(4) {
    work += 5 + 5 * rng.below(4)
    changeover = if rng.chance(0.4) { 0 } else { rng.below(15) }
    cost = work * work / 20 + rng.below(20)
    levels.push(Level { name: "{level}", rate: Rate { work }, cost, changeover })
  }

  deadline = 20 + rng.below(400)
  Job { levels, total: 1 + rng.below(work * deadline), deadline, window: 1 + rng.below(30) }
}

// A job that the fastest level would finish at its pessimistic rate.
pub fn safe_job(edit rng: random.Rng) -> Job {
  job = random_job(edit rng)
  fastest = job.levels[job.levels.size - 1]
  most = pessimistic_rate(fastest) * (job.deadline - fastest.changeover)
  Job { ..job, total: 1 + rng.below(most) }
}

pub fn pessimistic_rate(level: Level) -> Int { level.rate.work * 4 / 5 }

// Adds a level that's as fast as the fastest, with its own cost and changeover.
pub fn with_twin(job: Job, edit rng: random.Rng) -> Job {
  fastest = job.levels[job.levels.size - 1]
  twin = Level { ..fastest, cost: 1 + rng.below(2 * fastest.cost), changeover: 1 + rng.below(40) }
  Job { ..job, levels: job.levels + [twin] }
}

// These often leave a faster level unable to finish safely, when a slower one can.
pub fn with_long_changeovers(take job: Job, edit rng: random.Rng) -> Job {
  for edit level in job.levels {
    if rng.chance(0.5) { level.changeover = rng.below(job.deadline) }
  }

  job
}

// Half of these gaps are about as long as a window, and the others may outlast the job.
pub fn with_gap(job: Job, edit rng: random.Rng) -> Job {
  Job { ..job, least_gap: 1 + rng.below(if rng.chance(0.5) { 40 } else { 2 * job.deadline }) }
}

// Works at `rate` until the check, or sometimes for less, and then reports.
pub fn follow(edit controller: Controller, plan: Plan, rate: Int, edit rng: random.Rng) {
  longest = plan.check_at - controller.now
  now = controller.now + if rng.chance(0.5) { longest } else { 1 + rng.below(longest) }
  controller.report(now, controller.done + rate * max(now - plan.working_from, 0))
}

// Makes any kind of call, whatever the advice was. The seed decides which, so that two controllers
// can be given the same one. A new total is never lower, unless `may_lower_total` is set.
pub fn make_call(
  edit controller: Controller,
  now: Ticks,
  done: Work,
  seed: Int,
  may_lower_total: Bool = false,
) {
  var rng = random.new(seed)
  level = rng.below(controller.levels.size)
  due = now + 1 + rng.below(if rng.chance(0.5) { 20 } else { 200 })
  since = if rng.chance(0.3) { controller.now } else { now - rng.below(now - controller.now + 1) }
  total = if may_lower_total {
    rng.below(2 * controller.total + 1)
  } else {
    controller.total + rng.below(100)
  }

  match rng.below(8) {
    0 => controller.take_out([level], now, done)
    1 | 2 => controller.take_out([level], now, done, due, since)
    3 => controller.bring_back([level], now, done)
    4 => controller.reset_rate(level, now, done)
    5 => controller.report(now, done, total)
    else => controller.report(now, done)
  }
}
