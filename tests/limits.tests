// The arithmetic has to hold for every number that the public types allow.

import effort { Controller, Job, Level, Rate, Ticks }
import random
import ./helpers { fast, plan_of, slow }
import ./random_inputs { any_size }

test "numbers of every size give plans that fit" {
  has_outages = each(false, true)
  has_gap = each(false, true)
  var accepted = 0
  for seed in 0..20_000 {
    var rng = random.new(seed)
    levels = List.filled_by(3, level => Level {
      name: "{level}",
      rate: Rate { work: any_size(edit rng, 15), ticks: any_size(edit rng, 13) },
      cost: any_size(edit rng, 12),
      changeover: any_size(edit rng, 13) - rng.below(2),
    })

    total = any_size(edit rng, 15)
    var job = Job {
      levels,
      total,
      deadline: any_size(edit rng, 13),
      window: any_size(edit rng, 13),
    }

    if has_gap { job.least_gap = any_size(edit rng, 13) }
    var controller = Controller(job) catch :window_too_short(_) { continue }
    accepted += 1
    for _ in 0..4 {
      now = max(controller.now, any_size(edit rng, 13))
      controller.report(now, max(controller.done, any_size(edit rng, 15)), any_size(edit rng, 15))
      if has_outages {
        due = Ticks.of(now + any_size(edit rng, 13))
        controller.take_out([rng.below(3)], now, controller.done, due)
      }

      if controller.advice is :run(plan) {
        expect now < plan.check_at <= (plan.finish_at else plan.check_at)
      }

      periods = match controller.advice {
        :run(plan) => plan.periods
        :wait(wait) => wait.periods
        :finished => continue
      }

      expect periods.sum(period => period.length()) <= max(job.deadline - now, 0)
      expect periods.all(period => period.start >= now and period.end() <= job.deadline)
    }
  }

  expect accepted > 5000
}

test "the largest job is planned to the tick" {
  (total, deadline, dearest) = (10.pow(15), 10.pow(13), 10.pow(12))
  levels = [
    Level { name: "slow", rate: Rate { work: 50 }, cost: 1 },
    Level { name: "fast", rate: Rate { work: 150 }, cost: dearest },
  ]

  // One more tick of the fast level does three of the slow, which leaves room for a rescue.
  plan = plan_of(Controller(Job { levels, total, deadline, window: 1 }))
  expect plan.periods.map(period => period.length()) == [deadline / 2 + 1, deadline / 2 - 3]
  expect plan.cost == i128(dearest) * (deadline / 2 + 1) + deadline / 2 - 3
}

test "a late job that would outlast the clock has a check that can't be reported" {
  levels = [Level { name: "only", rate: Rate { work: 1 }, cost: 1 }]
  job = Job { levels, total: 100, start: 10.pow(13) - 5, deadline: 10.pow(13), window: 10 }
  plan = plan_of(Controller(job))
  expect plan.outlook == :missed and Ticks.of(plan.check_at) is none
}

test "the longest gap stops at the finish, but with no finish it outlasts the clock" {
  levels = [Level { name: "only", rate: Rate { work: 1 }, cost: 1 }]
  job = Job { levels, total: 100, deadline: 200, window: 10, least_gap: 10.pow(13) }
  var controller = Controller(job)
  expect controller.advice is :run(first) and first.check_at == 100
  controller.report(100, done: 0)
  expect controller.advice is :run(plan) and plan.check_at == 100 + 10.pow(13)
}
