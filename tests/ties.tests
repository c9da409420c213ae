// How ties are broken, between plans and between levels.

import effort { Controller, Job, Level, Period, Plan, Rate, Wait }
import random
import ./helpers { fast, job_with, period, plan_of, slow, slow_and_fast }
import ./random_inputs { safe_job, with_twin }

test "a plan that could leave its level at many ticks for the same cost leaves at the last" {
  levels = [
    Level { name: "slow", rate: Rate { work: 2 }, cost: 1 },
    Level { name: "fast", rate: Rate { work: 10 }, cost: 5 },
  ]

  job = Job { levels, total: 4000, deadline: 1000, window: 10, least_gap: 100, running: slow }
  var controller = Controller(job), checks = List<Int>()
  expect plan_of(controller) is Plan { level: 0, outlook: :on_track, cost: 2000, .. }
  expect plan_of(controller).periods
    == [period(slow, 0, 665, start: 0), period(fast, 0, 267, start: 665)]

  while controller.advice is :run(plan) {
    checks.push(plan.check_at)
    work = levels[plan.level].rate.work * (plan.check_at - plan.working_from)
    controller.report(plan.check_at, controller.done + work)
  }

  expect checks == [500, 625, 656, 664, 665, 765, 865, 932]
}

test "waiting for the level that was in use doesn't count as staying at it" {
  var job = slow_and_fast(30, running: slow)
  job.levels[fast] = Level { name: "fast", rate: Rate { work: 10 }, cost: 5 }
  var controller = Controller(job)
  expect plan_of(controller).periods == [period(slow, 0, 15, start: 0)]
  controller.take_out([slow, fast], now: 0, done: 0, due: 1)
  expect controller.advice is :wait(wait) and wait.periods == [period(fast, 0, 3, start: 1)]
}

test "of two equally fast levels that would safely finish, the cheaper is used" {
  levels = [
    Level { name: "dear", rate: Rate { work: 10 }, cost: 30, changeover: 20 },
    Level { name: "cheap", rate: Rate { work: 10 }, cost: 1, changeover: 21 },
  ]

  var job = Job { levels, total: 400, deadline: each(71, 80), window: 10 }
  expect plan_of(Controller(job)) is Plan { level: 1, cost: 61, outlook: :on_track, .. }

  // Now only the dear one would finish at its pessimistic rate.
  job.deadline = 70
  expect plan_of(Controller(job)) is Plan { level: 0, cost: 1800, outlook: :on_track, .. }
}

test "offering another equally fast level never makes a safe job dearer, or at risk" {
  for seed in 0..5000 {
    var rng = random.new(seed)
    job = safe_job(edit rng)
    plan = plan_of(Controller(with_twin(job, edit rng)))
    expect plan.outlook == :on_track and plan.cost <= plan_of(Controller(job)).cost
  }
}

test "a job that's at risk isn't moved to its level's twin" {
  plan = plan_of(Controller(job_with([(10, 3, 0), (10, 3, 0)], total: 900, running: 1)))
  expect plan is Plan { level: 1, outlook: :at_risk, .. }
  expect plan.periods == [Period { level: 1, start: 0, changeover: 0, ticks: 90 }]
}

test "a job that's at risk counts on the equally fast level that allows the cheapest plan" {
  plan = plan_of(Controller(job_with([(10, 100, 0), (10, 1, 1)], total: 900)))
  expect plan is Plan { level: 1, outlook: :at_risk, cost: 91, .. }
  expect plan.periods == [Period { level: 1, start: 0, changeover: 1, ticks: 90 }]
}

test "if their plans tie, it counts on the one that comes closest at its pessimistic rate" {
  // Either of the last two costs 9,900, and the first would come closest of all.
  job = job_with([(10, 999, 0), (10, 99, 10), (10, 100, 9)], total: 900)
  expect plan_of(Controller(job)) is Plan { level: 2, cost: 9900, .. }
}

test "a late job stays at its level if another would finish as soon, for the same cost" {
  plan = plan_of(Controller(job_with([(12, 3, 20), (10, 3, 0)], total: 1200, running: 1)))
  expect plan is Plan { level: 1, outlook: :missed, finish_at: some(120), .. }
}

test "of levels that would be equally late, the one that's cheaper to finish is used" {
  var controller = Controller(job_with([(10, 2, 90), (10, 3, 0)], total: 200))
  controller.take_out([1], now: 0, done: 0, due: 90)
  expect controller.advice
    is :wait(Wait { check_at: some(90), outlook: :missed, finish_at: some(110), .. })

  controller.report(90, done: 0)
  while controller.advice is :run(plan) {
    expect plan.level == 1
    controller.report(plan.check_at, done: 10 * (plan.check_at - 90))
  }

  expect controller.now == 110 and controller.spent == 60
}

test "if nothing would ever finish, a job stays at its level unless another is listed as better" {
  (cost, level) = each((3, 1), (2, 0))
  var controller = Controller(job_with([(10, cost, 0), (10, 3, 0)], total: 2000))
  controller.take_out([1], now: 0, done: 0, due: 40)
  controller.report(40, done: 0)
  controller.report(80, done: 0)
  expect plan_of(controller).finish_at is none and plan_of(controller).level == level
}

test "of twins that the plan doesn't use, the one in use is the fastest, or else the cheaper" {
  job = job_with([(2, 1, 0), (10, 31, 5), (10, 30, 5)], total: 160)
  plan = plan_of(Controller(job))
  expect plan is Plan { level: 0, outlook: :on_track, check_at: 75, .. }
  expect plan.periods == [period(0, 0, 80, start: 0)] and plan.discarded == [1]
  expect plan_of(Controller(Job { ..job, running: 1 })) == Plan { ..plan, discarded: [] }
}

test "if the level in use is slower to take over, the twin that's listed first is the fastest" {
  job = job_with([(2, 1, 0), (10, 31, 5), (10, 30, 5), (10, 32, 8)], total: 160)
  expect plan_of(Controller(job)).discarded == [1, 3]
  expect plan_of(Controller(Job { ..job, running: 3 })).discarded == [3]
}
