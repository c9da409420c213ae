// Examples of relays, in which each level works until the next is due back.

import effort { Controller, Job, Level, Period, Plan, Rate, Wait }
import ./helpers { fast, job_with, period, plan_of, slow, slow_and_fast, started_without }

test "if neither level would finish by itself, one works until the other is back" {
  plan = plan_of(started_without(fast, due: 50, slow_and_fast(520)))
  expect plan.periods == [period(slow, 0, 50, start: 0), period(fast, 5, 42, start: 50)]
  expect plan is Plan { level: 0, outlook: :at_risk, cost: 1460, check_at: 10, .. }
  expect plan.finish_at == 97

  late = plan_of(started_without(fast, due: 50, slow_and_fast(560)))
  expect late.periods == [period(slow, 0, 50, start: 0), period(fast, 5, 45, start: 50)]
  expect late is Plan { level: 0, outlook: :missed, cost: 1550, check_at: 10, .. }
  expect late.finish_at == 101
}

test "a relay has three levels only if the first is in service" {
  var job = slow_and_fast(590)
  job.levels.push(Level { name: "medium", rate: Rate { work: 5 }, cost: 10 })
  var controller = Controller(job)
  controller.take_out([fast], now: 0, done: 0, due: 50)
  controller.take_out([2], now: 0, done: 0, due: 35)
  expect plan_of(controller) is Plan { level: 0, outlook: :at_risk, finish_at: some(100), .. }

  controller.take_out([slow], now: 0, done: 0, due: 1)
  expect controller.advice is :wait(wait) and wait.outlook == :missed and wait.periods.size == 2
  controller.report(1, done: 0)
  expect plan_of(controller).outlook == :at_risk and plan_of(controller).periods.size == 3
  controller.report(35, done: 70)
  expect plan_of(controller) is Plan { level: 2, outlook: :at_risk, .. }
}

test "a late job works on until a faster level is back, and so is saved" {
  levels = [
    Level { name: "slow", rate: Rate { work: 4 }, cost: 2 },
    Level { name: "medium", rate: Rate { work: 6 }, cost: 2 },
    Level { name: "fast", rate: Rate { work: 8 }, cost: 3 },
  ]

  var controller = Controller(Job { levels, total: 1240, deadline: 191, window: 10 })
  controller.take_out([1], now: 0, done: 0, due: 32)
  controller.take_out([2], now: 0, done: 0, due: 90)
  rest: List<Period> = [period(1, 0, 58, start: 32), period(2, 0, 96, start: 90)]
  expect plan_of(controller).periods == [period(0, 0, 32, start: 0)] + rest
  expect plan_of(controller)
    is Plan { level: 0, outlook: :at_risk, cost: 468, finish_at: some(186), check_at: 10, .. }

  controller.report(10, done: 40)
  expect plan_of(controller).periods == [period(0, 0, 22, start: 10)] + rest
  expect plan_of(controller)
    is Plan { level: 0, outlook: :at_risk, cost: 448, finish_at: some(186), .. }

  while controller.advice is :run(plan) {
    work = levels[plan.level].rate.work * (plan.check_at - plan.working_from)
    controller.report(plan.check_at, controller.done + work)
  }

  expect controller.advice == :finished and controller.now <= 191
}

test "a relay of three is planned afresh at each level, and a gap doesn't put off a handover" {
  job = job_with([(4, 2, 3), (6, 2, 4), (8, 3, 5)], total: 1180, deadline: 191)
  var controller = started_without(1, due: 32, Job { ..job, least_gap: 50 })
  controller.take_out([2], now: 0, done: 0, due: 90)
  expect plan_of(controller).periods
    == [period(0, 3, 29, start: 0), period(1, 4, 54, start: 32), period(2, 5, 93, start: 90)]
  expect plan_of(controller)
    is Plan { level: 0, outlook: :at_risk, cost: 474, finish_at: some(188), check_at: 32, .. }

  controller.report(32, done: 116)
  expect plan_of(controller) is Plan { level: 1, working_from: 36, cost: 410, check_at: 82, .. }
  expect plan_of(controller).discarded == [0]

  controller.report(82, done: 392)
  expect plan_of(controller).check_at == 90
}

test "with three levels due back, a job may be told to wait where working on would have saved it" {
  job = job_with([(3, 11, 0), (13, 19, 0), (20, 1, 0), (28, 29, 0)], total: 2838, deadline: 186)
  var controller = Controller(job)
  for (level, due) in [(1, 46), (2, 118), (3, 135)] {
    controller.take_out([level], now: 0, done: 0, due)
  }

  expect plan_of(controller) is Plan { level: 0, outlook: :missed, finish_at: some(191), .. }
  expect plan_of(controller).periods
    == [period(0, 0, 46, start: 0), period(1, 0, 89, start: 46), period(3, 0, 51, start: 135)]

  controller.report(40, done: 120)
  expect controller.advice
    is :wait(Wait { check_at: some(46), outlook: :missed, finish_at: some(191), .. })

  var worked_on = copy controller
  controller.report(46, done: 120)
  expect plan_of(controller) is Plan { level: 1, outlook: :missed, finish_at: some(187), .. }
  expect plan_of(controller).periods
    == [period(1, 0, 72, start: 46), period(2, 0, 17, start: 118), period(3, 0, 51, start: 135)]

  worked_on.report(46, done: 138)
  expect plan_of(worked_on) is Plan { level: 1, outlook: :at_risk, finish_at: some(186), .. }
}
