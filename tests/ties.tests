// Examples of ties in a job that's at risk or missed.

import effort { Controller, Period, Plan, Wait }
import ./helpers { job_with, plan_of }

test "a job that's at risk isn't moved to its level's twin" {
  plan = plan_of(Controller(job_with([(10, 3, 0), (10, 3, 0)], total: 900, running: 1)))
  expect plan is Plan { level: 1, outlook: :at_risk, .. }
  expect plan.periods == [Period { level: 1, start: 0, changeover: 0, ticks: 90 }]
}

test "a job that's at risk counts on the equally fast level that allows the cheapest plan" {
  plan = plan_of(Controller(job_with([(10, 100, 0), (10, 1, 1)], total: 900)))
  expect plan is Plan { level: 1, outlook: :at_risk, cost: 91, .. }
  expect plan.periods == [Period { level: 1, start: 0, changeover: 1, ticks: 90 }]
}

test "if their plans tie, it counts on the one that comes closest at its pessimistic rate" {
  // Either of the last two costs 9,900, and the first would come closest of all.
  job = job_with([(10, 999, 0), (10, 99, 10), (10, 100, 9)], total: 900)
  expect plan_of(Controller(job)) is Plan { level: 2, cost: 9900, .. }
}

test "a late job stays at its level if another would finish as soon, for the same cost" {
  plan = plan_of(Controller(job_with([(12, 3, 20), (10, 3, 0)], total: 1200, running: 1)))
  expect plan is Plan { level: 1, outlook: :missed, finish_at: some(120), .. }
}

test "of levels that would be equally late, the one that's cheaper to finish is used" {
  var controller = Controller(job_with([(10, 2, 90), (10, 3, 0)], total: 200))
  controller.take_out([1], now: 0, done: 0, due: 90)
  expect controller.advice
    is :wait(Wait { check_at: some(90), outlook: :missed, finish_at: some(110), .. })

  controller.report(90, done: 0)
  while controller.advice is :run(plan) {
    expect plan.level == 1
    controller.report(plan.check_at, done: 10 * (plan.check_at - 90))
  }

  expect controller.now == 110 and controller.spent == 60
}

test "if nothing would ever finish, a job stays at its level unless another is listed as better" {
  (cost, level) = each((3, 1), (2, 0))
  var controller = Controller(job_with([(10, cost, 0), (10, 3, 0)], total: 2000))
  controller.take_out([1], now: 0, done: 0, due: 40)
  controller.report(40, done: 0)
  controller.report(80, done: 0)
  expect plan_of(controller).finish_at is none and plan_of(controller).level == level
}
