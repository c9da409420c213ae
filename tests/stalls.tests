// Examples of levels that stall, and of resetting their rates.

import effort { Controller, Job, Plan, Wait }
import ./helpers { fast, job_with, period, plan_of, slow, slow_and_fast, started_without }

test "a stalled job escalates while the fastest level can still finish" {
  var controller = Controller(slow_and_fast(160))
  controller.report(75, done: 0)
  expect plan_of(controller).level == fast and plan_of(controller).outlook == :on_track
  expect controller.rates()[slow].expected == 0.0
}

test "a free level that has stalled is left at once" {
  var job = Job { ..slow_and_fast(400, least_gap: 100), deadline: 1000 }
  job.levels[slow].cost = 0
  var controller = Controller(job)
  expect plan_of(controller) is Plan { level: 0, check_at: 200, .. }

  controller.report(200, done: 0)
  expect plan_of(controller).periods == [period(fast, 5, 40, start: 200)]
  expect plan_of(controller) is Plan { level: 1, outlook: :on_track, cost: 1350, check_at: 245, .. }
}

test "when every level has stalled, the job stays at the one listed as fastest" {
  var controller = Controller(slow_and_fast(160, deadline: 300))
  controller.report(80, done: 0)
  controller.report(125, done: 0)
  expect controller.rates().all(rate => rate.expected == 0.0)
  expect plan_of(controller) is Plan { level: 1, outlook: :missed, finish_at: none, .. }
}

test "after an outage, resetting a level's rate brings it back into use" {
  var controller = Controller(slow_and_fast(160, deadline: 300))
  controller.report(80, done: 0)
  controller.report(95, done: 100)
  expect plan_of(controller).level == fast and plan_of(controller).discarded == [slow]

  controller.reset_rate(slow, now: 95, done: 100)
  expect plan_of(controller).level == slow and plan_of(controller).discarded.is_empty()
}

test "a reset leaves the other level's rate alone" {
  var controller = Controller(slow_and_fast(160, deadline: 300))
  controller.report(80, done: 0)
  controller.report(95, done: 60)
  expect controller.rates().map(rate => rate.expected) == [0.0, 8.0]

  (level, expected) = each((slow, [2.0, 8.0]), (fast, [0.0, 10.0]))
  controller.reset_rate(level, now: 95, done: 60)
  expect controller.rates().map(rate => rate.expected) == expected
}

test "a reset between reports leaves the work before it with the level that did it" {
  var controller = Controller(slow_and_fast(1000, deadline: 1000))
  controller.report(80, done: 0)
  controller.report(95, done: 100)
  controller.reset_rate(slow, now: 104, done: 190)
  controller.report(114, done: 210)
  expect controller.rates().map(rate => rate.expected) == [2.0, 10.0]
  expect controller.spent == 80 + 24 * 30 + 10
}

test "a level that's reset after stalling in use needs no second changeover" {
  var controller = Controller(slow_and_fast(400, running: fast))
  controller.reset_rate(fast, now: 60, done: 0)
  expect plan_of(controller) is Plan { level: 1, working_from: 60, outlook: :at_risk, .. }
}

test "a level that has stalled isn't tried again until it's reset, however long the wait" {
  job = job_with([(10, 1, 0), (10, 2, 0)], total: 1000, deadline: 200)
  var controller = started_without(1, due: 5000, job)
  controller.report(40, done: 0)
  expect controller.advice
    == :wait(Wait { check_at: 5000, outlook: :missed, periods: [], cost: 0, finish_at: 5100 })

  controller.reset_rate(0, now: 40, done: 0)
  expect plan_of(controller) is Plan { level: 0, outlook: :on_track, .. }
  expect plan_of(controller).periods == [period(0, 0, 100, start: 40)]
}
