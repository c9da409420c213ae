// Examples of taking levels out of service, and of bringing them back.

import effort { Controller, LearnedRate, Level, Outage, OutageError, Period, Plan, Rate, Wait }
import ./helpers { fast, period, plan_of, slow, slow_and_fast, started_without }

test "the fastest level may be out, and is checked on when it's due back" {
  expect plan_of(started_without(fast, due: 40, slow_and_fast(400))) == Plan {
    level: slow,
    working_from: 0,
    check_at: 40,
    outlook: :on_track,
    periods: [period(slow, 0, 55, start: 0), period(fast, 5, 29, start: 55)],
    cost: 1075,
    finish_at: 89,
    discarded: [],
  }
}

test "a cheap level is waited for, at no cost, until the next report" {
  var controller = started_without(slow, due: 30, slow_and_fast(100))
  periods: List<Period> = [period(slow, 0, 50, start: 30)]
  expect controller.advice
    == :wait(Wait { check_at: 30, outlook: :on_track, periods, cost: 50, finish_at: 80 })

  controller.report(34, done: 0)
  expect plan_of(controller) is Plan { level: 0, finish_at: some(84), check_at: 82, .. }
  expect controller.spent == 0 and controller.outages().is_empty()
  expect controller.rates()[slow].expected == 2.0
}

test "a plan may wait between its periods" {
  plan = plan_of(started_without(slow, due: 60, slow_and_fast(300)))
  expect plan.periods == [period(fast, 5, 24, start: 0), period(slow, 0, 30, start: 60)]
  expect plan is Plan { level: 1, outlook: :on_track, cost: 900, check_at: 15, .. }
  expect plan.finish_at == 90
}

test "a slower level is waited for only if the fastest could still take over from it" {
  periods: List<Period> = [period(slow, 0, 2, start: 92)]
  expect started_without(slow, due: 92, slow_and_fast(4)).advice
    == :wait(Wait { check_at: 92, outlook: :on_track, periods, cost: 2, finish_at: 94 })

  plan = plan_of(started_without(slow, due: 93, slow_and_fast(4)))
  expect plan.level == fast and plan.periods == [period(fast, 5, 1, start: 0)] and plan.cost == 180
}

test "the ticks since an outage began are neither charged nor measured, and its end can change" {
  var controller = Controller(slow_and_fast(500, running: fast))
  controller.take_out([slow, fast], now: 20, done: 90, due: 30, since: 10)
  expect controller.advice == :wait(Wait {
    check_at: 30,
    outlook: :on_track,
    periods: [period(fast, 5, 39, start: 30), period(slow, 0, 20, start: 74)],
    cost: 1340,
    finish_at: 94,
  })

  expect controller.spent == 300
  expect controller.rates()[fast] == LearnedRate { expected: 9.5, pessimistic: 7.2 }

  controller.take_out([slow, fast], now: 25, done: 90, due: 60)
  periods: List<Period> = [period(fast, 5, 35, start: 60)]
  expect controller.advice
    == :wait(Wait { check_at: 60, outlook: :missed, periods, cost: 1200, finish_at: 109 })

  controller.take_out([slow, fast], now: 25, done: 90)
  expect controller.advice
    == :wait(Wait { check_at: none, outlook: :missed, periods: [], cost: 0, finish_at: none })
  expect controller.spent == 300
}

test "when an outage began makes no difference if the advised level kept working" {
  var controller = Controller(slow_and_fast(500, running: fast))
  controller.take_out([slow], now: 20, done: 200, since: 10)
  expect controller.spent == 600 and controller.rates()[fast].expected == 10.0
  expect plan_of(controller) is Plan { level: 1, working_from: 20, .. }
}

test "an outage that's over when it's reported costs a changeover if it lasted a tick" {
  (since, working_from) = each((10, 10), (9, 15), (0, 15))
  var controller = Controller(slow_and_fast(900, running: fast))
  controller.take_out([fast], now: 10, done: 10 * since, since: since)
  controller.bring_back([fast], now: 10, done: 10 * since)
  expect plan_of(controller).level == fast and plan_of(controller).working_from == working_from
  expect controller.spent == 30 * since
}

test "the last report is the tick of the call, and not the beginning that it gave" {
  var controller = Controller(slow_and_fast(500, running: fast))
  controller.take_out([fast], now: 20, done: 90, since: 10)
  expect controller.take_out([slow], now: 20, done: 90, since: 10) fails :since_out_of_range
}

test "levels that broke together are taken out in one call, and then given their own due ticks" {
  var controller = Controller(slow_and_fast(500, running: fast))
  controller.take_out([slow, fast], now: 20, done: 90, since: 10)
  controller.take_out([slow], now: 20, done: 90, due: 25)
  controller.take_out([fast], now: 20, done: 90, due: 30)
  expect controller.outages() == [Outage { level: slow, due: 25 }, Outage { level: fast, due: 30 }]
  expect controller.spent == 300 and controller.rates()[fast].expected == 9.5
}

fn without_fast_from_tick_10() -> Controller {
  var controller = Controller(slow_and_fast(500, running: fast))
  controller.take_out([fast], now: 10, done: 100)
  controller
}

test "a level with no due tick isn't counted on" {
  controller = without_fast_from_tick_10()
  expect plan_of(controller) is Plan { level: 0, outlook: :missed, check_at: 20, .. }
  expect plan_of(controller).finish_at == 210
  expect controller.outages() == [Outage { level: fast, due: none }]
}

test "a level that's brought back in the same tick needs no changeover" {
  var controller = without_fast_from_tick_10()
  controller.bring_back([fast], now: 10, done: 100)
  plan = plan_of(controller)
  expect plan.periods == [period(fast, 0, 29, start: 10), period(slow, 0, 55, start: 39)]
  expect plan is Plan { level: 1, outlook: :on_track, cost: 925, .. }
}

test "a level that's out for one tick needs a whole changeover" {
  var controller = without_fast_from_tick_10()
  controller.bring_back([fast], now: 11, done: 102)
  plan = plan_of(controller)
  expect plan.periods == [period(slow, 0, 44, start: 11), period(fast, 5, 31, start: 55)]
  expect plan is Plan { level: 0, outlook: :on_track, cost: 1124, check_at: 45, .. }
}

test "the level in use is planned with a whole changeover as soon as it's taken out" {
  var controller = Controller(slow_and_fast(940, running: fast))
  controller.take_out([slow, fast], now: 0, done: 0, due: 1)
  expect controller.advice is :wait(wait) and wait.periods == [period(fast, 5, 94, start: 1)]
}

test "a level that's out doesn't beat another" {
  (cheap, spare) = (0, 1)
  var job = slow_and_fast(240)
  job.levels[cheap] = Level { name: "cheap", rate: Rate { work: 4 }, cost: 1 }
  job.levels.insert(spare, Level { name: "spare", rate: Rate { work: 3 }, cost: 2 })
  var controller = Controller(job)
  expect plan_of(controller).periods == [period(cheap, 0, 60, start: 0)]
  expect plan_of(controller).discarded == [spare]

  controller.take_out([cheap], now: 0, done: 0, due: 40)
  expect plan_of(controller) == Plan {
    level: spare,
    working_from: 0,
    check_at: 8,
    outlook: :on_track,
    periods: [period(spare, 0, 8, start: 0), period(cheap, 0, 54, start: 40)],
    cost: 70,
    finish_at: 94,
    discarded: [],
  }
}

test "a level is out until its due tick, even if the job is finished, reopened or reset" {
  var controller = started_without(fast, due: 40, slow_and_fast(20))
  for (now, total) in [(10, 20), (20, 500), (30, 0)] {
    controller.report(now, done: 20, total)
    expect controller.outages() == [Outage { level: fast, due: 40 }]
  }

  controller.take_out([slow, slow], now: 35, done: 20)
  controller.reset_rate(slow, now: 39, done: 20)
  expect controller.outages()
    == [Outage { level: slow, due: none }, Outage { level: fast, due: 40 }]
  controller.report(40, done: 20)
  expect controller.outages() == [Outage { level: slow, due: none }]
  expect controller.advice == :finished
}

test "naming no levels, or bringing back one that's in service, is just a report" {
  var plain = Controller(slow_and_fast(900))
  var controller = copy plain
  plain.report(3, done: 0)
  if each(false, true) {
    controller.bring_back([slow, fast], now: 3, done: 0)
  } else {
    controller.take_out([], now: 3, done: 0)
  }

  expect controller.advice == plain.advice and controller.spent == plain.spent
}

test "a call that makes no sense is refused, and changes nothing" {
  var controller = Controller(slow_and_fast(100))
  controller.report(10, done: 20)
  before = controller
  expect controller.take_out([slow, 2], now: 20, done: 40) fails :unknown_level(2)
  expect controller.bring_back([2], now: 20, done: 40) fails :unknown_level(2)
  expect controller.take_out([slow], now: 20, done: 40, due: 20) fails :due_not_in_future
  expect controller.take_out([slow], now: 20, done: 40, since: 9) fails :since_out_of_range
  expect controller.take_out([slow], now: 20, done: 40, since: 21) fails :since_out_of_range
  expect controller.take_out([slow], now: 20, done: 19) fails :progress_went_back
  expect controller.take_out([slow], now: 9, done: 40) fails :time_went_back
  expect controller.bring_back([slow], now: 20, done: 19) fails :progress_went_back
  expect controller.bring_back([slow], now: 9, done: 40) fails :time_went_back
  expect controller == before
}

test "each refusal says what was wrong" {
  expect "{OutageError.unknown_level(2)}" == "the job has no level 2"
  expect "{OutageError.due_not_in_future}" == "the due tick isn't in the future"
  expect "{OutageError.since_out_of_range}"
    == "the outage's beginning is before the last report or after now"
}

test "a breakdown can be backdated only by its tick's first call" {
  var first = Controller(slow_and_fast(100, deadline: 200))
  var second = copy first
  first.take_out([slow], now: 50, done: 20, due: 60, since: 10)
  expect first.advice is :wait(wait)
    and wait is Wait { check_at: some(60), outlook: :on_track, .. }
    and wait.periods == [period(slow, 0, 40, start: 60)]
  expect first.spent == 10

  second.report(50, done: 20)
  expect second.take_out([slow], now: 50, done: 20, due: 60, since: 10) fails :since_out_of_range
  expect second.spent == 50 and second.rates()[slow].expected == 0.4
}
