// Several calls in one tick. Any of them may report its work, and only its last advice is followed.

import effort { Controller, Job, LearnedRate, Level, Period, Plan, Rate, Work }
import random
import ./helpers { fast, job_with, plan_of, slow, slow_and_fast }
import ./random_inputs { follow, make_call, random_job, with_twin }

fn job_running_fast(total: Work) -> Job {
  job_with([(2, 1, 0), (10, 30, 20)], total, window: 5, running: fast)
}

test "several reports in one tick all count toward the rate" {
  var controller = Controller(slow_and_fast(160, running: slow))
  for done in 1..=80 { controller.report((done + 1) / 2, done) }
  expect controller.rates()[slow].expected == 2.0
}

test "work that's added in a job's first tick counts toward no rate" {
  var job = slow_and_fast(1000, deadline: 1000)
  if each(true, false) { job.running = slow }
  var controller = Controller(job)
  controller.report(0, done: 500)
  controller.report(10, done: 520)
  expect controller.rates()[slow].expected == 2.0
}

test "work that a second call in a tick adds isn't credited to the level that was just advised" {
  var controller = Controller(job_running_fast(540))
  for (now, done) in [(50, 500), (50, 510), (55, 520)] {
    controller.report(now, done)
    expect plan_of(controller).level == slow
  }

  expect controller.rates()[slow].expected == 2.0
  expect plan_of(controller).periods
    == [Period { level: slow, start: 55, changeover: 0, ticks: 10 }]
  expect plan_of(controller).finish_at == 65 and controller.spent == 1505
}

test "nothing is learned from a last report, even if the job is reopened in the same tick" {
  var controller = Controller(slow_and_fast(20, deadline: 1000))
  controller.report(90, done: 20)
  controller.report(90, done: 20, total: 40)
  expect controller.rates()[slow].expected == 2.0
}

test "work that a second call adds counts in the windows that the first closed, so a miss shows" {
  levels = [Level { name: "steady", rate: Rate { work: 10 }, cost: 1 }]
  var controller = Controller(Job { levels, total: 1050, deadline: 100, window: 10 })
  controller.report(40, done: 200)
  for now in [40, 50] {
    controller.report(now, done: 10 * now)
    expect controller.rates() == [LearnedRate { expected: 10.0, pessimistic: 8.0 }]
    expect plan_of(controller) is Plan { outlook: :missed, finish_at: some(105), .. }
  }
}

test "raising the total before reporting the tick's work doesn't make a level look stalled" {
  var controller = Controller(slow_and_fast(150))
  controller.report(40, done: 0, total: 160)
  controller.report(40, done: 80)
  plan = plan_of(controller)
  expect plan.periods == [Period { level: slow, start: 40, changeover: 0, ticks: 40 }]
  expect plan is Plan { level: 0, outlook: :on_track, .. } and plan.discarded.is_empty()

  while controller.advice is :run(next) {
    controller.report(next.check_at, done: 2 * next.check_at)
  }

  expect controller.now == 80 and controller.spent == 80
}

test "work that's added after its level's rate was reset counts toward no rate" {
  var controller = Controller(slow_and_fast(150))
  controller.report(40, done: 0, total: 160)
  controller.reset_rate(slow, now: 40, done: 0)
  controller.report(40, done: 80)
  controller.report(50, done: 100)
  expect controller.rates()[slow].expected == 2.0
}

test "work counts toward no rate if its tick's first call measured no ticks of work" {
  var controller = Controller(slow_and_fast(900))
  controller.report(5, done: 0)
  controller.report(5, done: 50)  // The changeover has only just ended.
  controller.report(15, done: 150)
  controller.take_out([fast], now: 20, done: each(150, 170), since: 15)
  controller.report(20, done: 170)
  expect controller.rates().map(rate => rate.expected) == [2.0, 10.0]
}

test "work that's added after an outage is reported belongs to the ticks before it began" {
  var controller = Controller(slow_and_fast(900, running: fast))
  controller.take_out([fast], now: 60, done: 100, since: 40)
  controller.report(60, done: 360)
  expect controller.rates().map(rate => rate.expected) == [2.0, 9.0]
}

test "the work in a call that finishes the job isn't measured, though the tick's other work is" {
  var controller = Controller(slow_and_fast(150))
  controller.report(40, done: 40)
  controller.report(40, done: 150)
  controller.report(40, done: 190, total: 200)
  expect controller.rates()[slow].expected == 2.0
}

// Both callers make the same calls, none of which finishes the job. One reports all of a tick's
// work in the first of them.
test "it makes no difference which of a tick's calls reports its work" {
  for seed in 0..2000 {
    var rng = random.new(seed)
    levels = List.filled_by(1 + rng.below(3), level => Level {
      name: "{level}",
      rate: Rate { work: 1 + rng.below(12) },
      cost: rng.below(30),
      changeover: rng.below(2) * rng.below(8),
    })

    running: Size? = if rng.chance(0.5) { rng.below(levels.size) } else { none }
    job = Job { levels, total: 1500, deadline: rng.below(600), window: 1 + rng.below(12), running }
    var prompt = Controller(job), piecemeal = Controller(job), now = 0
    for _ in 0..12 {
      done = prompt.done + rng.below(120)
      for calls_left in reverse 0..1 + rng.below(4) {
        call = rng.below(1_000_000)
        held_back = if calls_left == 0 { 0 } else { rng.below(done - piecemeal.done + 1) }
        make_call(edit prompt, now, done, call)
        make_call(edit piecemeal, now, done - held_back, call)
      }

      expect piecemeal.rates() == prompt.rates() and piecemeal.spent == prompt.spent
      expect piecemeal.advice == prompt.advice
      now += 1 + rng.below(20)
    }
  }
}

test "a reset in the same tick as a report needs no second changeover either" {
  var controller = Controller(job_running_fast(700))
  controller.report(20, done: 0)
  expect plan_of(controller) is Plan { level: 0, outlook: :missed, .. }

  controller.reset_rate(fast, now: 20, done: 0)
  expect plan_of(controller) is Plan { level: 1, working_from: 20, outlook: :at_risk, .. }
  expect plan_of(controller) is Plan { cost: 2100, finish_at: some(90), check_at: 25, .. }
  expect controller.spent == 600
}

test "advice to slow down or to stop costs no changeover if it's replaced within its tick" {
  total = each(540, 500)
  var controller = Controller(job_running_fast(total))
  controller.report(50, done: 500)
  if total == 500 {
    expect controller.advice == :finished
  } else {
    expect plan_of(controller).periods
      == [Period { level: slow, start: 50, changeover: 0, ticks: 20 }]
  }

  controller.report(50, done: 500, total: 900)
  expect plan_of(controller) is Plan { level: 1, working_from: 50, outlook: :on_track, .. }
  expect plan_of(controller) is Plan { cost: 1200, finish_at: some(90), check_at: 55, .. }
}

test "a level that's left for one tick needs a whole new changeover" {
  var controller = Controller(job_running_fast(each(540, 500)))
  controller.report(50, done: 500)
  controller.report(51, done: 502, total: 900)
  expect plan_of(controller) is Plan { level: 1, working_from: 71, outlook: :missed, .. }
  expect plan_of(controller).finish_at == 111
}

test "a changeover carries on if the advice to abandon it is replaced within its tick" {
  var controller = Controller(Job { ..job_running_fast(700), running: none })
  expect plan_of(controller) is Plan { level: 1, working_from: 20, .. }
  controller.report(12, done: 0, total: 10)
  expect plan_of(controller).periods == [Period { level: slow, start: 12, changeover: 0, ticks: 5 }]

  controller.report(12, done: 0, total: 700)
  expect plan_of(controller).periods
    == [Period { level: fast, start: 12, changeover: 8, ticks: 70 }]
  expect plan_of(controller) is Plan { working_from: 20, outlook: :at_risk, cost: 2340, .. }
  expect plan_of(controller).finish_at == 90 and controller.spent == 360
}

test "the level that was in use when the tick began is the one that wins a tie" {
  var controller =
    Controller(job_with([(1, 1, 0), (10, 10, 0)], total: 35, window: 5, running: slow))
  controller.report(5, done: 5, total: 900)
  expect plan_of(controller).level == fast
  controller.report(5, done: 5, total: 35)
  expect plan_of(controller) is Plan { level: 0, cost: 30, .. }
}

// Both callers end each tick with the same progress and total, but one tries other totals first.
test "advice that's replaced within its tick makes no difference to anything" {
  for seed in 0..1000 {
    var rng = random.new(seed)
    var job = with_twin(random_job(edit rng), edit rng)
    if rng.chance(0.5) { job.running = rng.below(job.levels.size) }
    totals = [0, job.total / 4, job.total, 4 * job.total]
    var direct = Controller(job), hesitant = Controller(Job { ..job, total: totals[rng.below(4)] })
    for _ in 0..20 {
      for _ in 0..rng.below(3) {
        hesitant.report(direct.now, direct.done, totals[rng.below(4)])
      }

      hesitant.report(direct.now, direct.done, job.total)
      expect hesitant.advice == direct.advice
      expect hesitant.rates() == direct.rates() and hesitant.spent == direct.spent

      :run(plan) = direct.advice else break
      follow(edit direct, plan, rng.below(job.levels[plan.level].rate.work + 1), edit rng)
      hesitant.report(direct.now, direct.done)
    }
  }
}
