// A tick's work may be reported by its first call, or by later ones.

import effort { Controller, Job, LearnedRate, Level, Period, Plan, Rate }
import random
import ./helpers { fast, plan_of, slow, slow_and_fast }
import ./random_inputs { make_call }

test "work that a second call adds counts in the windows that the first closed, so a miss shows" {
  levels = [Level { name: "steady", rate: Rate { work: 10 }, cost: 1 }]
  var controller = Controller(Job { levels, total: 1050, deadline: 100, window: 10 })
  controller.report(40, done: 200)
  for now in [40, 50] {
    controller.report(now, done: 10 * now)
    expect controller.rates() == [LearnedRate { expected: 10.0, pessimistic: 8.0 }]
    expect plan_of(controller) is Plan { outlook: :missed, finish_at: some(105), .. }
  }
}

test "raising the total before reporting the tick's work doesn't make a level look stalled" {
  var controller = Controller(slow_and_fast(150))
  controller.report(40, done: 0, total: 160)
  controller.report(40, done: 80)
  plan = plan_of(controller)
  expect plan.periods == [Period { level: slow, start: 40, changeover: 0, ticks: 40 }]
  expect plan is Plan { level: 0, outlook: :on_track, .. } and plan.discarded.is_empty()

  while controller.advice is :run(next) {
    controller.report(next.check_at, done: 2 * next.check_at)
  }

  expect controller.now == 80 and controller.spent == 80
}

test "work that's added after its level's rate was reset counts toward no rate" {
  var controller = Controller(slow_and_fast(150))
  controller.report(40, done: 0, total: 160)
  controller.reset_rate(slow, now: 40, done: 0)
  controller.report(40, done: 80)
  controller.report(50, done: 100)
  expect controller.rates()[slow].expected == 2.0
}

test "work counts toward no rate if its tick's first call measured no ticks of work" {
  var controller = Controller(slow_and_fast(900))
  controller.report(5, done: 0)
  controller.report(5, done: 50)  // The changeover has only just ended.
  controller.report(15, done: 150)
  controller.take_out([fast], now: 20, done: each(150, 170), since: 15)
  controller.report(20, done: 170)
  expect controller.rates().map(rate => rate.expected) == [2.0, 10.0]
}

test "work that's added after an outage is reported belongs to the ticks before it began" {
  var controller = Controller(slow_and_fast(900, running: fast))
  controller.take_out([fast], now: 60, done: 100, since: 40)
  controller.report(60, done: 360)
  expect controller.rates().map(rate => rate.expected) == [2.0, 9.0]
}

test "the work in a call that finishes the job isn't measured, though the tick's other work is" {
  var controller = Controller(slow_and_fast(150))
  controller.report(40, done: 40)
  controller.report(40, done: 150)
  controller.report(40, done: 190, total: 200)
  expect controller.rates()[slow].expected == 2.0
}

// Both callers make the same calls, none of which finishes the job. One reports all of a tick's
// work in the first of them.
test "it makes no difference which of a tick's calls reports its work" {
  for seed in 0..2000 {
    var rng = random.new(seed)
    levels = List.filled_by(1 + rng.below(3), level => Level {
      name: "{level}",
      rate: Rate { work: 1 + rng.below(12) },
      cost: rng.below(30),
      changeover: rng.below(2) * rng.below(8),
    })

    running: Size? = if rng.chance(0.5) { rng.below(levels.size) } else { none }
    job = Job { levels, total: 1500, deadline: rng.below(600), window: 1 + rng.below(12), running }
    var prompt = Controller(job), piecemeal = Controller(job), now = 0
    for _ in 0..12 {
      done = prompt.done + rng.below(120)
      for calls_left in reverse 0..1 + rng.below(4) {
        call = rng.below(1_000_000)
        held_back = if calls_left == 0 { 0 } else { rng.below(done - piecemeal.done + 1) }
        make_call(edit prompt, now, done, call)
        make_call(edit piecemeal, now, done - held_back, call)
      }

      expect piecemeal.rates() == prompt.rates() and piecemeal.spent == prompt.spent
      expect piecemeal.advice == prompt.advice
      now += 1 + rng.below(20)
    }
  }
}
