// A tick's work may be reported by its first call, or by later ones.

import effort { Controller, Job, LearnedRate, Level, Period, Plan, Rate }

const slow = 0
const fast = 1

fn slow_and_fast() -> Job {
  levels = [
    Level { name: "slow", rate: Rate { work: 2 }, cost: 1 },
    Level { name: "fast", rate: Rate { work: 10 }, cost: 30, changeover: 5 },
  ]

  Job { levels, total: 150, deadline: 100, window: 10 }
}

fn plan_of(controller: Controller) -> Plan {
  :run(plan) = controller.advice else panic("the advice isn't to run")
  plan
}

test "work that a second call adds counts in the windows that the first closed, so a miss shows" {
  levels = [Level { name: "steady", rate: Rate { work: 10 }, cost: 1 }]
  var controller = Controller(Job { levels, total: 1050, deadline: 100, window: 10 })
  controller.report(40, done: 200)
  for now in [40, 50] {
    controller.report(now, done: 10 * now)
    expect controller.rates() == [LearnedRate { expected: 10.0, pessimistic: 8.0 }]
    expect plan_of(controller) is Plan { outlook: :missed, finish_at: some(105), .. }
  }
}

test "raising the total before reporting the tick's work doesn't make a level look stalled" {
  var controller = Controller(slow_and_fast())
  controller.report(40, done: 0, total: 160)
  controller.report(40, done: 80)
  plan = plan_of(controller)
  expect plan.periods == [Period { level: slow, start: 40, changeover: 0, ticks: 40 }]
  expect plan is Plan { level: 0, outlook: :on_track, .. } and plan.discarded.is_empty()

  while controller.advice is :run(next) {
    controller.report(next.check_at, done: 2 * next.check_at)
  }

  expect controller.now == 80 and controller.spent == 80
}

test "work that's added after its level's rate was reset counts toward no rate" {
  var controller = Controller(slow_and_fast())
  controller.report(40, done: 0, total: 160)
  controller.reset_rate(slow, now: 40, done: 0)
  controller.report(40, done: 80)
  controller.report(50, done: 100)
  expect controller.rates()[slow].expected == 2.0
}
