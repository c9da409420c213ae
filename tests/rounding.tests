// Rates that don't divide evenly have to give the answers that exact arithmetic would.

import effort { Controller, Cost, Job, Level, Plan, PositiveTicks, Rate, Work }

fn level_of(work: Work, ticks: PositiveTicks, cost: Cost) -> Level {
  Level { name: "{work} in {ticks}", rate: Rate { work, ticks }, cost }
}

fn plan_of(controller: Controller) -> Plan {
  :run(plan) = controller.advice else panic("the advice isn't to run")
  plan
}

test "a level whose windows average its twin's rate is as fast, and isn't left for it" {
  levels = [level_of(1, 11, cost: 1), level_of(1, 11, cost: 100)]
  var controller = Controller(Job { levels, total: 100, deadline: 1150, window: 110 })
  controller.report(110, done: 12)
  controller.report(220, done: 20)
  expect plan_of(controller) is Plan { level: 0, outlook: :at_risk, .. }
  expect plan_of(controller).periods.size == 1
}
