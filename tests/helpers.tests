// What the examples of the public interface have in common.

import effort { Controller, Cost, Job, Level, Period, Plan, PositiveTicks, Rate, Ticks, Work }

// Takes each level as its work a tick, its cost and its changeover.
pub fn job_with(
  listed: [(Work, Cost, Ticks)],
  total: Work,
  deadline: Ticks = 100,
  window: PositiveTicks = 10,
  running: Size? = none,
) -> Job {
  levels = listed.map(((work, cost, changeover)) => {
    Level { name: "{work} a tick", rate: Rate { work }, cost, changeover }
  })

  Job { levels, total, deadline, window, running }
}

pub const slow = 0
pub const fast = 1

pub fn slow_and_fast(
  total: Work,
  deadline: Ticks = 100,
  running: Size? = none,
  least_gap: PositiveTicks = 1,
) -> Job {
  Job { ..job_with([(2, 1, 0), (10, 30, 5)], total, deadline, running: running), least_gap }
}

pub fn started_without(level: Size, due: Ticks, job: Job) -> Controller {
  var controller = Controller(job)
  controller.take_out([level], now: 0, done: 0, due)
  controller
}

pub fn plan_of(controller: Controller) -> Plan {
  :run(plan) = controller.advice else panic("the advice isn't to run")
  plan
}

pub fn period(level: Size, changeover: Ticks, ticks: PositiveTicks, start: Int) -> Period {
  Period { level, start, changeover, ticks }
}
