import ./tests/helpers { fast, job_with, period, plan_of, slow, slow_and_fast }

test "a job that goes as listed stays at the cheap level, and costs what was planned" {
  var controller = Controller(slow_and_fast(160))
  expect plan_of(controller) is Plan { level: 0, check_at: 75, cost: 80, .. }
  controller.report(75, done: 150)
  expect plan_of(controller) is Plan { level: 0, check_at: 80, cost: 5, .. }
  controller.report(80, done: 160)
  expect controller.advice == :finished and controller.spent == 80
}

test "a job that's nearly done still escalates, even to a level that will finish later" {
  var job = slow_and_fast(2)
  job.levels[fast].changeover = 99
  expect plan_of(Controller(job)) is Plan { level: 1, cost: 3000, finish_at: some(100), .. }

  job.deadline = each(99, 101)
  expect plan_of(Controller(job)) is Plan { level: 0, cost: 1, finish_at: some(1), .. }
}

test "a job that a steady level would safely finish isn't sent to a faster one that might not" {
  job = job_with([(8, 1, 0), (10, 30, 50)], total: 480, deadline: each(98, 100, 109), window: 5)
  plan = plan_of(Controller(job))
  expect plan is Plan { level: 0, outlook: :on_track, cost: 60, check_at: 5, .. }
  expect plan.periods == [Period { level: 0, start: 0, changeover: 0, ticks: 60 }]
    and plan.finish_at == 60
}

test "the faster level is used if both would safely finish, or neither would" {
  (deadline, margin_percent, outlook) =
    each((110, 20, Outlook.on_track), (100, 50, Outlook.at_risk))
  job = job_with([(8, 1, 0), (10, 30, 50)], total: 480, deadline, window: 5)
  plan = plan_of(Controller(Job { ..job, margin_percent }))
  expect plan is Plan { level: 1, cost: 2940, finish_at: some(98), .. } and plan.outlook == outlook
}

test "a slower level may be used for as long as the steady one could take over" {
  plan = plan_of(Controller(job_with([(2, 1, 0), (8, 10, 0), (10, 30, 50)], total: 480, window: 5)))
  expect plan is Plan { outlook: :on_track, cost: 522, finish_at: some(99), check_at: 5, .. }
  expect plan.periods == [
    Period { level: 1, start: 0, changeover: 0, ticks: 47 },
    Period { level: 0, start: 47, changeover: 0, ticks: 52 },
  ]
}

test "an erratic level with a higher expected rate is used and checked as a slower one is" {
  job = job_with([(8, 30, 0), (12, 1, 0)], total: 600, deadline: 120, running: 1)
  var controller = Controller(job)
  controller.report(10, done: 60)
  expect controller.rates()[1] == LearnedRate { expected: 9.0, pessimistic: 4.8 }
  expect plan_of(controller) == Plan {
    level: 1,
    working_from: 10,
    check_at: 35,
    outlook: :on_track,
    periods: [Period { level: 1, start: 10, changeover: 0, ticks: 60 }],
    cost: 60,
    finish_at: 70,
    discarded: [],
  }
}

test "a faster level that comes back within reach is the fastest again" {
  var controller = Controller(job_with([(9, 1, 0), (10, 30, 50)], total: 410, window: 5))
  expect plan_of(controller) is Plan { outlook: :on_track, cost: 46, .. }
  expect plan_of(controller).periods == [Period { level: 0, start: 0, changeover: 0, ticks: 46 }]
  controller.report(5, done: 45)
  expect plan_of(controller) is Plan { level: 0, check_at: 10, .. }
  controller.report(10, done: 90)
  expect plan_of(controller) is Plan { level: 1, working_from: 60, outlook: :on_track, .. }
  expect plan_of(controller) is Plan { cost: 2460, finish_at: some(92), .. }
}

test "a level that's only a guess may be the fastest, and a bad guess makes the job late" {
  var controller = Controller(slow_and_fast(196))
  real_rates = [2, 0]
  while controller.advice is :run(plan) {
    ticks_worked = max(plan.check_at - plan.working_from, 0)
    controller.report(plan.check_at, controller.done + real_rates[plan.level] * ticks_worked)
  }

  // The slow level alone would have finished at 98.
  expect controller.now > 100
}

test "a wider margin brings the check forward" {
  (margin_percent, pessimistic, check_at) = each((0, 10.0, 79), (50, 5.0, 63), (80, 2.0, 15))
  controller = Controller(Job { ..slow_and_fast(160), margin_percent })
  expect controller.rates()[fast].pessimistic == pessimistic
  expect plan_of(controller).level == slow and plan_of(controller).check_at == check_at
}

test "with a margin of 100 percent, only the fastest level is safe" {
  controller = Controller(Job { ..slow_and_fast(1, deadline: 1000), margin_percent: 100 })
  expect plan_of(controller).level == fast and plan_of(controller).outlook == :at_risk
}

test "a changeover is paid for once, and isn't held against the level's rate" {
  var controller = Controller(slow_and_fast(400, deadline: 50))
  controller.report(3, done: 0)
  expect plan_of(controller).periods[0] is Period { level: 1, changeover: 2, .. }
  controller.report(15, done: 100)
  expect controller.rates()[fast] == LearnedRate { expected: 10.0, pessimistic: 8.0 }
  expect controller.spent == 450
}

test "work that's reported during a level's changeover isn't credited to it" {
  var controller = Controller(slow_and_fast(400, deadline: 50))
  controller.report(each(0, 3, 5), done: 20)
  controller.report(15, done: 120)
  expect controller.rates()[fast].expected == 10.0
}

test "a unit that's partly done counts for nothing" {
  levels = [Level { name: "third", rate: Rate { work: 1, ticks: 3 }, cost: 1 }]
  var controller = Controller(Job { levels, total: 100, deadline: 300, window: 30 })
  controller.report(2, done: 0)
  expect plan_of(controller).outlook == :missed
  controller.report(3, done: 1)
  expect plan_of(controller).outlook == :at_risk
}

test "a hopeless job is reported before it starts" {
  expect plan_of(Controller(slow_and_fast(951))).outlook == :missed
  expect plan_of(Controller(Job { ..slow_and_fast(1), start: 101 })).outlook == :missed
}

test "a revised total changes the outlook at once, in either direction" {
  var controller = Controller(slow_and_fast(160))
  controller.report(1, done: 2, total: 1002)
  expect plan_of(controller).outlook == :missed and plan_of(controller).finish_at == 106
  controller.report(1, done: 2, total: 100)
  expect plan_of(controller).outlook == :on_track and plan_of(controller).level == slow
}

test "a slow window predicts a miss long before the deadline" {
  var controller = Controller(slow_and_fast(9000, deadline: 1000))
  expect plan_of(controller).check_at == 15
  controller.report(15, done: 50)
  expect plan_of(controller).outlook == :missed
}

test "an early report doesn't put off the check at the end of the window" {
  var controller = Controller(slow_and_fast(each(9000, 99_000), deadline: 1000))
  controller.report(12, done: 70)
  expect plan_of(controller) is Plan { level: 1, working_from: 12, check_at: 15, .. }
}

test "a finished job costs nothing more, until its total is raised" {
  var controller = Controller(slow_and_fast(160))
  controller.report(10, done: 20, total: 15)
  controller.report(60, done: 20)
  expect controller.advice == :finished and controller.spent == 10

  controller.report(70, done: 20, total: 30)
  expect controller.spent == 10 and plan_of(controller).cost == 5
}

test "a late last report doesn't spoil the rate" {
  var controller = Controller(slow_and_fast(20))
  controller.report(90, done: 20)
  expect controller.rates()[slow].expected == 2.0
}

test "a job with no work is finished from the start" {
  expect Controller(slow_and_fast(0, deadline: 0)).advice == :finished
}

test "a job that's under way needs no changeover to stay at its level" {
  job = Job { ..slow_and_fast(400, deadline: 1010), start: 1000, done: 300, running: fast }
  expect plan_of(Controller(job)).periods
    == [Period { level: fast, start: 1000, changeover: 0, ticks: 10 }]
}

test "a job that makes no sense is refused" {
  job = slow_and_fast(100)
  expect Controller(Job { ..job, levels: [] }) fails :no_levels
  expect Controller(Job { ..job, running: 2 }) fails :no_such_level(2)

  levels = [Level { name: "crawl", rate: Rate { work: each(0, 1), ticks: 11 }, cost: 1 }]
  expect Controller(Job { ..job, levels }) fails :window_too_short("crawl")
}

test "a window in which a level does exactly one unit is long enough" {
  window = each(10, 11, 604_800_000, 604_800_001, units.max_ticks / 2)
  levels = [Level { name: "crawl", rate: Rate { work: 1, ticks: window }, cost: 1 }]
  expect plan_of(Controller(Job { levels, total: 1, deadline: 2 * window, window })).outlook
    != :missed
}

test "each refusal says what was wrong" {
  expect "{JobError.no_levels}" == "a job needs at least one level"
  expect "{JobError.no_such_level(2)}" == "the job has no level 2"
  expect "{JobError.window_too_short("crawl")}"
    == "the window is too short for level crawl to do a unit of work"
  expect "{ReportError.time_went_back}" == "the report is earlier than the last one"
  expect "{ReportError.progress_went_back}" == "the report has less work done than the last one"
}

test "a report that goes backward is refused, and changes nothing" {
  var controller = Controller(slow_and_fast(160))
  controller.report(10, done: 20)
  before = controller
  expect controller.report(9, done: 30, total: 1) fails :time_went_back
  expect controller.report(11, done: 19, total: 1) fails :progress_went_back
  expect controller.reset_rate(slow, now: 9, done: 30) fails :time_went_back
  expect controller.reset_rate(slow, now: 11, done: 19) fails :progress_went_back
  expect controller == before
}

test "a report that's too high can't be taken back, though the rate can be reset" {
  var controller = Controller(job_with([(10, 1, 0)], total: 2000, deadline: 300))
  controller.report(10, done: 900)
  expect controller.rates()[0].expected == 50.0 and plan_of(controller).finish_at == 32
  expect controller.report(10, done: 90) fails :progress_went_back

  controller.reset_rate(0, now: 10, done: 900)
  expect plan_of(controller).finish_at == 120
}

test "a missed job pays any price to finish a tick sooner" {
  plan = plan_of(Controller(job_with([(100, 1, 0), (101, 1000, 0)], total: 10_200)))
  expect plan is Plan { level: 1, outlook: :missed, cost: 100_000, finish_at: some(101), .. }
  expect plan.periods == [period(1, 0, 100, start: 0)]
}

test "a slow window isn't seen if it passes between two reports" {
  var often = Controller(job_with([(10, 1, 0)], total: 1000, deadline: 200))
  var once = copy often
  for (now, done) in [(10, 100), (20, 100), (30, 200), (40, 400)] { often.report(now, done) }
  expect often.rates() == [LearnedRate { expected: 10.0, pessimistic: 0.0 }]
  expect plan_of(often).outlook == :at_risk

  once.report(40, done: 400)
  expect once.rates() == [LearnedRate { expected: 10.0, pessimistic: 8.0 }]
  expect plan_of(once).outlook == :on_track
}
