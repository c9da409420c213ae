// Examples of leaving a least gap between a report and the next check.

import effort { Controller, Job, Plan, Wait }
import ./helpers { fast, period, plan_of, slow, slow_and_fast, started_without }

test "a check is put off past the end of a window, unless it's far enough off already" {
  (gap, check_at) = each((1, 15), (15, 15), (16, 16))
  plan = plan_of(Controller(slow_and_fast(900, least_gap: gap)))
  expect plan is Plan { level: 1, outlook: :at_risk, cost: 2850, finish_at: some(95), .. }
  expect plan.periods == [period(fast, 5, 90, start: 0)] and plan.check_at == check_at
}

test "a job that gives no gap has a gap of 1" {
  job = Job { levels: slow_and_fast(900).levels, total: 900, deadline: 100, window: 10 }
  expect job == slow_and_fast(900, least_gap: 1) and plan_of(Controller(job)).check_at == 15
}

test "the gap counts afresh from each report, even an early one" {
  var controller = Controller(slow_and_fast(900, least_gap: 25))
  expect plan_of(controller).check_at == 25
  controller.report(25, done: 200)
  expect plan_of(controller).check_at == 50
  controller.report(31, done: 260)
  expect plan_of(controller).check_at == 56 and controller.spent == 930
}

test "it counts from the job's start, and from every call that's accepted" {
  var controller = Controller(Job { ..slow_and_fast(900, least_gap: 25), start: 3 })
  expect plan_of(controller).check_at == 28
  controller.reset_rate(slow, now: 8, done: 0)
  expect plan_of(controller).check_at == 33
  controller.take_out([slow], now: 10, done: 20, since: 9)
  expect plan_of(controller).check_at == 35
  controller.bring_back([slow], now: 11, done: 30)
  expect plan_of(controller).check_at == 36
  expect controller.report(12, done: 29) fails :progress_went_back
  expect plan_of(controller).check_at == 36
}

test "it counts from the call that takes the advised level out, and not from the beginning" {
  var controller = Controller(slow_and_fast(900, least_gap: 25))
  controller.take_out([fast], now: 20, done: 50, since: 10)
  expect plan_of(controller) is Plan { level: 0, check_at: 45, .. }
}

test "a check isn't put off past the end of its period, even if a wait comes next" {
  (gap, check_at) = each((20, 20), (40, 29))
  plan = plan_of(started_without(slow, due: 60, slow_and_fast(300, least_gap: gap)))
  expect plan.periods == [period(fast, 5, 24, start: 0), period(slow, 0, 30, start: 60)]
  expect plan.level == fast and plan.cost == 900 and plan.check_at == check_at
}

test "a check may be put off past a due tick" {
  (gap, check_at) = each((30, 40), (43, 43))
  plan = plan_of(started_without(fast, due: 40, slow_and_fast(400, least_gap: gap)))
  expect plan.periods == [period(slow, 0, 55, start: 0), period(fast, 5, 29, start: 55)]
  expect plan is Plan { level: 0, outlook: :on_track, cost: 1075, .. } and plan.check_at == check_at
}

test "no gap leaves a job at a slower level after the fastest could take over" {
  gap = each(45, 46, 55, 1000)
  var controller = started_without(fast, due: 40, slow_and_fast(400, least_gap: gap))
  expect plan_of(controller) is Plan { level: 0, check_at: 45, .. }
  controller.report(45, done: 0)
  expect plan_of(controller) is Plan { level: 1, outlook: :on_track, .. }
}

test "so a slower level's checks can still come every tick" {
  // At its pessimistic rate, the fast level only just keeps up with the slow one.
  var controller =
    Controller(Job { ..slow_and_fast(10, least_gap: 50), start: 89, margin_percent: 80 })
  for tick in 90..=94 {
    expect plan_of(controller).level == slow and plan_of(controller).check_at == tick
    controller.report(tick, controller.done + 2)
  }

  expect controller.advice == :finished
}

test "a check isn't put off past a relay's handover" {
  (gap, check_at) = each((30, 30), (70, 50))
  plan = plan_of(started_without(fast, due: 50, slow_and_fast(520, least_gap: gap)))
  expect plan.periods == [period(slow, 0, 50, start: 0), period(fast, 5, 42, start: 50)]
  expect plan is Plan { level: 0, outlook: :at_risk, .. } and plan.check_at == check_at
}

test "a handover after the deadline limits the check, though it isn't among the periods" {
  (gap, check_at) = each((110, 110), (130, 120))
  plan = plan_of(started_without(fast, due: 120, slow_and_fast(900, least_gap: gap)))
  expect plan.periods == [period(slow, 0, 100, start: 0)] and plan.finish_at == 191
  expect plan.check_at == check_at
}

test "a late job's check may pass the deadline, but not the finish" {
  var controller = Controller(slow_and_fast(1200, least_gap: 50))
  expect plan_of(controller)
    is Plan { level: 1, outlook: :missed, finish_at: some(125), check_at: 50, .. }

  controller.report(90, done: 850)
  plan = plan_of(controller)
  expect plan is Plan { level: 1, outlook: :missed, finish_at: some(125), check_at: 125, .. }
  expect plan.periods == [period(fast, 0, 10, start: 90)]
}

test "a wait is checked when a level is due back, whatever the gap" {
  var controller = started_without(slow, due: 30, slow_and_fast(100, least_gap: 50))
  expect controller.advice is :wait(Wait { check_at: some(30), .. })
  controller.take_out([fast], now: 0, done: 0, due: 12)
  expect controller.advice is :wait(Wait { check_at: some(12), .. })
}

test "if nothing would ever finish, the whole gap is left" {
  var job = slow_and_fast(100, least_gap: 70)
  job.levels.truncate(1)
  var controller = Controller(job)
  expect plan_of(controller) is Plan { level: 0, finish_at: some(50), check_at: 50, .. }
  controller.report(40, done: 0)
  expect plan_of(controller)
    is Plan { level: 0, outlook: :missed, finish_at: none, check_at: 110, .. }
}
