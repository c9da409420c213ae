import ./samples {
  due_back, out_indefinitely, random_outages, random_situation, situation_of, speed_of,
}

const slow = speed_of(2, cost: 1)
const overpriced = speed_of(5, cost: 25)
const fast = speed_of(10, cost: 30, changeover: 5, pessimistic: 8)

fn plan_for(job: Situation) -> Plan {
  :run(plan) = advice_for(job) else panic("the advice isn't to run")
  plan
}

test "a slow level is checked when the fastest could only just take over" {
  job = Situation { ..situation_of([slow, overpriced, fast], 160, time_left: 100), now: 7 }
  expect plan_for(job) == Plan {
    level: 0,
    working_from: 7,
    check_at: 7 + 100 - 5 - 20,
    outlook: :on_track,
    periods: [Period { level: 0, start: 7, changeover: 0, ticks: 80 }],
    cost: 80,
    finish_at: 87,
    discarded: [1],
  }
}

test "it's checked sooner if its period ends first" {
  expect plan_for(situation_of([slow, fast], 20, time_left: 100)).check_at == 10
}

test "the fastest level is checked when its estimate is next revised" {
  job = situation_of([Speed { ..fast, next_estimate_in: 3 }], 160, time_left: 100)
  expect plan_for(job).check_at == 8
}

test "of equally fast levels, the one that can be left until later is counted on" {
  in_use = Speed { ..fast, changeover: 10, changeover_left: 0 }
  job = Situation { ..situation_of([slow, in_use, fast], 160, time_left: 100), current: 1 }
  expect plan_for(job) is Plan { level: 0, check_at: 75, .. }
}

test "a fastest level is checked after its window, even if its equal could take over later" {
  cheaper = Speed { ..fast, cost: 1, changeover: 6, changeover_left: 6, next_estimate_in: 3 }
  job = situation_of([fast, cheaper], 160, time_left: 100)
  expect plan_for(job) is Plan { level: 1, check_at: 9, .. }
}

test "the outlook changes at the exact tick" {
  (time_left, outlook) =
    each((25, Outlook.on_track), (24, Outlook.at_risk), (21, Outlook.at_risk), (20, Outlook.missed))

  plan = plan_for(situation_of([slow, fast], 160, time_left))
  expect plan.outlook == outlook and plan.level == 1
}

test "a late plan stops at the deadline, and says when the job should finish" {
  plan = plan_for(Situation { ..situation_of([slow, fast], 160, time_left: 12), now: 100 })
  expect plan.periods == [Period { level: 1, start: 100, changeover: 5, ticks: 7 }]
  expect plan.cost == 360 and plan.finish_at == 121 and plan.check_at == 121
}

test "a changeover that doesn't fit isn't among the periods" {
  plan = plan_for(situation_of([slow, fast], 160, time_left: each(0..=5)))
  expect plan.level == 1 and plan.periods.is_empty() and plan.cost == 0
}

test "a job whose levels have all stalled has no finish, but is still checked" {
  plan = plan_for(situation_of([speed_of(0, cost: 1)], 1, time_left: 5000))
  expect plan.outlook == :missed and plan.finish_at is none and plan.check_at == 1000
}

test "discarded levels are listed once each, in order" {
  job = situation_of([overpriced, slow, overpriced, fast], 160, time_left: 100)
  expect plan_for(job).discarded == [0, 2]
}

test "a discarded level is never planned" {
  for seed in 0..3000 {
    plan = plan_for(random_situation(seed))
    expect not plan.discarded.has(plan.level)
    expect plan.periods.all(period => not plan.discarded.has(period.level))
  }
}

test "a wait is checked when any level is due back, even one that isn't planned" {
  job = situation_of([due_back(slow, 30), due_back(overpriced, 12), fast], 100, time_left: 100)
  expect advice_for(Situation { ..job, now: 7 }) == :wait(Wait {
    check_at: 19,
    outlook: :on_track,
    periods: [Period { level: 0, start: 37, changeover: 0, ticks: 50 }],
    cost: 50,
    finish_at: 87,
  })
}

test "the outlook of a wait changes at the exact tick" {
  (due, outlook, ticks) = each(
    (75, Outlook.on_track, 16),
    (76, Outlook.at_risk, 16),
    (79, Outlook.at_risk, 16),
    (80, Outlook.missed, 15),
  )

  expect advice_for(situation_of([due_back(fast, due)], 160, time_left: 100)) == :wait(Wait {
    check_at: due,
    outlook,
    periods: [Period { level: 0, start: due, changeover: 5, ticks }],
    cost: 30 * (5 + ticks),
    finish_at: due + 21,
  })
}

test "a level that's due after the deadline is waited for, with a finish but no periods" {
  job = situation_of([speed_of(0, cost: 1), due_back(fast, 200)], 160, time_left: 100)
  expect advice_for(job)
    == :wait(Wait { check_at: 200, outlook: :missed, periods: [], cost: 0, finish_at: 221 })
}

test "if nothing would ever finish, a level in service is used, or else there are no periods" {
  stalled = Speed { ..fast, pace: 0, pessimistic_pace: 0 }
  speeds: List<Speed> = [out_indefinitely(fast), due_back(stalled, 40)]
  expect advice_for(situation_of(speeds, 160, time_left: 100))
    == :wait(Wait { check_at: 40, outlook: :missed, periods: [], cost: 0, finish_at: none })

  plan = plan_for(situation_of(speeds + [speed_of(0, cost: 1)], 160, time_left: 100))
  expect plan is Plan { level: 2, check_at: 40, outlook: :missed, cost: 100, finish_at: none, .. }
}

test "a level that's out is neither used now nor discarded" {
  for seed in 0..3000 {
    job = random_outages(seed)
    :run(plan) = advice_for(job) else continue
    expect (plan.discarded + [plan.level]).all(level => not job.speeds[level].is_out())
  }
}
