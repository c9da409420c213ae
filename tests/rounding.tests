// Rates that don't divide evenly have to give the answers that exact arithmetic would, or in a very
// large job, nearly so.

import effort {
  Advice, Controller, Cost, Job, Level, Outlook, Period, Plan, PositiveTicks, Rate, Wait, Work,
}
import random
import ./helpers { period, plan_of, started_without }
import ./random_inputs { any_size }

fn level_of(work: Work, ticks: PositiveTicks, cost: Cost) -> Level {
  Level { name: "{work} in {ticks}", rate: Rate { work, ticks }, cost }
}

test "an everyday fraction is exact" {
  levels = [Level { name: "third", rate: Rate { work: 1, ticks: 3 }, cost: 1 }]
  expect plan_of(Controller(Job { levels, total: 100, deadline: 300, window: 30 })).finish_at == 300
}

test "a listed rate is shown just as it was given" {
  ticks = each(1, 3, 100)
  for work in 1..=5000 {
    levels = [Level { name: "only", rate: Rate { work, ticks }, cost: 1 }]
    controller = Controller(Job { levels, total: 1, deadline: 100, window: 100 })
    expect controller.rates()[0].expected == F64(work) / F64(ticks)
  }
}

test "slow work can be timed in microseconds" {
  minute = 60_000_000
  minutes_each = each(6, 20)
  levels = [Level { name: "render", rate: Rate { work: 1, ticks: minutes_each * minute }, cost: 1 }]
  job = Job { levels, total: 360 / minutes_each, deadline: 540 * minute, window: 60 * minute }
  plan = plan_of(Controller(job))
  expect plan.outlook == :on_track and plan.finish_at.map(tick => tick / minute) == 360
}

test "an exact fit at an uneven rate is in time, and a tick less isn't" {
  (deadline, outlook) = each((1100, Outlook.at_risk), (1099, Outlook.missed))
  levels = [level_of(1, 11, cost: 1)]
  plan = plan_of(Controller(Job { levels, total: 100, deadline, window: 110 }))
  expect plan.outlook == outlook and plan.finish_at == 1100
}

test "a shortfall of a billionth of a unit is a miss, whatever the size of the job" {
  total = 10.pow(each(0..=6))
  levels = [level_of(total * 10.pow(9) - 1, 10.pow(9), cost: 1)]
  var controller = Controller(Job { levels, total, deadline: 1, window: 10 })
  expect plan_of(controller) is Plan { outlook: :missed, finish_at: some(2), .. }

  // A much faster level makes the rounding coarser, even if it can't be reached in time.
  distant = Level { ..level_of(10.pow(each(7..=15)), 1, cost: 1), changeover: 9 }
  controller = Controller(Job { levels: levels + [distant], total, deadline: 1, window: 10 })
  expect plan_of(controller) is Plan { outlook: :missed, finish_at: some(2), .. }
}

test "a level whose windows average its twin's rate is as fast, and isn't left for it" {
  levels = [level_of(1, 11, cost: 1), level_of(1, 11, cost: 100)]
  var controller = Controller(Job { levels, total: 100, deadline: 1150, window: 110 })
  controller.report(110, done: 12)
  controller.report(220, done: 20)
  expect plan_of(controller) is Plan { level: 0, outlook: :at_risk, .. }
  expect plan_of(controller).periods.size == 1
}

// Both levels have the same listed rate. Only the first is measured, and it wavers around that
// rate.
test "levels with the same mean rate are equally fast, whatever their windows were" {
  for seed in 0..2000 {
    var rng = random.new(seed)
    work = 20 + rng.below(20)
    ticks = 100 + rng.below(900)
    levels = [level_of(work, ticks, cost: 1), level_of(work, ticks, cost: 2)]
    job = Job { levels, total: 900, deadline: 100 * ticks, window: ticks, margin_percent: 100 }
    var controller = Controller(job)
    controller.take_out([1], now: 0, done: 0)

    // The last window makes up for the others.
    var shortfall = 0
    for _ in 0..=rng.below(2) {
      slip = rng.below(9) - 4
      shortfall += slip
      controller.report(controller.now + ticks, controller.done + work - slip)
    }

    controller.bring_back([1], controller.now + ticks, controller.done + work + shortfall)
    expect plan_of(controller).level == 0 and plan_of(controller).discarded == [1]
  }
}

test "a level that costs as much for a unit of work as another is kept, and used" {
  levels = [level_of(1, 11, cost: 1), level_of(100, 1, cost: 1100)]
  plan = plan_of(Controller(Job { levels, total: 7, deadline: 1000, window: 110 }))
  expect plan is Plan { level: 0, outlook: :on_track, cost: 77, .. } and plan.discarded.is_empty()
  expect plan.periods == [Period { level: 0, start: 0, changeover: 0, ticks: 77 }]
}

// The same job, in a unit of work that's `scale` times smaller.
fn in_smaller_units(job: Job, scale: Int) -> Job {
  levels = job.levels.map(level => {
    Level { ..level, rate: Rate { work: level.rate.work * scale / level.rate.ticks } }
  })

  Job { ..job, levels, total: job.total * scale }
}

// Whole rates aren't rounded at all. Each total is just what one level, or two, would do in a whole
// number of ticks, and the deadline is often an exact fit.
test "up to a million, uneven rates get the same advice as whole ones in a smaller unit" {
  for seed in 0..10_000 {
    var rng = random.new(seed)
    ticks = 2 + rng.below(if rng.chance(0.7) { 30 } else { 100_000 })
    longest = 999_000 / ticks
    top_work = min(any_size(edit rng, 6), 500_000 / max(longest / 100, 1))
    levels = List.filled_by(1 + rng.below(4), _ => {
      work = 1 + rng.below(top_work)
      cost = if rng.chance(0.5) { work } else { rng.below(2 * work) }
      Level { ..level_of(work, ticks, cost), changeover: rng.below(2) * rng.below(9) }
    })

    rounds = 1 + rng.below(min(longest, 1_000_000 / top_work))
    first_rounds = rng.below(rounds + 1)
    total = levels[0].rate.work * first_rounds
      + levels[levels.size - 1].rate.work * (rounds - first_rounds)
    deadline = if rng.chance(0.7) { rounds * ticks + rng.below(9) } else { rng.below(1_000_000) }
    job = Job { levels, total, deadline, window: ticks, margin_percent: 20 * rng.below(3) }

    var uneven = Controller(job), whole = Controller(in_smaller_units(job, scale: ticks))
    for level, _ in levels {
      if rng.chance(0.7) { continue }
      due = max(first_rounds * ticks, 1) + rng.below(2) * rng.below(900)
      uneven.take_out([level], now: 0, done: 0, due)
      whole.take_out([level], now: 0, done: 0, due)
    }

    expect uneven.advice == whole.advice or ends_after_a_million(whole.advice)
  }
}

fn ends_after_a_million(advice: Advice) -> Bool {
  advice is :run(Plan { finish_at: some(tick), .. }) | :wait(Wait { finish_at: some(tick), .. })
    and tick > 1_000_000
}

// Levels whose cost rises in a straight line with their rate, so that each only equals the others.
fn equal_levels(edit rng: random.Rng) -> List<Level> {
  if rng.chance(0.3) {
    // These may be as little as 10^-24 of a unit a tick apart.
    a = any_size(edit rng, 12)
    b = any_size(edit rng, 12)
    return [level_of(1, a, cost: b), level_of(1, b, cost: a)]
  }

  ticks = any_size(edit rng, 13)
  work_step = any_size(edit rng, 11)
  cost_step = any_size(edit rng, 8)
  head_start = if rng.chance(0.5) { 0 } else { any_size(edit rng, 14) }
  List.filled_by(2 + rng.below(3), _ => {
    steps = any_size(edit rng, 3)
    level_of(head_start + steps * work_step, ticks, cost: steps * cost_step)
  })
}

test "at any size, a level that others only equal is kept, and its dearer twin is discarded" {
  for seed in 0..20_000 {
    var rng = random.new(seed)
    levels = equal_levels(edit rng)
    total = any_size(edit rng, 15)
    job = Job { levels, total, deadline: any_size(edit rng, 13), window: 10.pow(13) }
    expect plan_of(Controller(job)).discarded.is_empty()

    twin = levels[rng.below(levels.size)]
    cost = Cost.of(twin.cost + 1) else continue
    plan = plan_of(Controller(Job { ..job, levels: levels + [Level { ..twin, cost }] }))
    expect plan.discarded == [levels.size]
  }
}

test "whatever the units, rounding delays a finish by at most a tick and a ten-millionth" {
  var checked = 0
  for seed in 0..20_000 {
    var rng = random.new(seed)
    rate = Rate { work: any_size(edit rng, 15), ticks: any_size(edit rng, 13) }
    total = any_size(edit rng, 15)
    exact = (i128(total) * rate.ticks + rate.work - 1) / rate.work
    if exact > 10.pow(13) { continue }

    levels = [Level { name: "only", rate, cost: 1 }]
    job = Job { levels, total, deadline: any_size(edit rng, 13), window: rate.ticks }
    expect Controller(job).advice is :run(plan)
      and plan.finish_at is some(finish)
      and exact <= finish <= exact + 1 + exact / 10_000_000
    checked += 1
  }

  expect checked > 10_000
}

test "a level with no due tick doesn't even affect how rates are rounded" {
  crawl = Level { name: "crawl", rate: Rate { work: 1, ticks: 10.pow(10) }, cost: 1 }
  flash = Level { name: "flash", rate: Rate { work: 10.pow(15) }, cost: 1 }
  job = Job { levels: [crawl], total: 1, deadline: 10.pow(11), window: 10.pow(10) }
  var controller = Controller(Job { ..job, levels: [crawl, flash] })
  controller.take_out([1], now: 0, done: 0)
  expect controller.advice == Controller(job).advice and plan_of(controller).outlook == :on_track
}

test "a rate that's too small to plan with gets no period, even if others only equal it" {
  levels = [level_of(1, 10.pow(10), cost: 1), level_of(100, 1, cost: 10.pow(12))]
  job = Job { levels, total: 1, deadline: 10.pow(11), window: 10.pow(10) }
  expect plan_of(Controller(job)).periods == [period(0, 0, 10.pow(10), start: 0)]

  // A much faster level makes the rounding coarser, even if it's due after the deadline.
  flash = level_of(10.pow(15), 1, cost: 1)
  plan = plan_of(started_without(2, due: 10.pow(12), Job { ..job, levels: levels + [flash] }))
  expect plan.periods == [period(1, 0, 1, start: 0)] and plan.discarded.is_empty()
}
