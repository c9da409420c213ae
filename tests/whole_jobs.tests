// Runs whole jobs through the public interface, against workers whose real rates are known.

import effort { Controller, Job, Level, Plan, Rate, Wait }
import random
import ./helpers { plan_of }
import ./random_inputs {
  follow, make_call, pessimistic_rate, random_job, safe_job, with_gap, with_long_changeovers,
  with_twin,
}

// The highest listed rate of the levels that would finish at their pessimistic rates, or 0 if none
// would. `followed` is the plan that led up to the latest report.
fn top_safe_rate(controller: Controller, followed: Plan?) -> Int {
  var top = 0
  for level, rate in controller.rates() {
    ready_at = match followed {
      some(plan) if plan.level == level => max(plan.working_from, controller.now)
      else => controller.now + controller.levels[level].changeover
    }

    most = rate.pessimistic * F64(controller.deadline - ready_at)
    if most >= F64(controller.total - controller.done) {
      top = max(top, controller.levels[level].rate.work)
    }
  }

  top
}

test "a job that goes as listed is late only if predicted, and dearer only if the fastest changes" {
  twins = each(0..=2)
  has_long_changeovers = each(false, true)
  has_gap = each(false, true)
  for seed in 0..1500 {
    var rng = random.new(seed)
    var job = random_job(edit rng)
    for _ in 0..twins { job = with_twin(job, edit rng) }
    if has_long_changeovers { job = with_long_changeovers(job, edit rng) }
    if has_gap { job = with_gap(job, edit rng) }
    var controller = Controller(job), came_within_reach = false
    first = plan_of(controller)
    first_top = top_safe_rate(controller, none)
    while copy controller.advice is :run(plan) {
      expect (plan.outlook == :missed) == (first.outlook == :missed)
      follow(edit controller, plan, job.levels[plan.level].rate.work, edit rng)
      if controller.done < job.total and first.outlook == :on_track {
        if top_safe_rate(controller, plan) > first_top { came_within_reach = true }
      }
    }

    if first.outlook == :missed {
      expect controller.now > job.deadline and first.finish_at == controller.now
    } else {
      expect controller.now <= job.deadline
      expect controller.spent <= first.cost or came_within_reach
    }
  }
}

test "a job is on track exactly when one of its levels would be by itself" {
  for seed in 0..5000 {
    var rng = random.new(seed)
    job = with_long_changeovers(random_job(edit rng), edit rng)
    is_safe = job.levels.any(level => {
      job.total <= pessimistic_rate(level) * (job.deadline - level.changeover)
    })

    expect (plan_of(Controller(job)).outlook == :on_track) == is_safe
  }
}

test "if the fastest level keeps its pessimistic rate, no slump in the others makes the job late" {
  has_gap = each(false, true)
  var promised = 0
  for seed in 0..1500 {
    var rng = random.new(seed)
    var job = safe_job(edit rng)
    if has_gap { job = with_gap(job, edit rng) }
    fastest = job.levels.size - 1
    pessimistic = pessimistic_rate(job.levels[fastest])

    // The promise passes to another level if its estimate overtakes this one's, or if it would
    // safely finish when this one wouldn't.
    var controller = Controller(job), was_overtaken = false
    while copy controller.advice is :run(plan) {
      rates = controller.rates().map(rate => rate.expected)
      if rates[..fastest].any(rate => rate >= rates[fastest]) { was_overtaken = true }
      slump = if rng.chance(0.3) { 0 } else { rng.below(job.levels[plan.level].rate.work + 1) }
      follow(
        edit controller,
        plan,
        if plan.level == fastest { pessimistic } else { slump },
        edit rng,
      )

      if plan.level == fastest and controller.done < job.total {
        top = top_safe_rate(controller, plan)
        if 0 < top < job.levels[fastest].rate.work { was_overtaken = true }
      }
    }

    if not was_overtaken {
      expect controller.now <= job.deadline
      promised += 1
    }
  }

  expect promised > 1000
}

// This worker has its own clock, and changes level at the tick when it's told to.
test "whenever calls are made, each tick is charged and credited to the level that worked it" {
  for seed in 0..1000 {
    var rng = random.new(seed)
    job = safe_job(edit rng)
    real_rates = job.levels.map(level => rng.below(level.rate.work) + 1)
    var controller = Controller(job), now = 0, done = 0, bill = 0
    while controller.advice is :run(plan) {
      if now >= plan.working_from { done += real_rates[plan.level] }
      bill += job.levels[plan.level].cost
      now += 1
      if now >= plan.check_at or done >= job.total {
        controller.report(now, done)
      } else if rng.chance(0.05) {
        controller.reset_rate(rng.below(job.levels.size), now, done)
      }

      for level, rate in controller.rates() {
        expect F64(real_rates[level]) <= rate.expected <= F64(job.levels[level].rate.work)
      }
    }

    expect controller.spent == bill
  }
}

test "a job that goes as listed, with its levels back when due, is late only if predicted" {
  has_gap = each(false, true)
  var waits = 0
  for seed in 0..1500 {
    var rng = random.new(seed)
    var job = safe_job(edit rng)
    if has_gap { job = with_gap(job, edit rng) }
    var controller = Controller(job)
    for level, _ in job.levels {
      if rng.chance(0.6) {
        controller.take_out([level], 0, 0, due: 1 + rng.below(job.deadline))
      }
    }

    // A plan can count on two levels that are due back, but not on three.
    may_need_more_periods = controller.outages().size >= 3
    is_missed = controller.advice is :run(Plan { outlook: :missed, .. })
      | :wait(Wait { outlook: :missed, .. })
    loop {
      match copy controller.advice {
        :run(plan) => follow(edit controller, plan, job.levels[plan.level].rate.work, edit rng)
        :wait(wait) => {
          controller.report(wait.check_at else panic("a level is due"), controller.done)
          waits += 1
        }
        :finished => break
      }
    }

    if controller.now > job.deadline {
      expect is_missed
    } else {
      expect not is_missed or may_need_more_periods
    }
  }

  expect waits > 500
}

// This worker only notices a breakdown some ticks after it happens.
test "breakdowns and waits cost nothing, and spoil no rate" {
  for seed in 0..500 {
    var rng = random.new(seed)
    job = safe_job(edit rng)
    var controller = Controller(job), mended_at = List.filled(job.levels.size, 0)
    var now = 0, done = 0, bill = 0
    while controller.advice != :finished {
      :run(plan) = copy controller.advice else {
        now += 1 + rng.below(20)
        controller.report(now, done)
        continue
      }

      expect mended_at[plan.level] <= now
      if rng.chance(0.05) {
        since = now
        now += rng.below(20)
        mended_at[plan.level] = now + 1 + rng.below(40)
        controller.take_out([plan.level], now, done, due: mended_at[plan.level], since: since)
        continue
      }

      if now >= plan.working_from { done += job.levels[plan.level].rate.work }
      bill += job.levels[plan.level].cost
      now += 1
      if now >= plan.check_at or done >= job.total { controller.report(now, done) }
      expect controller.rates().map(rate => rate.expected)
        == job.levels.map(level => F64(level.rate.work))
    }

    expect controller.spent == bill
  }
}

test "a level that's out with no due tick might as well not be listed" {
  for seed in 0..1000 {
    var rng = random.new(seed)
    job = random_job(edit rng)
    extra = Level { name: "extra", rate: Rate { work: 1 + rng.below(99) }, cost: rng.below(3) }
    var without = Controller(job)
    var with_extra = Controller(Job { ..job, levels: job.levels + [extra] })
    with_extra.take_out([job.levels.size], now: 0, done: 0)
    for _ in 0..20 {
      expect with_extra.advice == without.advice and with_extra.spent == without.spent
      :run(plan) = without.advice else break
      follow(edit without, plan, rng.below(2) * job.levels[plan.level].rate.work, edit rng)
      with_extra.report(without.now, without.done)
    }
  }
}

test "from the same calls, a gap changes nothing but a plan's check, which is never sooner" {
  var put_off = 0
  for seed in 0..1000 {
    var rng = random.new(seed)
    job = with_twin(random_job(edit rng), edit rng)
    var plain = Controller(job), spaced = Controller(with_gap(job, edit rng))
    for step in 0..20 {
      expect spaced.rates() == plain.rates() and spaced.outages() == plain.outages()
      expect spaced.spent == plain.spent
      if plain.advice is :run(plan) {
        check_at = plan_of(spaced).check_at
        expect plan_of(spaced) == Plan { ..plan, check_at }
        expect plan.check_at <= check_at <= (plan.finish_at else check_at)
        if check_at > plan.check_at { put_off += 1 }
      } else {
        expect spaced.advice == plain.advice
      }

      ticks = if rng.chance(0.2) { 0 } else { rng.below(30) }
      now = plain.now + ticks
      done = plain.done + rng.below(20 * ticks + 1)
      make_call(edit plain, now, done, 20 * seed + step, may_lower_total: true)
      make_call(edit spaced, now, done, 20 * seed + step, may_lower_total: true)
    }
  }

  expect put_off > 2000
}

data Step { ticks: u8, work: u16, total: u16? }

test "whatever is reported, plans fit the time left and each tick is charged once" (
  seed: Int,
  steps: List<Step>,
) {
  var rng = random.new(seed)
  job = random_job(edit rng)
  var controller = Controller(job), bill = 0
  for step in steps {
    expect (controller.advice == :finished) == (controller.done >= controller.total)
    if controller.advice is :run(plan) {
      planned = plan.periods.sum(period => period.changeover + period.ticks)
      expect planned <= max(job.deadline - controller.now, 0)
      expect plan.check_at > controller.now
      bill += job.levels[plan.level].cost * step.ticks
    }

    controller.report(
      controller.now + step.ticks,
      controller.done + step.work,
      step.total.map(n => Int(n)),
    )
    expect controller.spent == bill
  }
}
