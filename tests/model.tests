// Compares the public interface with a plain model that's written from README.md, and goes a tick
// at a time. The model follows the controller's choice of level, which src/mix.tests checks.

import effort { Controller, Job, Level, Outlook, Plan, Rate }
import random

// Rates are rounded down to this fraction of a unit a tick.
const parts: i128 = 604_800_000_000_000_000_000

fn shown(rate: i128) -> F64 {
  (F64(rate / 10.pow(12)) + F64(rate % 10.pow(12)) / 1e12) / 604_800_000.0
}

// The rate in every window so far, and the progress in the one that's open.
data History { rates: List<i128>, work: Int = 0, ticks: Int = 0 }

data Model {
  job: Job,
  histories: List<History>,
  now: Int,
  done: Int,
  total: Int,
  spent: Int = 0,
  // The level that the last whole tick was spent at.
  level: Size?,
  working_from: Int,
  advised: Size? = none,
}

fn listed_history(level: Level) -> History {
  History { rates: [level.rate.work * parts / level.rate.ticks] }
}

fn Model.new(job: Job) -> Model {
  Model {
    job,
    histories: job.levels.map(listed_history),
    now: job.start,
    done: job.done,
    total: job.total,
    level: job.running,
    working_from: job.start,
  }
}

fn Model.report(edit self, now: Int, done: Int, total: Int) {
  if now > @now {
    if @advised is some(level) { @working_from = @ready_at(level) }
    @level = @advised
  }

  if @level is some(level) {
    var worked = 0
    for tick in @now..now {
      @spent += @job.levels[level].cost
      if tick >= @working_from { worked += 1 }
    }

    has_started = worked > 0 or @now >= @working_from
    if has_started and done < total { @histories[level].add(done - @done, worked, @job.window) }
  }

  @now = now
  @done = done
  @total = total
}

fn History.add(edit self, work: Int, ticks: Int, window: Int) {
  @work += work
  @ticks += ticks
  for _ in 0..@ticks / window { @rates.push(@work * parts / @ticks) }
  if @ticks >= window { self = History { rates: @rates } }
}

fn Model.expected(self, level: Int) -> i128 {
  recent = @histories[level].rates.last_items(4)
  recent.sum() / recent.size
}

fn Model.pessimistic(self, level: Int) -> i128 {
  @histories[level].rates.last_items(4).sorted()[0] * (100 - @job.margin_percent) / 100
}

fn Model.ready_at(self, level: Size) -> Int {
  if @level == level { max(@working_from, @now) } else { @now + @job.levels[level].changeover }
}

fn Model.is_in_time(self, rate: i128, from: Int) -> Bool {
  rate * (@job.deadline - from) >= (@total - @done) * parts
}

fn Model.is_safe(self, level: Size) -> Bool { @is_in_time(@pessimistic(level), @ready_at(level)) }

fn Model.timely_levels(self) -> List<Size> {
  List
    .filled_by(@job.levels.size, level => Size(level))
    .filter(level => @is_in_time(@expected(level), @ready_at(level)))
}

// There's more than one only if they tie.
fn Model.fastest_levels(self) -> List<Size> {
  safe = @timely_levels().filter(level => @is_safe(level))
  choices = if safe.is_empty() { @timely_levels() } else { safe }
  choices.filter(level => choices.all(other => @expected(other) <= @expected(level)))
}

fn Model.outlook(self) -> Outlook {
  timely = @timely_levels()
  if timely.is_empty() { return :missed }
  if timely.any(level => @is_safe(level)) { :on_track } else { :at_risk }
}

fn Model.check_plan(self, plan: Plan) {
  expect plan.outlook == @outlook() and plan.working_from == @ready_at(plan.level)
  expect plan.cost == plan.periods.sum(period => @job.levels[period.level].cost * period.length())

  window_end = plan.working_from + @job.window - @histories[plan.level].ticks
  if plan.outlook == :missed {
    expect plan.check_at == min(plan.finish_at else window_end, window_end)
    return
  }

  work = plan.periods.sum(period => @expected(period.level) * period.ticks)
  finish = @now + plan.periods.sum(period => period.length())
  expect work >= (@total - @done) * parts and plan.finish_at == finish and finish <= @job.deadline
  expect any fastest in @fastest_levels() {
    plan.check_at == @latest_check(plan, fastest, window_end)
  }
}

fn Model.latest_check(self, plan: Plan, fastest: Size, window_end: Int) -> Int {
  period_end = plan.working_from + plan.periods[0].ticks
  if plan.level == fastest { return min(period_end, window_end) }
  for tick in reverse @now..=period_end {
    if @is_in_time(@pessimistic(fastest), tick + @job.levels[fastest].changeover) { return tick }
  }

  @now
}

fn Model.check_and_follow(edit self, controller: Controller) {
  expect controller.spent == @spent and controller.rates().size == @job.levels.size
  for level, rate in controller.rates() {
    expect rate.expected == shown(@expected(level))
    expect rate.pessimistic == shown(@pessimistic(level))
  }

  expect (controller.advice == :finished) == (@done >= @total)
  if controller.advice is :run(plan) {
    expect plan.check_at > @now
    @check_plan(plan)
    @advised = plan.level
  } else {
    @advised = none
  }
}

// The levels are in no order, and often tie.
fn random_job(edit rng: random.Rng) -> Job {
  levels = List.filled_by(1 + rng.below(6), level => Level {
    name: "{level}",
    rate: Rate { work: 1 + rng.below(12), ticks: if rng.chance(0.7) { 1 } else { 11 } },
    cost: rng.below(30),
    changeover: if rng.chance(0.4) { 0 } else { rng.below(15) },
  })

  Job {
    levels,
    total: rng.below(2000),
    deadline: rng.below(600),
    window: 12 + rng.below(8),
    margin_percent: rng.below(101),
    start: rng.below(50),
    done: rng.below(100),
    running: if rng.chance(0.5) { rng.below(levels.size) } else { none },
  }
}

test "through reports, stalls, new totals and resets, the controller agrees with the model" {
  has_busy_ticks = each(false, true)
  var outlooks = Set<Outlook>()
  for seed in 0..1000 {
    var rng = random.new(seed)
    job = random_job(edit rng)
    var controller = Controller(job), model = Model(job)
    for _ in 0..30 {
      model.check_and_follow(controller)
      if controller.advice is :run(plan) { outlooks.add(plan.outlook) }
      var ticks = rng.below(if rng.chance(0.8) { 10 } else { 100 })
      if has_busy_ticks and rng.chance(0.6) { ticks = 0 }
      done = model.done + if rng.chance(0.3) { 0 } else { rng.below(10 * ticks + 3) }
      if rng.chance(0.1) {
        level = rng.below(job.levels.size)
        controller.reset_rate(level, model.now + ticks, done)
        model.report(model.now + ticks, done, model.total)
        model.histories[level] = listed_history(job.levels[level])
        continue
      }

      total = if rng.chance(0.1) { rng.below(3000) } else { model.total }
      controller.report(model.now + ticks, done, total)
      model.report(model.now + ticks, done, total)
    }
  }

  expect outlooks.size == Outlook.all.size
}
