// Compares the public interface with a plain model that's written from README.md, and goes a tick
// at a time. The model follows the controller's choice of level, which src/mix.tests and
// src/sprint.tests check.

import effort { Controller, Job, Level, Outage, Outlook, Period, Plan, Rate, Ticks, Wait }
import random

// Rates are shown rounded down to this fraction of a unit a tick. The model plans with them rounded
// up, which for jobs as small as these gives the same answers as exact fractions.
const parts: i128 = 604_800_000_000_000_000_000

fn divided(amount: i128, by: i128, rounding: Round) -> i128 {
  amount.div_round(by, rounding) else panic("can't divide by {by}")
}

fn shown(rate: i128) -> F64 {
  (F64(rate / 10.pow(12)) + F64(rate % 10.pow(12)) / 1e12) / 604_800_000.0
}

// The work that a level did between one tick with reports and the next.
data Stretch { work: Int, ticks: Int }

// The rate in every window so far, and the progress in the one that's open.
data History { rates: List<Rate>, work: Int = 0, ticks: Int = 0 }

data Model {
  job: Job,
  // For each level, since its rate was last reset.
  stretches: List<List<Stretch>>,
  now: Int,
  done: Int,
  total: Int,
  spent: Int = 0,
  // The level that the last whole tick was spent at.
  level: Size?,
  working_from: Int,
  advised: Size? = none,
  // The level whose last stretch was measured by this tick's first call.
  measured: Size? = none,
  outages: List<Outage> = [],
}

fn Model.new(job: Job) -> Model {
  Model {
    job,
    stretches: job.levels.map(_ => List<Stretch>()),
    now: job.start,
    done: job.done,
    total: job.total,
    level: job.running,
    working_from: job.start,
  }
}

fn Model.report(edit self, now: Int, done: Int, total: Int) {
  if now > @now {
    if @advised is some(level) { @working_from = @ready_at(level) }
    @level = @advised
    @measured = none
  }

  if @level is some(level) {
    var worked = 0
    for tick in @now..now {
      @spent += @job.levels[level].cost
      if tick >= @working_from { worked += 1 }
    }

    if worked > 0 and done < total {
      @stretches[level].push(Stretch { work: 0, ticks: worked })
      @measured = level
    }
  }

  if @measured is some(level) and done < total {
    edit stretches = @stretches[level]
    stretches[stretches.size - 1].work += done - @done
  }

  @now = now
  @done = done
  @total = total
  @outages.retain(outage => (outage.due else now + 1) > now)
}

fn Model.take_out(edit self, levels: [Size], now: Int, done: Int, due: Ticks?, since: Ticks?) {
  if since is some(began) and began < now and @advised is some(level) and levels.has(level) {
    @measured = none
    @report(began, done, @total)
    @level = none
    @now = now
  }

  @bring_back(levels, now, done)
  for level in levels { @outages.push_unique(Outage { level, due }) }
}

fn Model.bring_back(edit self, levels: [Size], now: Int, done: Int) {
  @report(now, done, @total)
  @outages.retain(outage => not levels.has(outage.level))
}

fn Model.reset_rate(edit self, level: Size, now: Int, done: Int) {
  @report(now, done, @total)
  @stretches[level].clear()
  if @measured == level { @measured = none }
}

fn Model.history(self, level: Int) -> History {
  var history = History { rates: [@job.levels[level].rate] }
  for stretch in @stretches[level] { history.add(stretch.work, stretch.ticks, @job.window) }
  history
}

fn History.add(edit self, work: Int, ticks: Int, window: Int) {
  @work += work
  @ticks += ticks
  for _ in 0..@ticks / window { @rates.push(Rate { work: @work, ticks: @ticks }) }
  if @ticks >= window { self = History { rates: @rates } }
}

fn Model.expected(self, level: Int, rounding: Round = :ceiling) -> i128 {
  recent = copy @history(level).rates.last_items(4)
  var common_ticks: i128 = 1
  for rate in recent { common_ticks *= rate.ticks }
  work = recent.sum(rate => rate.work * common_ticks / rate.ticks)
  divided(work * parts, common_ticks * recent.size, rounding)
}

fn Model.pessimistic(self, level: Int, rounding: Round = :ceiling) -> i128 {
  recent = @history(level).rates
    .last_items(4)
    .map(rate => divided(rate.work * parts, rate.ticks, rounding))
  divided(recent.sorted()[0] * (100 - @job.margin_percent), 100, rounding)
}

fn Model.is_out(self, level: Size) -> Bool { @outages.any(outage => outage.level == level) }

// Those that are in service, or due back.
fn Model.plannable_levels(self) -> List<Size> {
  List
    .filled_by(@job.levels.size, level => Size(level))
    .filter(level => not @outages.has(Outage { level, due: none }))
}

fn Model.back_at(self, level: Size) -> Int {
  outage = @outages.first_where(outage => outage.level == level) else return @now
  outage.due else panic("level {level} isn't due back")
}

fn Model.next_due(self) -> Int? { Int(try @outages.filter_map(outage => outage.due).min()) }

fn Model.by_next_due(self, tick: i128) -> i128 { min(tick, @next_due() else tick) }

fn Model.ready_at(self, level: Size) -> Int {
  if @level == level and not @is_out(level) { return max(@working_from, @now) }
  @back_at(level) + @job.levels[level].changeover
}

fn Model.is_in_time(self, rate: i128, from: Int) -> Bool {
  rate * (@job.deadline - from) >= (@total - @done) * parts
}

fn Model.is_safe(self, level: Size) -> Bool { @is_in_time(@pessimistic(level), @ready_at(level)) }

// There's more than one only if they tie.
fn Model.fastest_levels(self) -> List<Size> {
  in_time = @plannable_levels().filter(level => @is_in_time(@expected(level), @ready_at(level)))
  safe = in_time.filter(level => @is_safe(level))
  choices = if safe.is_empty() { in_time.filter(level => not @is_out(level)) } else { safe }
  choices.filter(level => choices.all(other => @expected(other) <= @expected(level)))
}

// For each level until the next is due back, and then the last. It's none if one would do no work.
fn Model.finish_with(self, levels: [Size]) -> i128? {
  var left = (@total - @done) * parts
  for at in 1..levels.size {
    work = @expected(levels[at - 1]) * (@back_at(levels[at]) - @ready_at(levels[at - 1]))
    if work <= 0 or work >= left { return none }
    left -= work
  }

  last = levels[levels.size - 1]
  if @expected(last) == 0 { return none }
  @ready_at(last) + (left - 1) / @expected(last) + 1
}

// The orders of levels that a plan with no fastest may use, if it begins with `first`.
fn Model.sprints_from(self, first: Size) -> List<List<Size>> {
  reliefs = @plannable_levels().filter(level => @is_out(level))
  var sprints: List<List<Size>> = [[first]]
  for second in reliefs {
    sprints.push([first, second])
    if @is_out(first) { continue }
    for third in reliefs { sprints.push([first, second, third]) }
  }

  sprints
}

fn Model.soonest_finish(self) -> i128? {
  sprints = @plannable_levels().flat_map(first => @sprints_from(first))
  sprints.filter_map(levels => @finish_with(levels)).min()
}

// When a plan with no fastest level finishes or leaves its level. There's more than one such tick
// only if relays tie.
fn Model.leaving_ticks(self, level: Size, finish: i128) -> List<i128> {
  soonest = @sprints_from(level).filter(levels => @finish_with(levels) == finish)
  soonest
    .filter(levels => soonest.all(other => levels.size <= other.size))
    .map(levels => if levels.size == 1 { finish } else { i128(@back_at(levels[1])) })
}

// A check that would come sooner than the gap is put off, but never past the limit.
fn Model.put_off(self, check: i128, limit: i128?) -> i128 {
  gap_end = @now + @job.least_gap
  if check >= gap_end { check } else { min(gap_end, limit else gap_end) }
}

fn Model.outlook(self) -> Outlook {
  if @plannable_levels().any(level => @is_safe(level)) { return :on_track }
  if @soonest_finish() is some(tick) and tick <= @job.deadline { :at_risk } else { :missed }
}

fn Model.check_forecast(self, outlook: Outlook, periods: [Period], cost: i128, finish_at: i128?) {
  expect outlook == @outlook()
  expect cost == periods.sum(period => @job.levels[period.level].cost * period.length())
  if @fastest_levels().is_empty() { expect finish_at == @soonest_finish() }

  var end = @now
  for period in periods {
    expect period.start == max(end, @back_at(period.level))
    end = period.start + period.length()
    expect end <= @job.deadline
  }

  work = periods.sum(period => @expected(period.level) * period.ticks)
  if outlook != :missed { expect work >= (@total - @done) * parts and finish_at == end }
}

fn Model.check_wait(self, wait: Wait) {
  @check_forecast(wait.outlook, wait.periods, wait.cost, wait.finish_at)
  expect wait.check_at == @next_due() and wait.periods.all(period => period.start > @now)
  if wait.finish_at is none {
    expect @outages.size == @job.levels.size and wait.periods.is_empty()
  }
}

fn Model.check_plan(self, plan: Plan) {
  @check_forecast(plan.outlook, plan.periods, plan.cost, plan.finish_at)
  expect not @is_out(plan.level) and plan.working_from == @ready_at(plan.level)

  window_end = plan.working_from + @job.window - @history(plan.level).ticks
  if @fastest_levels().is_empty() {
    check = @by_next_due(min(plan.finish_at else window_end, window_end))
    if plan.finish_at is some(finish) {
      expect @leaving_ticks(plan.level, finish).any(tick => plan.check_at == @put_off(check, tick))
    } else {
      expect plan.check_at == @put_off(check, limit: none)
    }

    return
  }

  expect @fastest_levels().any(fastest => {
    latest = @latest_check(plan, fastest)
    check = @by_next_due(if plan.level == fastest { min(latest, window_end) } else { latest })
    plan.check_at == @put_off(check, latest)
  })
}

fn Model.latest_check(self, plan: Plan, fastest: Size) -> Int {
  period_end = plan.working_from + plan.periods[0].ticks
  if plan.level == fastest { return period_end }
  for tick in reverse @now..=period_end {
    ready_at = max(tick, @back_at(fastest)) + @job.levels[fastest].changeover
    if @is_in_time(@pessimistic(fastest), ready_at) { return tick }
  }

  @now
}

fn Model.check_and_follow(edit self, controller: Controller) {
  expect controller.spent == @spent and controller.rates().size == @job.levels.size
  for level, rate in controller.rates() {
    expect rate.expected == shown(@expected(level, :floor))
    expect rate.pessimistic == shown(@pessimistic(level, :floor))
  }

  expect controller.outages() == @outages.sorted_by(outage => outage.level)
  expect (controller.advice == :finished) == (@done >= @total)
  if controller.advice is :run(plan) {
    expect plan.check_at > @now
    @check_plan(plan)
    @advised = plan.level
  } else {
    if controller.advice is :wait(wait) { @check_wait(wait) }
    @advised = none
  }
}

// The levels are in no order, and often tie.
fn unordered_job(edit rng: random.Rng) -> Job {
  levels = List.filled_by(1 + rng.below(6), level => Level {
    name: "{level}",
    rate: Rate { work: 1 + rng.below(12), ticks: if rng.chance(0.7) { 1 } else { 11 } },
    cost: rng.below(30),
    changeover: if rng.chance(0.4) { 0 } else { rng.below(15) },
  })

  Job {
    levels,
    total: rng.below(2000),
    deadline: rng.below(600),
    window: 12 + rng.below(8),
    margin_percent: rng.below(101),
    start: rng.below(50),
    done: rng.below(100),
    running: if rng.chance(0.5) { rng.below(levels.size) } else { none },
  }
}

fn change_service(
  edit controller: Controller,
  edit model: Model,
  ticks: Int,
  done: Int,
  edit rng: random.Rng,
) {
  levels = List.filled_by(1 + rng.below(3), _ => Size(rng.below(model.job.levels.size)))
  now = model.now + ticks
  if rng.chance(0.3) {
    controller.bring_back(levels, now, done)
    model.bring_back(levels, now, done)
    return
  }

  longest = if rng.chance(0.5) { 10 } else { 300 }
  due: Ticks? = if rng.chance(0.8) { now + 1 + rng.below(longest) } else { none }
  since: Ticks? = if rng.chance(0.5) { now - rng.below(ticks + 1) } else { none }
  controller.take_out(levels, now, done, due, since)
  model.take_out(levels, now, done, due, since)
}

test "through reports, stalls, new totals, resets and outages, the model agrees" {
  has_outages = each(false, true)
  has_busy_ticks = each(false, true)
  has_gap = each(false, true)
  var outlooks = Set<Outlook>()
  for seed in 0..1000 {
    var rng = random.new(seed)
    var job = unordered_job(edit rng)
    if has_gap {
      job.least_gap = 1 + rng.below(if rng.chance(0.5) { 40 } else { 1000 })
    }

    var controller = Controller(job), model = Model(job)
    for _ in 0..30 {
      model.check_and_follow(controller)
      if controller.advice is :run(plan) { outlooks.add(plan.outlook) }
      var ticks = rng.below(if rng.chance(0.8) { 10 } else { 100 })
      if has_busy_ticks and rng.chance(0.6) { ticks = 0 }
      done = model.done + if rng.chance(0.3) { 0 } else { rng.below(10 * ticks + 3) }
      if has_outages and rng.chance(0.4) {
        change_service(edit controller, edit model, ticks, done, edit rng)
        continue
      }

      if rng.chance(0.1) {
        level = rng.below(job.levels.size)
        controller.reset_rate(level, model.now + ticks, done)
        model.reset_rate(level, model.now + ticks, done)
        continue
      }

      total = if rng.chance(0.1) { rng.below(3000) } else { model.total }
      controller.report(model.now + ticks, done, total)
      model.report(model.now + ticks, done, total)
    }
  }

  expect outlooks.size == Outlook.all.size
}
