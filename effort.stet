// Chooses the cheapest mix of speeds that should finish a job on time, relearning each speed's real
// rate and escalating when progress falls behind.
//
// The controller has no clock and runs nothing. The caller follows its advice and reports progress.
// Each call checks the report, records it (src/recording.stet), and plans afresh from the job's
// situation (src/translation.stet and src/plan.stet).

pub module

part src/accounts, src/gaps, src/promises, src/recording, src/translation, src/proofs/effort

import ./src/estimate { Estimate }
import ./src/learner { Learner, Measurement }
import ./src/mix
import ./src/plan as planning
import ./src/situation { Service, Situation, Speed }
import ./src/sprint
import ./src/strategy
import ./src/units {
  GrainSize, grain_size_for, parts_per_tick, to_grains, to_parts, to_units, work_to_plan,
}

pub type Ticks = units.Ticks
pub type PositiveTicks = units.PositiveTicks
pub type Work = units.Work
pub type Cost = units.Cost
pub type Percent = units.Percent
pub type Rate = units.Rate
pub type Period = mix.Period
pub type Outlook = planning.Outlook
pub type Plan = planning.Plan
pub type Wait = planning.Wait
pub type Advice = planning.Advice

pub data Level {
  name: Text,
  // A first guess, which is replaced by what's learned.
  rate: Rate,
  // The cost of each tick, including those of the changeover.
  cost: Cost,
  // The ticks without progress that it takes to start this level, or to change to it.
  changeover: Ticks = 0,
}

pub data Job {
  levels: List<Level>,
  total: Work,
  // The tick by which the work has to be done.
  deadline: Ticks,
  // How much working time to measure a rate over. The slowest level should do several units in it.
  window: PositiveTicks,
  // How far a pessimistic rate is below the slowest recent window.
  margin_percent: Percent = 20,
  // How long to leave between a report and a plan's check. A check still comes sooner if the plan
  // finishes or leaves its level, or if the fastest level couldn't take over any later.
  least_gap: PositiveTicks = 1,
  start: Ticks = 0,
  // For a job that's already under way at the start, its progress and the level that's running.
  done: Work = 0,
  running: Size? = none,
}

// What has been learned about a level, in units of work per tick.
pub data LearnedRate { expected: F64, pessimistic: F64 }

// A level that's out of service, and the tick at which it's due back, if it has one.
pub data Outage { level: Size, due: Ticks? }

pub type JobError = no_levels | no_such_level(Size) | window_too_short(Text)

JobError is Shown {
  fn text(self) -> Text {
    match self {
      :no_levels => "a job needs at least one level"
      :no_such_level(level) => "the job has no level {level}"
      :window_too_short(name) => "the window is too short for level {name} to do a unit of work"
    }
  }
}

pub type ReportError = time_went_back | progress_went_back

ReportError is Shown {
  fn text(self) -> Text {
    match self {
      :time_went_back => "the report is earlier than the last one"
      :progress_went_back => "the report has less work done than the last one"
    }
  }
}

pub type OutageError = unknown_level(Size) | due_not_in_future | since_out_of_range

OutageError is Shown {
  fn text(self) -> Text {
    match self {
      :unknown_level(level) => "the job has no level {level}"
      :due_not_in_future => "the due tick isn't in the future"
      :since_out_of_range => "the outage's beginning is before the last report or after now"
    }
  }
}

pub type Controller {
  pub readonly levels: List<Level>,
  pub readonly deadline: Ticks,
  margin_percent: Percent,
  least_gap: PositiveTicks,
  learner: Learner,
  // The tick from which each level is in service, or none if it's out with no due tick.
  back_at: List<Ticks?>,
  // As it was when this tick began. The advice takes its place only once a tick has passed.
  running: Running?,
  // These are as of the latest report.
  pub readonly now: Ticks,
  pub readonly done: Work,
  pub readonly total: Work,
  pub readonly spent: i128,
  pub readonly advice: Advice,
} where levels.size > 0 and learner.estimates.size == levels.size and back_at.size == levels.size
  claim @is_consistent()
  claim every pub method {
    if (old self).keeps_promises() { @keeps_promises() }
  }
  claim every pub method { @has_terms_of(old self) }

// Starts a job. Its first advice is ready at once, and may already be that it will be late.
pub fn Controller.new(job: Job) -> Controller fails JobError {
  claim succeeds == job.makes_sense()
  claim if succeeds { result.starts(job) and result.keeps_promises() }
  claim if succeeds {
    result.running == job.running_at_start() and result.advises_best()
  }

  claim never panics except ["deep recursion"]
  claim terminates

  if job.problem() is some(problem) { fail problem }

  var controller = Controller {
    levels: job.levels,
    deadline: job.deadline,
    margin_percent: job.margin_percent,
    least_gap: job.least_gap,
    learner: Learner(job.levels.map(level => Estimate.new(level.rate, job.window))),
    back_at: List<Ticks?>.filled(job.levels.size, job.start),
    running: job.running.map(level => Running { level, changeover_left: 0 }),
    now: job.start,
    done: job.done,
    total: job.total,
    spent: 0,
    advice: :finished,
  }

  controller.replan()
  controller
}

fn Job.problem(self) -> JobError? {
  if @levels.is_empty() { return :no_levels }
  if @running is some(level) and level >= @levels.size { return :no_such_level(level) }

  // A level that can't finish a unit in a window would seem to have stalled, and be abandoned.
  too_slow = try @levels.first_where(level => i128(level.rate.work) * @window < level.rate.ticks)
  :window_too_short(too_slow.name)
}

// Reports all the work that's done so far, and the job's new total if that has changed. It assumes
// that the last advice was followed from when it was given until now. So advice that's replaced
// within its own tick was never followed.
pub fn Controller.report(edit self, now: Ticks, done: Work, total: Work? = none) fails ReportError {
  claim fails == (now < old @now or done < old @done)
  claim if fails { identical(self, old self) } else { @keeps_promises() }
  claim if succeeds {
    @now == now and @done == done and @total == (total else old @total)
  }

  claim if succeeds { @running == (old self).running_at(now) and @advises_best() }
  claim if succeeds and (old self).keeps_promises() {
    @accounts_for_advice(old self, until: now, reset: none)
  }

  claim if old @advice == :finished { @spent == old @spent }
  claim if (old @advice) is :wait(_) and now > old @now {
    @spent == old @spent and @learner.estimates == old @learner.estimates
  }

  claim @back_at == old @back_at
  claim never panics except ["deep recursion"]
  claim terminates

  @check_report(now, done)

  @record(now, done, total else @total)
  @replan()
}

// Reports progress, and then goes back to a level's listed rate. A level that seems slow isn't
// used, and so isn't measured again, so call this when whatever held it back has been fixed.
pub fn Controller.reset_rate(edit self, level: Size, now: Ticks, done: Work) fails ReportError {
  require level < @levels.size
  claim fails == (now < old @now or done < old @done)
  claim if fails { identical(self, old self) } else { @keeps_promises() }
  claim if succeeds { @now == now and @done == done and @total == old @total }
  claim if succeeds { @running == (old self).running_at(now) and @advises_best() }
  claim if succeeds and (old self).keeps_promises() {
    @accounts_for_advice(old self, until: now, reset: level)
  }

  claim @back_at == old @back_at
  claim if succeeds {
    @learner.estimates[level].is_fresh(@levels[level].rate, old @learner.estimates[level].window)
  }

  claim never panics except ["deep recursion"]
  claim terminates

  @check_report(now, done)

  @record(now, done, @total)
  @learner.reset(level, @levels[level].rate)
  @replan()
}

// Reports progress, and then takes levels out of service until `due`, or until they're brought
// back. That replaces any due tick that they had. `since` is when the outage began. If it stopped
// the advised level, the progress counts as done by then, and the ticks after it count for
// nothing.
pub fn Controller.take_out(
  edit self,
  levels: [Size],
  now: Ticks,
  done: Work,
  due: Ticks? = none,
  since: Ticks? = none,
) fails ReportError | OutageError {
  spec stopped = (old self).stops_at(levels, now, since)

  claim succeeds
    == ((old self).accepts(levels, now, done)
      and (due else now + 1) > now
      and old @now <= (since else now) <= now)
  claim if fails { identical(self, old self) } else { @keeps_promises() }
  claim if succeeds { @now == now and @done == done and @total == old @total }
  claim if succeeds { @has_set_back_at(old self, levels, due) and @advises_best() }
  claim if succeeds {
    @running == if stopped < now { none } else { (old self).running_at(now) }
  }

  claim if succeeds and (old self).keeps_promises() {
    @accounts_for_advice(old self, until: stopped, reset: none)
  }

  claim never panics except ["deep recursion"]
  claim terminates

  @check_report(now, done)
  @check_levels(levels)
  if due is some(tick) and tick <= now { fail OutageError.due_not_in_future }
  began = since else now
  if not (@now <= began <= now) { fail OutageError.since_out_of_range }

  broke_down = began < now and @advice is :run(plan) and levels.has(plan.level)
  @record(now, done, @total, broke_down_at: if broke_down { began } else { none })
  for level in levels { @back_at[level] = due }
  @replan()
}

// Reports progress, and then puts levels back in service at once.
pub fn Controller.bring_back(edit self, levels: [Size], now: Ticks, done: Work)
    fails ReportError | OutageError {
  claim succeeds == (old self).accepts(levels, now, done)
  claim if fails { identical(self, old self) } else { @keeps_promises() }
  claim if succeeds { @now == now and @done == done and @total == old @total }
  claim if succeeds { @has_set_back_at(old self, levels, now) and @advises_best() }
  claim if succeeds { @running == (old self).running_at(now) }
  claim if succeeds and (old self).keeps_promises() {
    @accounts_for_advice(old self, until: now, reset: none)
  }

  claim never panics except ["deep recursion"]
  claim terminates

  @check_report(now, done)
  @check_levels(levels)

  @record(now, done, @total)
  for level in levels { @back_at[level] = now }
  @replan()
}

// The levels that are out as of the latest report, in the order that they were listed.
pub fn Controller.outages(self) -> List<Outage> {
  claim every outage: Outage { result.has(outage) == @has_outage(outage) }
  claim never panics

  var outages = List<Outage>()
  for level, due in @back_at {
    invariant every outage: Outage {
      outages.has(outage) == (outage.level < level and @has_outage(outage))
    }

    if @service(level) != :in_service { outages.push(Outage { level, due }) }
  }

  outages
}

// What has been learned about each level, in the order that they were listed.
pub fn Controller.rates(self) -> List<LearnedRate> {
  claim never panics

  @learner.estimates.map(estimate => LearnedRate {
    expected: to_units(estimate.expected().parts),
    pessimistic: to_units(estimate.pessimistic(@margin_percent)),
  })
}

fn Controller.check_report(self, now: Ticks, done: Work) fails ReportError {
  if now < @now { fail :time_went_back }
  if done < @done { fail :progress_went_back }
}

fn Controller.check_levels(self, levels: [Size]) fails OutageError {
  if levels.first_where(level => level >= @levels.size) is some(unknown) {
    fail :unknown_level(unknown)
  }
}

fn Controller.replan(edit self) {
  claim @keeps_promises()
  claim @advises_best()
  claim identical(self, Controller { ..old self, advice: @advice })

  if @done >= @total {
    @advice = :finished
    return
  }

  job = @situation()
  @advice = planning.advice_for(job, @least_gap)
  proof advice_carries_over(self, job, @advice, strategy.best_strategy(job)?.fastest)
}
