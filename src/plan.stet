// Turns a situation into what the caller is told: what to do now, and when to check again.

part plan_rules

import ./frontier { is_beaten, is_poor_value }
import ./mix {
  Mix, Period, charge, cost_of, first_tick_is_safe, is_cheapest, waits_are_safe, waits_safely,
  work_of,
}
import ./situation { Situation, Speed }
import ./sprint {
  Sprint, is_hopeless, is_soonest, late_only_if_hopeless, soonest_sprint,
  sprint_in_time_does_the_work,
}
import ./strategy { best_strategy, wins_ties }
import ./units { PositiveTicks }

pub type Outlook =
  | on_track  // Some level could finish in time even at its pessimistic rate.
  | at_risk   // The plan should finish in time, but no level would at its pessimistic rate.
  | missed    // No plan is expected to finish in time, or the deadline has passed.

pub data Plan {
  // The level to use now, as a position in the job's list.
  level: Size,
  // When its changeover ends, which is now if it's already working.
  working_from: Int,
  // The latest safe tick for the next report. It's always in the future.
  check_at: Int,
  outlook: Outlook,
  // The periods from now on, in order. If the deadline will be missed, they stop at the deadline.
  periods: List<Period>,
  // What those periods cost.
  cost: i128,
  // When the job is expected to finish, or none if it never would.
  finish_at: i128?,
  // The levels in service that were passed over because others, alone or mixed, are better value.
  discarded: List<Size>,
}

// A plan that begins by waiting for a level that's out. Its fields mean what a Plan's do.
pub data Wait {
  // The next tick at which any level is due back, or none if none is.
  check_at: Int?,
  outlook: Outlook,
  periods: List<Period>,
  cost: i128,
  finish_at: i128?,
}

pub type Advice = run(Plan) | wait(Wait) | finished

// What a Plan and a Wait have in common.
pub data Forecast { outlook: Outlook, periods: List<Period>, cost: i128, finish_at: i128? }

// The ticks until a plan's check. It comes after `wanted`, or when any level is due back if that's
// sooner. But it's put off until `least` have passed, and above all, never comes after `most`.
data CheckTiming { wanted: Int, least: PositiveTicks, most: i128? }

// The least gap isn't part of the situation, so that it can't affect the choice of a plan.
pub fn advice_for(job: Situation, least_gap: PositiveTicks = 1) -> Advice {
  claim is_right(result, job, best_strategy(job)?.fastest, least_gap)
  claim never panics except ["deep recursion"]
  claim terminates

  match best_strategy(job) {
    some(best) => strategy_advice(job, best.fastest, best.mix, least_gap)
    none => sprint_advice(job, least_gap)
  }
}

fn strategy_advice(job: Situation, fastest: Size, mix: Mix, least_gap: PositiveTicks) -> Advice {
  proved require is_cheapest(job, fastest, mix) and wins_ties(job, fastest, mix)
  proved require job.may_be_fastest(job.speeds[fastest])
  claim is_right(result, job, fastest, least_gap)
  claim never panics

  rescue = job.speeds[fastest]
  proof first_tick_is_safe(job, fastest, mix)
  proof waits_are_safe(job, fastest, mix)
  length = mix.first.length()
  timing = if mix.first.level == fastest {
    CheckTiming { wanted: time_to_next_estimate(rescue), least: least_gap, most: length }
  } else {
    // However long the gap, the fastest level has to be left time to take over.
    slack =
      job.slack(rescue) else panic("a safe mix only starts at a slower level if there's slack")
    CheckTiming { wanted: length, least: least_gap, most: min(length, slack) }
  }

  forecast = Forecast {
    outlook: if job.safely_finishes(rescue) { :on_track } else { :at_risk },
    periods: mix.periods(),
    cost: mix.cost(job.speeds),
    finish_at: (mix.second else mix.first).end(),
  }

  prove forecast.periods.first() == mix.first and forecast.periods.get(1) == mix.second
  prove every ticks: Int {
    may_go_unchecked(job, fastest, mix.first, least_gap, ticks) == timing.allows(job, ticks)
  }

  advise(job, forecast, mix.first.level, timing, fastest)
}

// With no level to count on, the job still has to be done, so it's finished as soon as it can be.
fn sprint_advice(job: Situation, least_gap: PositiveTicks) -> Advice {
  claim is_right(result, job, none, least_gap)
  claim never panics

  sprint = soonest_sprint(job)
  proof late_only_if_hopeless(job, sprint)
  periods = sprint.periods(job)
  proof sprint_in_time_does_the_work(job, sprint, periods)
  forecast = Forecast {
    outlook: if sprint.time() is some(time) and time <= job.time_left { :at_risk } else { :missed },
    periods,
    cost: periods.sum(period => cost_of(period, job.speeds)),
    finish_at: sprint.time().map(time => job.now + time),
  }

  timing = CheckTiming {
    wanted: time_to_next_estimate(job.speeds[sprint.first()]),
    least: least_gap,
    most: sprint.time_at_first(job),
  }

  advise(job, forecast, sprint.first(), timing, fastest: none)
}

// Says to use the plan's first level until its check, or to wait if it's out.
fn advise(
  job: Situation,
  take forecast: Forecast,
  level: Size,
  timing: CheckTiming,
  fastest: Size?,
) -> Advice {
  proved require level < job.speeds.size and (timing.most else 1) > 0
  claim forecast_of(result) == old forecast and begins_with(result, job, level)
  claim if result is :run(plan) {
    lists_discards(plan, job, fastest) and timing.comes_at(job, plan.check_at)
  }

  Forecast { outlook, periods, cost, finish_at } = take forecast
  speed = job.speeds[level]
  if speed.is_out() {
    return :wait(Wait { check_at: job.next_due(), outlook, periods, cost, finish_at })
  }

  discarded =
    beaten_levels(job, except: periods.map(period => period.level) + [level, fastest else level])
  :run(Plan {
    level,
    working_from: job.now + speed.changeover_left,
    check_at: timing.tick(job),
    outlook,
    periods,
    cost,
    finish_at,
    discarded,
  })
}

fn CheckTiming.tick(self, job: Situation) -> Int {
  claim @comes_at(job, result)

  wanted = min(job.now + @wanted, job.next_due() else job.now + @wanted)
  put_off = max(wanted, job.now + @least)
  if @most is some(most) { Int(min(put_off, job.now + most)) } else { put_off }
}

// At full effort there's nothing left to escalate to, so the reason to check is a new estimate,
// which may show that the deadline will be missed, or that it's safe to slow down.
fn time_to_next_estimate(speed: Speed) -> Int { speed.changeover_left + speed.next_estimate_in }

fn beaten_levels(job: Situation, except: [Size]) -> List<Size> {
  claim every level: Size {
    result.has(level) == (is_outvalued(job, level) and not except.has(level))
  }

  offers = job.speeds.filter(speed => not speed.is_out()).map(speed => speed.offer())
  var levels = List<Size>()
  for level, speed in job.speeds {
    invariant every other: Size {
      levels.has(other) == (other < level and is_outvalued(job, other) and not except.has(other))
    }

    if speed.is_out() or except.has(level) { continue }
    if is_beaten(speed.offer(), offers) { levels.push(level) }
  }

  levels
}
