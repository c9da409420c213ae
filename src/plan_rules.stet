// What each part of a plan has to be. The planner in plan.stet is proved against these definitions.

part of plan

// `fastest` is the level to escalate to, or none if no level may be the fastest. `gap` is the job's
// least gap.
pub spec fn is_right(advice: Advice, job: Situation, fastest: Size?, gap: Int) -> Bool {
  forecast = forecast_of(advice) else return false
  if advice is :run(plan) and not lists_discards(plan, job, fastest) { return false }
  if (forecast.outlook == :missed) != is_hopeless(job) { return false }

  is_well_formed(forecast, job) and match fastest {
    some(level) => follows_strategy(advice, job, level, gap)
    none => any sprint: Sprint {
      is_soonest(job, sprint) and follows_sprint(advice, job, sprint, gap)
    }
  }
}

// The advice is the same as `plain`, except that a plan's check may be later.
pub spec fn is_put_off(advice: Advice, plain: Advice) -> Bool {
  :run(plan) = advice else return advice == plain
  plain is :run(sooner)
    and plan == Plan { ..sooner, check_at: plan.check_at }
    and plan.check_at >= sooner.check_at
}

pub proof fn gap_only_puts_off(job: Situation, gap: PositiveTicks) {
  claim is_put_off(advice_for(job, gap), advice_for(job, least_gap: 1))
}

pub spec fn forecast_of(advice: Advice) -> Forecast? {
  match advice {
    :run(Plan { outlook, periods, cost, finish_at, .. }) => Forecast {
      outlook,
      periods,
      cost,
      finish_at,
    }
    :wait(Wait { outlook, periods, cost, finish_at, .. }) => Forecast {
      outlook,
      periods,
      cost,
      finish_at,
    }
    :finished => none
  }
}

// The periods come one after another, between two ticks.
pub spec fn Forecast.fits(self, from: Int, to: Int) -> Bool {
  every at, period in @periods {
    period.start >= (if at == 0 { from } else { @periods[at - 1].exact_end() })
      and period.exact_end() <= to
  }
}

// The periods fit the time left, use levels that are back by then, and are priced in full. They do
// all the work, unless the plan is late.
spec fn is_well_formed(forecast: Forecast, job: Situation) -> Bool {
  forecast.fits(job.now, job.deadline())
    and forecast.cost == forecast.periods.sum(period => charge(period, job.speeds))
    and (forecast.outlook == :missed or job.work_to_plan <= work_of(forecast.periods, job.speeds))
    and every period in forecast.periods { is_in_service_for(job, period) }
}

spec fn is_in_service_for(job: Situation, period: Period) -> Bool {
  speed = job.speeds.get(period.level) else return false
  speed.service != :out_indefinitely and period.start >= job.now + speed.due_in()
}

// The advice is to use the level, or if it's out, to wait until the next level is due back.
spec fn begins_with(advice: Advice, job: Situation, level: Size) -> Bool {
  speed = job.speeds.get(level) else return false
  match advice {
    :run(plan) => not speed.is_out()
      and plan.level == level
      and plan.working_from == job.now + speed.changeover_left
      and plan.check_at > job.now
    :wait(wait) => speed.is_out() and job.is_next_due(wait.check_at)
    :finished => false
  }
}

spec fn CheckTiming.comes_at(self, job: Situation, tick: Int) -> Bool {
  @allows(job, tick - job.now) and not @allows(job, tick - job.now + 1)
}

spec fn CheckTiming.allows(self, job: Situation, ticks: Int) -> Bool {
  if @most is some(most) and ticks > most { return false }
  ticks <= @least or (ticks <= @wanted and job.has_none_due_before(job.now + ticks))
}

spec fn lists_discards(plan: Plan, job: Situation, fastest: Size?) -> Bool {
  every level: Size {
    plan.discarded.has(level)
      == (is_outvalued(job, level) and fastest != level and not plan.includes(level))
  }
}

spec fn Plan.includes(self, level: Size) -> Bool {
  @level == level or any period in @periods { period.level == level }
}

spec fn is_outvalued(job: Situation, level: Size) -> Bool {
  speed = job.speeds.get(level) else return false
  rivals = job.speeds.filter(rival => not rival.is_out()).map(rival => rival.offer())
  not speed.is_out() and is_poor_value(speed.offer(), rivals)
}

// The plan is the cheapest safe mix, and its check is as late as it can be.
spec fn follows_strategy(advice: Advice, job: Situation, fastest: Size, gap: Int) -> Bool {
  forecast = forecast_of(advice) else return false
  rescue = job.speeds.get(fastest) else return false
  first = forecast.periods.first() else return false
  if advice is :run(plan) {
    ticks = plan.check_at - job.now
    if not may_go_unchecked(job, fastest, first, gap, ticks) { return false }
    if may_go_unchecked(job, fastest, first, gap, ticks + 1) { return false }
  }

  working_time = job.time_left - rescue.due_in() - rescue.changeover_left
  is_safe = job.work_to_plan <= rescue.pessimistic_pace * working_time
  mix = Mix { first, second: forecast.periods.get(1) }
  forecast.periods.size <= 2
    and is_cheapest(job, fastest, mix)
    and wins_ties(job, fastest, mix)
    and waits_safely(job, fastest, mix)
    and begins_with(advice, job, first.level)
    and forecast.outlook == (if is_safe { :on_track } else { :at_risk })
    and forecast.finish_at is some(finish)
    and finish == (mix.second else first).exact_end()
}

// A check comes by the end of the period. At any level but the fastest, that one could then take
// over with no more done, and finish at its pessimistic pace. Unless it's within the gap, a check
// also comes by the time that any level is due back, and at the fastest, by the end of the window.
spec fn may_go_unchecked(
  job: Situation,
  fastest: Size,
  period: Period,
  gap: Int,
  ticks: Int,
) -> Bool {
  rescue = job.speeds.get(fastest) else return false
  ticks <= period.changeover + period.ticks
    and (ticks <= gap or job.has_none_due_before(job.now + ticks))
    and if period.level == fastest {
      ticks <= gap or ticks <= rescue.changeover_left + rescue.next_estimate_in
    } else {
      job.work_to_plan <= rescue.pessimistic_pace * (job.time_left - ticks - rescue.changeover)
    }
}

// The plan follows the sprint. A level in use is checked as late as it can be.
spec fn follows_sprint(advice: Advice, job: Situation, sprint: Sprint, gap: Int) -> Bool {
  forecast = forecast_of(advice) else return false
  if advice is :run(plan) {
    ticks = plan.check_at - job.now
    if not may_sprint_unchecked(job, sprint, gap, ticks) { return false }
    if may_sprint_unchecked(job, sprint, gap, ticks + 1) { return false }
  }

  begins_with(advice, job, sprint.first())
    and sprint.is_laid_out_as(job, forecast.periods)
    and match sprint.time() {
      some(time) => forecast.outlook == (if time <= job.time_left { :at_risk } else { :missed })
        and forecast.finish_at is some(finish)
        and finish == job.now + time
      none => forecast.outlook == :missed and forecast.finish_at is none
    }
}

// A check comes by the finish, and by a relay's handover. Unless it's within the gap, it also comes
// by the end of the window, and by the time that any level is due back.
spec fn may_sprint_unchecked(job: Situation, sprint: Sprint, gap: Int, ticks: Int) -> Bool {
  speed = job.speeds.get(sprint.first()) else return false
  if sprint.time() is some(time) and ticks > time { return false }
  if sprint is :relay(relay) {
    relief = job.speeds.get(relay.middle else relay.last) else return false
    if ticks > relief.due_in() { return false }
  }

  ticks <= gap
    or (ticks <= speed.changeover_left + speed.next_estimate_in
      and job.has_none_due_before(job.now + ticks))
}
