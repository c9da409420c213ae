// What each part of a plan has to be. The planner in plan.stet is proved against these definitions.

part of plan

// `fastest` is the level to escalate to, or none if no level is expected to meet the deadline.
pub spec fn is_right(plan: Plan, job: Situation, fastest: Size?) -> Bool {
  is_well_formed(plan, job) and lists_discards(plan, job, fastest) and match fastest {
    some(level) => is_timely(plan, job, level)
    none => is_late(plan, job)
  }
}

pub spec fn Plan.length(self) -> Int { @periods.sum(period => period.changeover + period.ticks) }

// The plan can be acted on, fits the time left and is priced in full.
spec fn is_well_formed(plan: Plan, job: Situation) -> Bool {
  plan.level < job.speeds.size
    and plan.working_from == job.now + job.speeds[plan.level].wait
    and plan.check_at > job.now
    and plan.length() <= job.time_left
    and plan.cost == plan.periods.sum(period => charge(period, job.speeds))
}

spec fn lists_discards(plan: Plan, job: Situation, fastest: Size?) -> Bool {
  every level: Size {
    plan.discarded.has(level)
      == (is_outvalued(job, level) and fastest != level and not plan.includes(level))
  }
}

spec fn Plan.includes(self, level: Size) -> Bool {
  @level == level or any period in @periods { period.level == level }
}

spec fn is_outvalued(job: Situation, level: Size) -> Bool {
  speed = job.speeds.get(level) else return false
  is_poor_value(speed.offer(), job.speeds.map(rival => rival.offer()))
}

// The plan is the cheapest safe mix, and its check is as late as it can be.
spec fn is_timely(plan: Plan, job: Situation, fastest: Size) -> Bool {
  rescue = job.speeds.get(fastest) else return false
  first = plan.periods.first() else return false
  is_safe = job.remaining <= rescue.pessimistic_pace * (job.time_left - rescue.wait)
  mix = Mix { first, second: plan.periods.get(1) }
  plan.periods.size <= 2
    and is_cheapest(job, fastest, mix)
    and wins_ties(job, fastest, mix)
    and plan.level == first.level
    and plan.outlook == (if is_safe { :on_track } else { :at_risk })
    and may_go_unchecked(job, fastest, first, plan.check_at - job.now)
    and not may_go_unchecked(job, fastest, first, plan.check_at - job.now + 1)
    and plan.finish_at is some(finish)
    and finish == job.now + plan.length()
}

// A check comes by the end of the period. At the fastest level it comes by the end of the window.
// At any other, the fastest could take over with no more done, and finish at its pessimistic pace.
spec fn may_go_unchecked(job: Situation, fastest: Size, period: Period, ticks: Int) -> Bool {
  rescue = job.speeds.get(fastest) else return false
  ticks <= period.changeover + period.ticks
    and if period.level == fastest {
      ticks <= rescue.wait + rescue.next_estimate_in
    } else {
      job.remaining <= rescue.pessimistic_pace * (job.time_left - ticks - rescue.changeover)
    }
}

// The plan works up to the deadline at the level that should finish soonest, or if all have
// stalled, at the one listed as fastest. It's checked when the window or the job should end.
spec fn is_late(plan: Plan, job: Situation) -> Bool {
  speed = job.speeds.get(plan.level) else return false
  window_end = plan.working_from + speed.next_estimate_in
  plan.outlook == :missed and stops_at_deadline(plan, job, speed) and match plan.finish_at {
    some(finish) => job.is_done_in(speed, finish - job.now)
      and plan.check_at == min(finish, window_end)
      and every other in job.speeds { not job.is_done_in(other, finish - job.now - 1) }
    none => plan.check_at == window_end
      and every other in job.speeds { other.pace == 0 and other.listed_pace <= speed.listed_pace }
  }
}

spec fn stops_at_deadline(plan: Plan, job: Situation, speed: Speed) -> Bool {
  [period] = plan.periods else return plan.periods.is_empty() and job.time_left <= speed.wait
  period.level == plan.level
    and period.start == job.now
    and period.changeover == speed.wait
    and period.changeover + period.ticks == job.time_left
}
