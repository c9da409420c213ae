// Turns a situation into what the caller is told: the level to use, and when to check again.

import ./frontier { is_beaten }
import ./mix { Period, charge, cheapest_mix, cost_of, first_tick_is_safe }
import ./situation { Situation, Speed }
import ./units { PositiveTicks, Ticks }

pub type Outlook =
  | on_track  // The fastest level could finish in time even at its pessimistic rate.
  | at_risk   // It's expected to finish in time, but wouldn't at its pessimistic rate.
  | missed    // No level is expected to finish in time, or the deadline has passed.

pub data Plan {
  // The level to use now, as a position in the job's list.
  level: Size,
  // When its changeover ends, which is now if it's already working.
  working_from: Int,
  // The latest safe tick for the next report. It's always in the future.
  check_at: Int,
  outlook: Outlook,
  // The periods from now on, in order. If the deadline will be missed, they stop at the deadline.
  periods: List<Period>,
  // What those periods cost.
  cost: i128,
  // When the job is expected to finish, or none if every level has stalled.
  finish_at: i128?,
  // The levels that were passed over because another, or a mix of others, is better value.
  discarded: List<Size>,
}

pub spec fn Plan.length(self) -> Int { @periods.sum(period => period.changeover + period.ticks) }

// The plan can be acted on, fits the time left and is priced in full.
pub spec fn is_well_formed(plan: Plan, job: Situation, now: Int) -> Bool {
  plan.level < job.speeds.size
    and plan.check_at > now
    and plan.length() <= job.time_left
    and plan.cost == plan.periods.sum(period => charge(period, job.speeds))
}

// Even with no progress until the check, the fastest could then finish at its pessimistic pace.
pub spec fn leaves_time_for(plan: Plan, job: Situation, now: Int, fastest: Speed) -> Bool {
  job.remaining
    <= fastest.pessimistic_pace * (now + job.time_left - plan.check_at - fastest.changeover)
}

pub fn plan_for(job: Situation, now: Ticks) -> Plan {
  claim is_well_formed(result, job, now)
  claim (result.outlook == :missed) == (job.fastest() is none)
  claim if job.fastest() is some(fastest) {
    result.level == fastest or leaves_time_for(result, job, now, job.speeds[fastest])
  }

  match job.fastest() {
    some(fastest) => timely_plan(job, now, fastest)
    none => late_plan(job, now)
  }
}

fn timely_plan(job: Situation, now: Ticks, fastest: Size) -> Plan {
  require fastest < job.speeds.size and job.should_finish(job.speeds[fastest])
  claim is_well_formed(result, job, now) and result.outlook != :missed
  claim result.periods == cheapest_mix(job, fastest).periods()
    and result.level == result.periods[0].level
  claim result.level == fastest or leaves_time_for(result, job, now, job.speeds[fastest])

  rescue = job.speeds[fastest]
  mix = cheapest_mix(job, fastest)
  proof first_tick_is_safe(job, fastest, mix)
  unwatched = if mix.first.level == fastest {
    time_to_next_estimate(rescue)
  } else {
    job.slack(rescue) else panic("a safe mix only starts at a slower level if there's slack")
  }

  periods = mix.periods()
  Plan {
    level: mix.first.level,
    working_from: now + mix.first.changeover,
    check_at: now + min(unwatched, mix.first.length()),
    outlook: if job.safely_finishes(rescue) { :on_track } else { :at_risk },
    periods,
    cost: mix.cost(job.speeds),
    finish_at: now + periods.sum(period => period.length()),
    discarded: beaten_levels(job, except: periods.map(period => period.level) + [fastest]),
  }
}

// A job that will be late still has to be done, so it's finished as soon as it can be.
fn late_plan(job: Situation, now: Ticks) -> Plan {
  claim is_well_formed(result, job, now) and result.outlook == :missed

  level = job.soonest()
  speed = job.speeds[level]
  time_needed = job.time_alone(speed)
  unwatched = time_to_next_estimate(speed)

  var periods = List<Period>()
  if PositiveTicks.of(job.time_left - speed.wait) is some(ticks) {
    periods.push(Period { level, changeover: speed.wait, ticks })
  }

  Plan {
    level,
    working_from: now + speed.wait,
    check_at: now + if time_needed is some(time) { Int(min(time, unwatched)) } else { unwatched },
    outlook: :missed,
    periods,
    cost: periods.sum(period => cost_of(period, job.speeds)),
    finish_at: time_needed.map(time => now + time),
    discarded: beaten_levels(job, except: [level]),
  }
}

// At full effort there's nothing left to escalate to, so the reason to check is a new estimate,
// which may show that the deadline will be missed, or that it's safe to slow down.
fn time_to_next_estimate(speed: Speed) -> Int { speed.wait + speed.next_estimate_in }

fn beaten_levels(job: Situation, except: [Size]) -> List<Size> {
  offers = job.speeds.map(speed => speed.offer())
  var levels = List<Size>()
  for level, offer in offers {
    if not except.has(level) and is_beaten(offer, offers) { levels.push(level) }
  }

  levels
}
