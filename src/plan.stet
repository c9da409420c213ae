// Turns a situation into what the caller is told: the level to use, and when to check again.

part plan_rules

import ./frontier { is_beaten, is_poor_value }
import ./mix {
  Mix, Period, best_strategy, charge, cost_of, first_tick_is_safe, is_cheapest, wins_ties,
}
import ./situation { Situation, Speed }
import ./units { PositiveTicks, Ticks }

pub type Outlook =
  | on_track  // Some level could finish in time even at its pessimistic rate.
  | at_risk   // Some level is expected to finish in time, but none would at its pessimistic rate.
  | missed    // No level is expected to finish in time, or the deadline has passed.

pub data Plan {
  // The level to use now, as a position in the job's list.
  level: Size,
  // When its changeover ends, which is now if it's already working.
  working_from: Int,
  // The latest safe tick for the next report. It's always in the future.
  check_at: Int,
  outlook: Outlook,
  // The periods from now on, in order. If the deadline will be missed, they stop at the deadline.
  periods: List<Period>,
  // What those periods cost.
  cost: i128,
  // When the job is expected to finish, or none if every level has stalled.
  finish_at: i128?,
  // The levels that were passed over because another, or a mix of others, is better value.
  discarded: List<Size>,
}

pub fn plan_for(job: Situation) -> Plan {
  claim is_right(result, job, best_strategy(job)?.fastest)
  claim never panics except ["deep recursion"]
  claim terminates

  match best_strategy(job) {
    some(best) => timely_plan(job, best.fastest, best.mix)
    none => late_plan(job)
  }
}

fn timely_plan(job: Situation, fastest: Size, mix: Mix) -> Plan {
  proved require is_cheapest(job, fastest, mix) and wins_ties(job, fastest, mix)
  claim is_right(result, job, fastest)
  claim never panics

  rescue = job.speeds[fastest]
  proof first_tick_is_safe(job, fastest, mix)
  unwatched = if mix.first.level == fastest {
    time_to_next_estimate(rescue)
  } else {
    job.slack(rescue) else panic("a safe mix only starts at a slower level if there's slack")
  }

  periods = mix.periods()
  Plan {
    level: mix.first.level,
    working_from: job.now + mix.first.changeover,
    check_at: job.now + min(unwatched, mix.first.length()),
    outlook: if job.safely_finishes(rescue) { :on_track } else { :at_risk },
    periods,
    cost: mix.cost(job.speeds),
    finish_at: (mix.second else mix.first).end(),
    discarded: beaten_levels(job, except: periods.map(period => period.level) + [fastest]),
  }
}

// A job that will be late still has to be done, so it's finished as soon as it can be.
fn late_plan(job: Situation) -> Plan {
  claim is_right(result, job, none)

  level = job.soonest()
  speed = job.speeds[level]
  time_needed = job.time_alone(speed)
  unwatched = time_to_next_estimate(speed)

  var periods = List<Period>()
  if PositiveTicks.of(job.time_left - speed.wait) is some(ticks) {
    periods.push(Period { level, start: job.now, changeover: speed.wait, ticks })
  }

  Plan {
    level,
    working_from: job.now + speed.wait,
    check_at: job.now
      + if time_needed is some(time) { Int(min(time, unwatched)) } else { unwatched },
    outlook: :missed,
    periods,
    cost: periods.sum(period => cost_of(period, job.speeds)),
    finish_at: time_needed.map(time => job.now + time),
    discarded: beaten_levels(job, except: [level]),
  }
}

// At full effort there's nothing left to escalate to, so the reason to check is a new estimate,
// which may show that the deadline will be missed, or that it's safe to slow down.
fn time_to_next_estimate(speed: Speed) -> Int { speed.wait + speed.next_estimate_in }

fn beaten_levels(job: Situation, except: [Size]) -> List<Size> {
  claim every level: Size {
    result.has(level) == (is_outvalued(job, level) and not except.has(level))
  }

  offers = job.speeds.map(speed => speed.offer())
  var levels = List<Size>()
  for level, offer in offers {
    invariant every other: Size {
      levels.has(other) == (other < level and is_outvalued(job, other) and not except.has(other))
    }

    if not except.has(level) and is_beaten(offer, offers) { levels.push(level) }
  }

  levels
}
