// Situations for the tests of the planner, with work counted in grains.

import random
import ./situation { Situation, Speed }
import ./units { Cost, FineRate, Grains, Pace, PositiveTicks, Ticks }

// A level that isn't in use, and whose pace is certain unless a pessimistic one is given.
pub fn speed_of(pace: Pace, cost: Cost, changeover: Ticks = 0, pessimistic: Pace? = none) -> Speed {
  Speed {
    cost,
    changeover,
    service: :in_service,
    changeover_left: changeover,
    listed_rate: pace,
    expected_rate: FineRate { parts: pace * 1_000_000, slivers: 0 },  // A grain is a million parts.
    pace,
    pessimistic_pace: pessimistic else pace,
    next_estimate_in: 1000,
  }
}

pub fn due_back(speed: Speed, ticks: PositiveTicks) -> Speed {
  Speed { ..speed, service: :due_in(ticks), changeover_left: speed.changeover }
}

pub fn out_indefinitely(speed: Speed) -> Speed {
  Speed {
    ..speed,
    service: :out_indefinitely,
    changeover_left: speed.changeover,
    pace: 0,
    pessimistic_pace: 0,
  }
}

pub fn situation_of(speeds: [Speed], work_to_plan: Grains, time_left: Ticks) -> Situation {
  Situation { speeds, current: none, work_to_plan, now: 0, time_left }
}

// A job that's small enough to try every schedule for, with its deadline near what's possible.
pub fn random_situation(seed: Int, max_levels: Int = 4) -> Situation {
  var rng = random.new(seed)
  var speeds = List.filled_by(1 + rng.below(max_levels), _ => {
    pace = rng.below(13)
    changeover = if rng.chance(0.5) { 0 } else { rng.below(8) }
    speed_of(pace, pace * pace / 2 + rng.below(12), changeover, pace - rng.below(pace / 2 + 1))
  })

  var current: Size? = none
  if rng.chance(0.7) {
    level = rng.below(speeds.size)
    speeds[level].changeover_left = rng.below(speeds[level].changeover + 1)
    current = level
  }

  Situation { speeds, current, work_to_plan: 1 + rng.below(120), now: 0, time_left: rng.below(40) }
}

// The same, with about half of its levels out.
pub fn random_outages(seed: Int, max_levels: Int = 4) -> Situation {
  var job = random_situation(seed, max_levels), rng = random.new(-1 - seed)
  for level in 0..job.speeds.size {
    if rng.chance(0.5) { continue }
    speed = job.speeds[level]
    job.speeds[level] = if rng.chance(0.2) {
      out_indefinitely(speed)
    } else {
      due_back(speed, 1 + rng.below(25))
    }

    if job.current == level { job.current = none }
  }

  job
}
