// Situations for the tests of the planner, with work counted in grains.

import ./situation { Situation, Speed }
import ./units { Cost, Grains, Pace, Ticks }

// A level that isn't in use, and whose pace is certain unless a pessimistic one is given.
pub fn speed_of(pace: Pace, cost: Cost, changeover: Ticks = 0, pessimistic: Pace? = none) -> Speed {
  Speed {
    cost,
    changeover,
    wait: changeover,
    listed_pace: pace,
    pace,
    pessimistic_pace: pessimistic else pace,
    next_estimate_in: 1000,
  }
}

pub fn situation_of(speeds: [Speed], remaining: Grains, time_left: Ticks) -> Situation {
  Situation { speeds, current: none, remaining, time_left }
}
