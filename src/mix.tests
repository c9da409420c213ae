import ./samples { random_situation, situation_of, speed_of }

// Each period's level and working ticks.
fn planned(job: Situation) -> List<(Int, Int)> {
  fastest = job.fastest() else panic("the job can't finish")
  cheapest_mix(job, fastest).periods().map(period => (Int(period.level), Int(period.ticks)))
}

test "with plenty of time, the cheap level does it all" {
  job = situation_of([speed_of(1, cost: 1), speed_of(10, cost: 30)], 100, time_left: 500)
  expect planned(job) == [(0, 100)]
}

test "a mix of two levels replaces an overpriced one between them" {
  speeds = [speed_of(1, cost: 1), speed_of(5, cost: 20), speed_of(10, cost: 30)]
  expect planned(situation_of(speeds, 500, time_left: 100)) == [(2, 45), (0, 50)]
}

test "an overpriced level is used if it saves a dear changeover" {
  speeds = [speed_of(1, cost: 1), speed_of(5, cost: 12), speed_of(10, cost: 20, changeover: 100)]
  expect planned(situation_of(speeds, 10_039, time_left: 10_000)) == [(1, 35), (0, 9864)]
}

test "the level in use goes first if the order doesn't change the cost" {
  job = situation_of([speed_of(1, cost: 1), speed_of(10, cost: 30)], 500, time_left: 100)
  expect planned(Situation { ..job, current: 0 }) == [(0, 50), (1, 45)]
  expect planned(Situation { ..job, current: 1 }) == [(1, 45), (0, 50)]
}

// Plays a schedule a tick at a time: `first` for `ticks` of work, and then `second`. Returns its
// cost, or none if it's late, or if losing a tick at a slower level would put rescue out of reach.
fn play(job: Situation, fastest: Size, first: Size, ticks: Int, second: Size) -> i128? {
  rescue = job.speeds[fastest]
  var level = first, wait: Int = job.speeds[first].wait, worked = 0
  var left: i128 = job.remaining, cost: i128 = 0
  for tick in 1..=job.time_left {
    rescue_ticks = job.time_left - tick - rescue.changeover
    if level != fastest and rescue.pessimistic_pace * rescue_ticks < left { return none }

    cost += job.speeds[level].cost
    if wait > 0 {
      wait -= 1
      continue
    }

    left -= job.speeds[level].pace
    if left <= 0 { return cost }

    worked += 1
    if worked == ticks and second != first {
      level = second
      wait = job.speeds[second].changeover
    }
  }

  none
}

test "the mix is safe, and no schedule of two levels is cheaper" {
  for seed in 0..5000 {
    job = random_situation(seed)
    fastest = job.fastest() else continue
    mix = cheapest_mix(job, fastest)
    cost = mix.cost(job.speeds)
    last = mix.second else mix.first
    expect play(job, fastest, mix.first.level, mix.first.ticks, last.level) == cost

    levels = levels_to_price(job, fastest)
    for first in levels {
      for second in levels {
        for ticks in 1..=job.time_left {
          if play(job, fastest, first, ticks, second) is some(other) { expect cost <= other }
        }
      }
    }
  }
}
