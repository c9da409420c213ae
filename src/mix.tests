import ./samples { due_back, random_outages, random_situation, situation_of, speed_of }
import ./strategy { best_strategy, equally_fastest }

// Each period's level and working ticks.
fn planned(job: Situation) -> List<(Int, Int)> {
  best = best_strategy(job) else panic("the job can't finish")
  best.mix.periods().map(period => (Int(period.level), Int(period.ticks)))
}

test "with plenty of time, the cheap level does it all" {
  job = situation_of([speed_of(1, cost: 1), speed_of(10, cost: 30)], 100, time_left: 500)
  expect planned(job) == [(0, 100)]
}

test "a mix of two levels replaces an overpriced one between them" {
  speeds = [speed_of(1, cost: 1), speed_of(5, cost: 20), speed_of(10, cost: 30)]
  expect planned(situation_of(speeds, 500, time_left: 100)) == [(2, 45), (0, 50)]
}

test "an overpriced level is used if it saves a dear changeover" {
  speeds = [speed_of(1, cost: 1), speed_of(5, cost: 12), speed_of(10, cost: 20, changeover: 100)]
  expect planned(situation_of(speeds, 10_039, time_left: 10_000)) == [(1, 35), (0, 9864)]
}

test "the best buy is found wherever it's listed" {
  position = each(0..=7)
  var speeds = List.filled_by(7, level => speed_of(level + 2, cost: (level + 2).pow(2)))
  speeds.insert(position, speed_of(1, cost: 1))
  expect planned(situation_of(speeds, 100, time_left: 500)) == [(position, 100)]
}

test "the level in use goes first if the order doesn't change the cost" {
  job = situation_of([speed_of(1, cost: 1), speed_of(10, cost: 30)], 500, time_left: 100)
  expect planned(Situation { ..job, current: 0 }) == [(0, 50), (1, 45)]
  expect planned(Situation { ..job, current: 1 }) == [(1, 45), (0, 50)]
}

test "at the same cost, one period wins over two, and then the faster start wins" {
  speeds = [speed_of(1, cost: 1), speed_of(10, cost: 10)]
  expect planned(situation_of(speeds, 25, time_left: 100)) == [(0, 25)]
  expect planned(situation_of(speeds, 30, time_left: 100)) == [(1, 3)]
}

test "if all of that ties, the later change of level wins, whichever level comes next" {
  var speeds: List<Speed> = [speed_of(2, cost: 1), speed_of(10, cost: 5), speed_of(6, cost: 3)]
  if each(false, true) { speeds.swap(1, 2) }
  job = Situation { ..situation_of(speeds, 300, time_left: 100), current: 0 }
  expect planned(job) == [(0, 85), (if speeds[1].pace == 10 { 1 } else { 2 }, 13)]
}

test "at the same cost, the sooner start wins before any other tie" {
  speeds = [due_back(speed_of(10, cost: 10), 2), due_back(speed_of(1, cost: 1), 1)]
  expect planned(situation_of(speeds, 30, time_left: 100)) == [(1, 30)]
  expect planned(situation_of(speeds, 30, time_left: 15)) == [(1, 10), (0, 2)]
}

// Plays a schedule a tick at a time: `first` for `ticks` of work, and then `second`. Returns its
// cost, or none if it's late, or if waiting, or losing a tick at a slower level, would put rescue
// out of reach.
fn play_mix(job: Situation, fastest: Size, first: Size, ticks: Int, second: Size) -> i128? {
  rescue = job.speeds[fastest]
  var level = first, changeover_left: Int = job.speeds[first].changeover_left, worked = 0
  var left: i128 = job.work_to_plan, cost: i128 = 0
  for tick in 1..=job.time_left {
    is_waiting = tick <= job.speeds[level].due_in()
    rescue_ticks = job.time_left - max(tick, rescue.due_in()) - rescue.changeover
    can_rescue = rescue.pessimistic_pace * rescue_ticks >= left
    if (is_waiting or level != fastest) and not can_rescue { return none }
    if is_waiting { continue }

    cost += job.speeds[level].cost
    if changeover_left > 0 {
      changeover_left -= 1
      continue
    }

    left -= job.speeds[level].pace
    if left <= 0 { return cost }

    worked += 1
    if worked == ticks and second != first {
      level = second
      changeover_left = job.speeds[second].changeover
    }
  }

  none
}

// Tries every way of sharing a few ticks between two levels with no changeover, or one and
// stopping. No sample's pace is above 12, so that many ticks are enough to match one exactly.
fn is_outdone(job: Situation, speed: Speed) -> Bool {
  rivals = job.speeds.filter(rival => rival.changeover == 0 and not rival.is_out())
    + [speed_of(0, cost: 0)]
  for i, a in rivals {
    for b in rivals[..=i] {
      for ticks in 1..=12 {
        for share in 0..=ticks {
          gained = a.pace * share + b.pace * (ticks - share) - speed.pace * ticks
          saved = speed.cost * ticks - a.cost * share - b.cost * (ticks - share)
          if gained >= 0 and saved >= 0 and gained + saved > 0 { return true }
        }
      }
    }
  }

  false
}

fn check_cheapest_mix(job: Situation, fastest: Size) {
  mix = cheapest_mix(job, fastest)
  cost = mix.cost(job.speeds)
  last = mix.second else mix.first
  expect play_mix(job, fastest, mix.first.level, mix.first.ticks, last.level) == cost

  var levels = List<Size>()
  for level, speed in job.speeds {
    if speed.service == :out_indefinitely { continue }
    if level == fastest or not is_outdone(job, speed) { levels.push(level) }
  }

  expect mix.periods().all(period => levels.has(period.level) and job.speeds[period.level].pace > 0)
  for first in levels {
    for second in levels {
      for ticks in 1..=job.time_left {
        if play_mix(job, fastest, first, ticks, second) is some(other) { expect cost <= other }
      }
    }
  }
}

test "the mix is safe, and no schedule of two levels is cheaper" {
  (max_levels, seeds) = each((4, 5000), (8, 1000))
  has_outages = each(false, true)
  for seed in 0..seeds {
    job = if has_outages {
      random_outages(seed, max_levels)
    } else {
      random_situation(seed, max_levels)
    }

    for fastest in equally_fastest(job) { check_cheapest_mix(job, fastest) }
  }
}
