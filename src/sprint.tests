import ./samples { due_back, random_outages, situation_of, speed_of }
import ./situation { Speed }
import ./units { Ticks }

const slow = speed_of(2, cost: 1)
const fast = speed_of(10, cost: 30, changeover: 5)

test "of levels that would be equally late, the cheapest is used" {
  pace = each(0, 5)
  speeds = [speed_of(pace, cost: 9), speed_of(pace, cost: 2), speed_of(pace, cost: 4)]
  expect soonest_sprint(situation_of(speeds, 100, time_left: 0)).first() == 1
}

test "if they cost the same to finish too, the one that costs less a tick is used, then the first" {
  dearer_a_tick = due_back(speed_of(10, cost: 4), 10)
  cheaper_a_tick = speed_of(10, cost: 2, changeover: 10)
  job = situation_of([dearer_a_tick, cheaper_a_tick, cheaper_a_tick], 100, time_left: 0)
  expect soonest_sprint(job) == :alone(1, 20)
}

test "the soonest level counts its changeover" {
  speeds = [speed_of(0, cost: 0), speed_of(5, cost: 9), speed_of(50, cost: 99, changeover: 30)]
  expect soonest_sprint(situation_of(speeds, 100, time_left: 0)).first() == 1
  expect soonest_sprint(situation_of(speeds, 200, time_left: 0)).first() == 2
}

test "when every level has stalled, the soonest is the one that was listed as fastest" {
  speeds = [Speed { ..speed_of(0, 1), listed_rate: 2 }, Speed { ..speed_of(0, 9), listed_rate: 5 }]
  expect soonest_sprint(situation_of(speeds, 100, time_left: 50)).first() == 1
}

test "a relay is used only if it saves a tick" {
  job = situation_of([slow, due_back(fast, 4)], 108, time_left: 0)
  expect soonest_sprint(job) is :relay(Relay { first: 0, middle: none, last: 1, time: 19, .. })
  expect soonest_sprint(Situation { ..job, work_to_plan: 109 }) == :alone(1, 20)
}

test "a relay may wait for its first level, and its periods stop at the deadline" {
  first = Period { level: 0, start: 10, changeover: 0, ticks: 40 }
  second = Period { level: 1, start: 50, changeover: 5, ticks: 12 }
  cases: List<(Ticks, List<Period>)> = [
    (10, []),
    (11, [Period { ..first, ticks: 1 }]),
    (55, [first]),
    (56, [first, Period { ..second, ticks: 1 }]),
    (68, [first, second]),
  ]

  for (time_left, periods) in cases {
    job = situation_of([due_back(slow, 10), due_back(fast, 50)], 200, time_left)
    expect soonest_sprint(job) is :relay(Relay { first: 0, middle: none, last: 1, time: 67, .. })
    expect soonest_sprint(job).periods(job) == periods
  }
}

test "a third level is used only if it saves a tick, and its period stops at the deadline too" {
  speeds = [slow, due_back(speed_of(3, cost: 0), 10), due_back(fast, 15)]
  job = situation_of(speeds, 95, time_left: each(10, 15, 20, 21))
  expect soonest_sprint(job) is :relay(Relay { first: 0, middle: some(1), last: 2, time: 26, .. })
  expect soonest_sprint(Situation { ..job, work_to_plan: 96 })
    is :relay(Relay { first: 0, middle: none, last: 2, time: 27, .. })

  var periods: List<Period> = [Period { level: 0, start: 0, changeover: 0, ticks: 10 }]
  if job.time_left > 10 {
    periods.push(Period { level: 1, start: 10, changeover: 0, ticks: 5 })
  }

  if job.time_left > 20 {
    periods.push(Period { level: 2, start: 15, changeover: 5, ticks: 1 })
  }

  expect soonest_sprint(job).periods(job) == periods
}

test "of equally soon relays, the cheaper to finish wins, though it's no cheaper by the deadline" {
  speeds = [slow, due_back(fast, 50), due_back(Speed { ..fast, cost: 29 }, 50)]
  expect soonest_sprint(situation_of(speeds, 500, time_left: 20))
    is :relay(Relay { middle: none, last: 2, .. })
}

test "if relays tie on cost too, staying wins, then the sooner start, then the faster start" {
  // Each of these does 40 for 20 by tick 20.
  late_starter = due_back(speed_of(8, cost: 4), 15)
  faster = speed_of(4, cost: 1, changeover: 10)
  job = situation_of(
    [late_starter, slow, faster, due_back(speed_of(99, 1), 20)],
    1030,
    time_left: 0,
  )
  expect soonest_sprint(job) is :relay(Relay { first: 2, middle: none, last: 3, time: 30, .. })
  expect soonest_sprint(Situation { ..job, current: 1 }).first() == 1
}

test "of relays that tie on all of that, the one whose levels are listed first wins" {
  middle = due_back(speed_of(3, cost: 0), 10)
  speeds = [slow, slow, middle, middle, due_back(fast, 15), due_back(fast, 15)]
  expect soonest_sprint(situation_of(speeds, 95, time_left: 0))
    is :relay(Relay { first: 0, middle: some(2), last: 4, .. })
}

// Plays each level from its own tick, waiting for it while it's out. Returns the time that it takes
// and its cost. Any sample that can finish does so in 200 ticks.
fn play_sprint(job: Situation, first: Size, changes: [(Int, Size)]) -> (i128, Int)? {
  var level = first
  var changeover_left: Int = job.speeds[first].changeover_left
  var left: i128 = job.work_to_plan
  var cost = 0
  for tick in 0..200 {
    for (handover, next) in changes {
      if tick != handover or next == level { continue }
      level = next
      changeover_left = job.speeds[next].changeover
    }

    speed = job.speeds[level]
    if tick < speed.due_in() { continue }
    cost += speed.cost
    if changeover_left > 0 { changeover_left -= 1 } else { left -= speed.pace }
    if left <= 0 { return (tick + 1, cost) }
  }

  none
}

// The levels after the first, in order.
fn reliefs_in(sprint: Sprint) -> List<Size> {
  :relay(relay) = sprint else return []
  if relay.middle is some(middle) { [middle, relay.last] } else { [relay.last] }
}

test "no schedule of two levels is sooner, whenever it changes over" {
  var relays = 0
  for seed in 0..3000 {
    job = random_outages(seed)
    sprint = soonest_sprint(job)
    reliefs = reliefs_in(sprint)
    played = play_sprint(
      job,
      sprint.first(),
      reliefs.map(level => (Int(job.speeds[level].due_in()), level)),
    )
    expect played.map(outcome => outcome.0) == sprint.time()
    if sprint is :relay(_) { relays += 1 }

    for first, _ in job.speeds {
      for second, speed in job.speeds {
        for handover in 0..30 {
          (time, cost) = play_sprint(job, first, [(handover, Size(second))]) else continue
          expect played is some(best) and best.0 <= time
          if reliefs.size == 2 { expect sprint.time() != time }
          if sprint is :relay(_) and sprint.time() == time and handover == speed.due_in() {
            expect first != second and played is some(best) and best.1 <= cost
          }
        }
      }
    }
  }

  expect relays > 100
}

// The work that a level does if it's chosen at the tick `from`, and kept until `to`.
fn work_between(speed: Speed, from: Int, to: Int) -> i128 {
  changeover = if from == 0 { speed.changeover_left } else { speed.changeover }
  speed.pace * max(to - max(from, speed.due_in()) - changeover, 0)
}

// The most that could be done by the tick `end`, by starting at `first` and changing level up to
// twice. Every sample's level is back by tick 25.
fn most_work(job: Situation, first: Speed, end: Int) -> i128 {
  var most = work_between(first, 0, end)
  for handover in 0..=min(end, 30) {
    for second in job.speeds {
      for next_handover in handover..=min(end, 30) {
        lead = work_between(first, 0, handover) + work_between(second, handover, next_handover)
        most = max(most, lead + work_between(second, next_handover, end))
        for third in job.speeds {
          most = max(most, lead + work_between(third, next_handover, end))
        }
      }
    }
  }

  most
}

test "no schedule that works first is sooner, whenever it changes over" {
  var waits = 0
  for seed in 0..1500 {
    job = random_outages(seed, max_levels: 5)
    sprint = soonest_sprint(job)
    time = sprint.time() else continue
    for first in job.speeds {
      if first.is_out() { continue }
      expect most_work(job, first, Int(time) - 1) < job.work_to_plan
      if job.speeds[sprint.first()].is_out() { waits += 1 }
    }
  }

  expect waits > 20
}
