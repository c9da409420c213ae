// Finds the way to finish soonest, whatever it costs, for a job that has no level to count on.

part sprint_rules, proofs/sprint

import ./mix { Period, work_of }
import ./situation { Situation, Speed, ticks_for }
import ./units { Cost, Grains, PositiveTicks }

pub type Sprint =
  | alone(Size, i128)  // One level, and the time that it takes to finish the job.
  | relay(Relay)
  | last_resort(Size)  // The level to use when nothing would ever finish.

// Two levels, or three if there's one in the middle. Each works until the next is due back. The
// time and the cost are those of finishing the job, even after the deadline.
pub data Relay { first: Size, middle: Size?, last: Size, time: i128, cost: i128 }

// The level that takes over from the first.
fn Relay.second(self) -> Size { @middle else @last }

pub fn soonest_sprint(job: Situation) -> Sprint {
  claim is_soonest(job, result)
  claim never panics

  (level, time) = soonest_alone(job) else return :last_resort(last_resort(job))
  if soonest_relay(job) is some(relay) and relay.time < time { return :relay(relay) }
  :alone(level, time)
}

// In each of this file's ranks, the first field that differs decides, and the lower wins.
data AloneRank { time: i128, cost_to_finish: i128, moves: Bool, cost_a_tick: Cost, level: Size }

AloneRank is Ordered

// The level that's expected to finish first by itself, and its time. It's none if all have stalled.
fn soonest_alone(job: Situation) -> (Size, i128)? {
  claim if result is some((level, time)) {
    is_soonest_alone(job, level, time)
  } else {
    every speed in job.speeds { speed.pace == 0 }
  }

  var best: AloneRank? = none
  for level, speed in job.speeds {
    invariant if best is some(found) {
      found.level < level and alone_rank(job, found.level) == found
    }

    // No level that has been tried ranks better.
    invariant every other in 0..level {
      if alone_rank(job, other) is some(rank) { best is some(found) and found <= rank }
    }

    rank = alone_rank(job, level) else continue
    if best is some(other) and other < rank { continue }
    best = rank
  }

  best.map(rank => (rank.level, rank.time))
}

fn alone_rank(job: Situation, level: Size) -> AloneRank? {
  speed = job.speeds[level]
  time = try job.time_alone(speed)
  AloneRank {
    time,
    cost_to_finish: speed.cost * (time - speed.due_in()),
    moves: job.current != level,
    cost_a_tick: speed.cost,
    level,
  }
}

data LastResortRank { is_out: Bool, listed_slowness: i128, cost_a_tick: Cost, moves: Bool }

LastResortRank is Ordered

// With every level stalled, the listed rates are all that there is to go on.
fn last_resort(job: Situation) -> Size {
  ranks = List.filled_by(job.speeds.size, level => LastResortRank {
    is_out: job.speeds[level].is_out(),
    listed_slowness: -job.speeds[level].listed_rate,
    cost_a_tick: job.speeds[level].cost,
    moves: job.current != level,
  })

  ranks.find_min_by(rank => rank) else panic("a situation always has a level")
}

fn soonest_relay(job: Situation) -> Relay? {
  claim if result is some(found) { is_relay(job, found) }
  claim every other: Relay {
    if is_relay(job, other) { is_as_soon(job, result, other) }
  }

  // Both loops keep the same two facts: this is a relay, and none that was tried is better.
  var best: Relay? = none
  for second, speed in job.speeds {
    invariant if best is some(found) { is_relay(job, found) }
    invariant every other: Relay {
      if is_relay(job, other) and other.second() < second { is_as_soon(job, best, other) }
    }

    if speed.due_in() == 0 { continue }
    for first, _ in job.speeds {
      invariant if best is some(found) { is_relay(job, found) }
      invariant every other: Relay {
        if is_relay(job, other) and (other.second(), other.first) < (second, first) {
          is_as_soon(job, best, other)
        }
      }

      relay = soonest_relay_from(job, first, second) else continue
      if relay.beats(job, best) { best = relay }
    }
  }

  best
}

// The best relay that begins with these two levels.
fn soonest_relay_from(job: Situation, first: Size, second: Size) -> Relay? {
  require max(first, second) < job.speeds.size
  claim if result is some(found) { is_relay(job, found) }
  claim every other: Relay {
    if is_relay(job, other) and other.first == first and other.second() == second {
      is_as_soon(job, result, other)
    }
  }

  var best = relay_of(job, first, middle: none, last: second)
  if job.speeds[first].is_out() { return best }

  for last, speed in job.speeds {
    invariant if best is some(found) { is_relay(job, found) }
    invariant every other: Relay {
      if is_relay(job, other) and other.first == first and other.second() == second {
        (other.middle is not none and other.last >= last) or is_as_soon(job, best, other)
      }
    }

    if speed.due_in() <= job.speeds[second].due_in() { continue }
    relay = relay_of(job, first, middle: second, last: last) else continue
    if relay.beats(job, best) { best = relay }
  }

  best
}

// It's none unless each level does some of the work, since fewer would be as soon.
fn relay_of(job: Situation, first: Size, middle: Size?, last: Size) -> Relay? {
  require max(max(first, last), middle else 0) < job.speeds.size
  require middle is none or not job.speeds[first].is_out()
  claim every other: Relay {
    (result == other) == (is_relay(job, other) and other.has_levels(first, middle, last))
  }

  var leg = Leg { level: first, left: job.work_to_plan, spent: 0 }
  if middle is some(level) { leg = try leg.hand_over(job, level) }
  leg = try leg.hand_over(job, last)

  speed = job.speeds[last]
  time = speed.ready_in() + (try ticks_for(leg.left, speed.pace))
  cost = leg.spent + speed.cost * (time - speed.due_in())
  relay = Relay { first, middle, last, time, cost }
  proof relay_ends_one_way(job, relay)
  relay
}

// A level's turn in a relay, with the work that's left and what has been spent when it begins.
data Leg { level: Size, left: Grains, spent: i128 }

// Works until the next level is due back. It's none if that does none of the work, or all of it.
fn Leg.hand_over(self, job: Situation, next: Size) -> Leg? {
  speed = job.speeds[@level]
  relief = job.speeds[next]
  left = @left - speed.pace * (try ticks_until(speed, relief))
  if left <= 0 { return none }

  Leg { level: next, left, spent: @spent + i128(speed.cost) * (relief.due_in() - speed.due_in()) }
}

// How long one level can work before the next is due back. It's none if it would get nothing done.
fn ticks_until(speed: Speed, next: Speed) -> PositiveTicks? {
  claim (result is none) == (work_until(speed, next) <= 0)
  claim if result is some(ticks) { ticks == next.due_in() - speed.ready_in() }

  if speed.pace == 0 { none } else { PositiveTicks.of(next.due_in() - speed.ready_in()) }
}

fn Relay.beats(self, job: Situation, best: Relay?) -> Bool {
  other = best else return true
  @rank(job) < other.rank(job)
}

data RelayRank {
  time: i128,
  has_middle: Bool,
  cost_to_finish: i128,
  moves: Bool,
  starts_in: Int,
  starting_slowness: i128,
  first: Size,
}

RelayRank is Ordered

fn Relay.rank(self, job: Situation) -> RelayRank {
  speed = job.speeds[@first]
  RelayRank {
    time: @time,
    has_middle: @middle is not none,
    cost_to_finish: @cost,
    moves: job.current != @first,
    starts_in: speed.due_in(),
    starting_slowness: -speed.pace,
    first: @first,
  }
}

pub fn Sprint.first(self) -> Size {
  match self {
    :alone(level, _) | :last_resort(level) => level
    :relay(relay) => relay.first
  }
}

// How long it takes to finish the job, or none if it never would.
pub fn Sprint.time(self) -> i128? {
  match self {
    :alone(_, time) => time
    :relay(relay) => relay.time
    :last_resort(_) => none
  }
}

// The ticks until it finishes or leaves its first level, even if that's after the deadline. It's
// none if it never would.
pub fn Sprint.time_at_first(self, job: Situation) -> i128? {
  if self is :relay(relay) { job.speeds[relay.second()].due_in() } else { @time() }
}

// They stop at the deadline, if the job isn't done by then.
pub fn Sprint.periods(self, job: Situation) -> List<Period> {
  proved require is_soonest(job, self)
  claim @is_laid_out_as(job, result)
  claim never panics

  end = Int(min(@time() else job.time_left, job.time_left))
  match self {
    // It's no use planning to wait for a level that has stalled.
    :last_resort(level) if job.speeds[level].is_out() => []
    :alone(level, _) | :last_resort(level) => period_until(job, level, none, end)
    :relay(relay) => relay.periods(job, end)
  }
}

fn Relay.periods(self, job: Situation, end: Int) -> List<Period> {
  var periods = period_until(job, @first, @second(), end)
  if @middle is some(middle) { periods += period_until(job, middle, @last, end) }
  periods + period_until(job, @last, none, end)
}

// A level's period, from when it's in service until the next is due back, or `end` ticks from now
// if that's sooner. It has none unless it would do some work.
fn period_until(job: Situation, level: Size, next: Size?, end: Int) -> List<Period> {
  speed = job.speeds[level]
  stop = if next is some(relief) { min(job.speeds[relief].due_in(), end) } else { end }
  ticks = PositiveTicks.of(stop - speed.ready_in()) else return []
  [Period { level, start: job.now + speed.due_in(), changeover: speed.changeover_left, ticks }]
}
