// Finds the way to finish soonest, whatever it costs, for a job that has no level to count on.

part sprint_rules, proofs/sprint

import ./mix { Period, work_of }
import ./situation { Situation, Speed, ticks_for }
import ./units { Grains, PositiveTicks, Ticks }

// One level alone, or a relay of two or three, in which each works until the next is due back.
// `time` is how long it takes to finish the job, or none if it never would.
pub data Sprint { first: Size, second: Size? = none, third: Size? = none, time: i128? }

// Its cost is that of finishing, even after the deadline.
data Relay { first: Size, second: Size, third: Size?, time: i128, cost: i128 }

pub fn soonest_sprint(job: Situation) -> Sprint {
  claim is_soonest(job, result)
  claim never panics

  level = job.soonest()
  alone = Sprint { first: level, time: job.time_alone(job.speeds[level]) }
  relay = soonest_relay(job) else return alone
  if alone.time is some(time) and time <= relay.time { return alone }
  Sprint { first: relay.first, second: relay.second, third: relay.third, time: relay.time }
}

fn soonest_relay(job: Situation) -> Relay? {
  claim if result is some(found) { is_relay(job, found) }
  claim every other: Relay {
    if is_relay(job, other) { is_as_soon(job, result, other) }
  }

  // Both loops keep the same two facts: this is a relay, and none that was tried is better.
  var best: Relay? = none
  for second, speed in job.speeds {
    invariant if best is some(found) { is_relay(job, found) }
    invariant every other: Relay {
      if is_relay(job, other) and other.second < second { is_as_soon(job, best, other) }
    }

    if speed.due_in() == 0 { continue }
    for first, _ in job.speeds {
      invariant if best is some(found) { is_relay(job, found) }
      invariant every other: Relay {
        if is_relay(job, other) and (other.second, other.first) < (second, first) {
          is_as_soon(job, best, other)
        }
      }

      relay = soonest_relay_from(job, first, second) else continue
      if relay.beats(job, best) { best = relay }
    }
  }

  best
}

// The best relay that begins with these two levels.
fn soonest_relay_from(job: Situation, first: Size, second: Size) -> Relay? {
  require max(first, second) < job.speeds.size
  claim if result is some(found) { is_relay(job, found) }
  claim every other: Relay {
    if is_relay(job, other) and other.first == first and other.second == second {
      is_as_soon(job, result, other)
    }
  }

  var best = relay_of(job, first, second, third: none)
  if job.speeds[first].is_out() { return best }

  for third, _ in job.speeds {
    invariant if best is some(found) { is_relay(job, found) }
    invariant every other: Relay {
      if is_relay(job, other) and other.first == first and other.second == second {
        (other.third else -1) >= third or is_as_soon(job, best, other)
      }
    }

    relay = relay_of(job, first, second, third) else continue
    if relay.beats(job, best) { best = relay }
  }

  best
}

// It's none unless each level does some of the work, since fewer would be as soon.
fn relay_of(job: Situation, first: Size, second: Size, third: Size?) -> Relay? {
  require max(max(first, second), third else 0) < job.speeds.size
  require third is none or not job.speeds[first].is_out()
  claim every other: Relay {
    (result == other) == (is_relay(job, other) and other.has_levels(first, second, third))
  }

  a = job.speeds[first]
  b = job.speeds[second]
  last = job.speeds[third else second]
  first_ticks = try ticks_until(a, b)
  middle_ticks: Ticks = if third is none { 0 } else { try ticks_until(b, last) }
  left = job.work_to_plan - a.pace * first_ticks - b.pace * middle_ticks
  if left <= 0 { return none }

  time = last.ready_in() + (try ticks_for(Grains(left), last.pace))
  lead_cost = i128(a.cost) * (b.due_in() - a.due_in()) + i128(b.cost) * (last.due_in() - b.due_in())
  relay = Relay { first, second, third, time, cost: lead_cost + last.cost * (time - last.due_in()) }
  proof relay_ends_one_way(job, relay, left, lead_cost)
  relay
}

// How long one level can work before the next is due back. It's none if it would get nothing done.
fn ticks_until(speed: Speed, next: Speed) -> PositiveTicks? {
  claim (result is none) == (work_until(speed, next) <= 0)
  claim if result is some(ticks) { ticks == next.due_in() - speed.ready_in() }

  if speed.pace == 0 { none } else { PositiveTicks.of(next.due_in() - speed.ready_in()) }
}

fn Relay.beats(self, job: Situation, best: Relay?) -> Bool {
  other = best else return true
  @rank(job) < other.rank(job)
}

// The sooner relay wins, then the one with fewer levels, then the cheaper, and then the one that
// stays at the current level. After that, the sooner start wins, and then the faster.
fn Relay.rank(self, job: Situation) -> (i128, Bool, i128, Bool, Int, i128, Size) {
  speed = job.speeds[@first]
  (@time, @third is not none, @cost, job.current != @first, speed.due_in(), -speed.pace, @first)
}

// The ticks until it finishes or leaves its first level, even if that's after the deadline. It's
// none if it never would.
pub fn Sprint.time_at_first(self, job: Situation) -> i128? {
  if @second is some(second) { job.speeds[second].due_in() } else { @time }
}

// They stop at the deadline, if the job isn't done by then.
pub fn Sprint.periods(self, job: Situation) -> List<Period> {
  proved require is_soonest(job, self)
  claim @is_laid_out_as(job, result)
  claim never panics

  // It's no use planning to wait for a level that has stalled.
  if @time is none and job.speeds[@first].is_out() { return [] }

  end = Int(min(@time else job.time_left, job.time_left))
  period_until(job, @first, @second, end)
    + period_until(job, @second, @third, end)
    + period_until(job, @third, none, end)
}

// A level's period, from when it's in service until the next is due back, or `end` ticks from now
// if that's sooner. It has none unless it would do some work.
fn period_until(job: Situation, used: Size?, next: Size?, end: Int) -> List<Period> {
  level = used else return []
  speed = job.speeds[level]
  stop = if next is some(relief) { min(job.speeds[relief].due_in(), end) } else { end }
  ticks = PositiveTicks.of(stop - speed.ready_in()) else return []
  [Period { level, start: job.now + speed.due_in(), changeover: speed.changeover_left, ticks }]
}
