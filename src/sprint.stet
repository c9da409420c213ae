// Finds the way to finish soonest, whatever it costs, for a job that has no level to count on.

part sprint_rules, proofs/sprint

import ./mix { Period }
import ./situation { Situation, Speed, ticks_for }
import ./units { Grains, PositiveTicks }

// One level alone, or a relay: one until a second is due back, and then that one. `time` is how
// long it takes to finish the job, or none if it never would.
pub data Sprint { first: Size, second: Size? = none, time: i128? }

// Its cost is that of finishing, even after the deadline.
data Relay { first: Size, second: Size, time: i128, cost: i128 }

pub fn soonest_sprint(job: Situation) -> Sprint {
  claim is_soonest(job, result)

  level = job.soonest()
  alone = Sprint { first: level, time: job.time_alone(job.speeds[level]) }
  relay = soonest_relay(job) else return alone
  if alone.time is some(time) and time <= relay.time { return alone }
  Sprint { first: relay.first, second: relay.second, time: relay.time }
}

fn soonest_relay(job: Situation) -> Relay? {
  claim if result is some(found) { is_relay(job, found) }
  claim every other: Relay {
    if is_relay(job, other) { is_as_soon(result, other) }
  }

  // Both loops keep the same two facts: this is a relay, and none that was tried is better.
  var best: Relay? = none
  for second, speed in job.speeds {
    invariant if best is some(found) { is_relay(job, found) }
    invariant every other: Relay {
      if is_relay(job, other) and other.second < second { is_as_soon(best, other) }
    }

    if speed.due_in() == 0 { continue }
    for first, _ in job.speeds {
      invariant if best is some(found) { is_relay(job, found) }
      invariant every other: Relay {
        if is_relay(job, other) and (other.second, other.first) < (second, first) {
          is_as_soon(best, other)
        }
      }

      relay = relay_of(job, first, second) else continue
      if best is some(other) and other.rank(job) <= relay.rank(job) { continue }
      best = relay
    }
  }

  best
}

// It's none unless each level does some of the work, since one alone would be as soon.
fn relay_of(job: Situation, first: Size, second: Size) -> Relay? {
  require max(first, second) < job.speeds.size
  claim every relay: Relay {
    (result == relay) == (is_relay(job, relay) and relay.first == first and relay.second == second)
  }

  a = job.speeds[first]
  b = job.speeds[second]
  first_ticks = try PositiveTicks.of(b.due_in() - a.ready_in())
  left = job.remaining - a.pace * first_ticks
  if not (0 < left < job.remaining) { return none }

  second_ticks = try ticks_for(Grains(left), b.pace)
  cost = i128(a.cost) * (a.wait + first_ticks) + b.cost * (b.changeover + second_ticks)
  Relay { first, second, time: b.ready_in() + second_ticks, cost }
}

// The sooner relay wins, and then the cheaper. After that, ties go as they do between mixes.
fn Relay.rank(self, job: Situation) -> (i128, i128, Int, Bool, i128, Size) {
  speed = job.speeds[@first]
  (@time, @cost, speed.due_in(), job.current != @first, -speed.pace, @first)
}

// The ticks until it finishes or leaves its first level, even if that's after the deadline. It's
// none if it never would.
pub fn Sprint.time_at_first(self, job: Situation) -> i128? {
  if @second is some(second) { job.speeds[second].due_in() } else { @time }
}

// They stop at the deadline, if the job isn't done by then.
pub fn Sprint.periods(self, job: Situation) -> List<Period> {
  proved require is_soonest(job, self)
  claim @is_laid_out_as(job, result)

  // It's no use planning to wait for a level that has stalled.
  if @time is none and job.speeds[@first].is_out() { return [] }

  end = Int(min(@time else job.time_left, job.time_left))
  second = @second else return period_until(job, @first, end)
  handover = min(job.speeds[second].due_in(), end)
  period_until(job, @first, handover) + period_until(job, second, end)
}

// A level's period from when it's in service until `end` ticks from now, if it would do any work.
fn period_until(job: Situation, level: Size, end: Int) -> List<Period> {
  speed = job.speeds[level]
  ticks = PositiveTicks.of(end - speed.ready_in()) else return []
  [Period { level, start: job.now + speed.due_in(), changeover: speed.wait, ticks }]
}
