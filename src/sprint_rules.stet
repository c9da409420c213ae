// What a sprint has to be. The search in sprint.stet is proved against these definitions.

part of sprint

// Nothing would finish sooner. In a tie one level alone wins, and then the cheaper relay. If
// nothing would finish at all, it's the level in service that's listed as fastest, if there is one.
pub spec fn is_soonest(job: Situation, sprint: Sprint) -> Bool {
  speed = job.speeds.get(sprint.first) else return false
  time = sprint.time
    else return sprint.second is none and every other in job.speeds {
      other.pace == 0
        and (other.is_out() or (not speed.is_out() and other.listed_pace <= speed.listed_pace))
    }

  second = sprint.second
    else return job.is_done_in(speed, time)
      and (every other in job.speeds { not job.is_done_in(other, time - 1) })
      and every other: Relay {
        if is_relay(job, other) { other.time >= time }
      }

  (every other in job.speeds { not job.is_done_in(other, time) }) and any relay: Relay {
    is_relay(job, relay)
      and (relay.first, relay.second, relay.time) == (sprint.first, second, time)
      and every other: Relay {
        if is_relay(job, other) { is_as_soon(relay, other) }
      }
  }
}

// The first level does some of the work by the time that the second is due back. That one needs a
// whole changeover, and then works for just as long as the rest takes.
spec fn is_relay(job: Situation, relay: Relay) -> Bool {
  a = job.speeds.get(relay.first) else return false
  b = job.speeds.get(relay.second) else return false
  first_length = b.due_in() - a.due_in()
  second_length = relay.time - b.due_in()
  left = job.remaining - a.pace * (first_length - a.wait)
  ticks = second_length - b.changeover
  first_length > a.wait
    and 0 < left < job.remaining
    and b.pace * (ticks - 1) < left <= b.pace * ticks
    and relay.cost == a.cost * first_length + b.cost * second_length
}

spec fn is_as_soon(found: Relay?, other: Relay) -> Bool {
  relay = found else return false
  relay.time < other.time or (relay.time == other.time and relay.cost <= other.cost)
}

// No level is expected to meet the deadline, by itself or by handing over to one that's due back.
pub spec fn is_hopeless(job: Situation) -> Bool {
  every a in job.speeds {
    not job.should_finish(a) and every b in job.speeds { not should_relay(job, a, b) }
  }
}

pub spec fn should_relay(job: Situation, a: Speed, b: Speed) -> Bool {
  first_ticks = b.due_in() - a.ready_in()
  second_ticks = job.time_left - b.ready_in()
  a.service != :out_indefinitely
    and min(first_ticks, second_ticks) > 0
    and job.remaining <= a.pace * first_ticks + b.pace * second_ticks
}

pub spec fn Sprint.is_laid_out_as(self, job: Situation, periods: [Period]) -> Bool {
  speed = job.speeds.get(@first) else return false
  if @time is none and speed.is_out() { return periods.is_empty() }

  end = min(@time else job.time_left, job.time_left)
  second = @second else return works_until(job, @first, end, periods.get(0)) and periods.size <= 1
  relief = job.speeds.get(second) else return false
  works_until(job, @first, min(relief.due_in(), end), periods.get(0))
    and works_until(job, second, end, periods.get(1))
    and periods.size <= 2
}

// The level is used from when it's in service until `end` ticks from now. If its changeover
// wouldn't be over before then, it has no period.
spec fn works_until(job: Situation, level: Size, end: Int, found: Period?) -> Bool {
  speed = job.speeds.get(level) else return false
  period = found else return end <= speed.due_in() + speed.wait
  period.level == level
    and period.start == job.now + speed.due_in()
    and period.changeover == speed.wait
    and period.exact_end() == job.now + end
}
