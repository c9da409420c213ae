// What a sprint has to be. The search in sprint.stet is proved against these definitions.

part of sprint

// Nothing would finish sooner. In a tie fewer levels win, then the lower cost to finish, and then
// staying at the current level.
pub spec fn is_soonest(job: Situation, sprint: Sprint) -> Bool {
  time = sprint.time() else return sprint is :last_resort(_) and is_last_resort(job, sprint.first())

  :relay(relay) = sprint
    else return is_soonest_alone(job, sprint.first(), time) and every other: Relay {
      if is_relay(job, other) { other.time >= time }
    }

  (every other in job.speeds { not job.is_done_in(other, time) })
    and is_relay(job, relay)
    and relay.first == sprint.first()
    and relay.time == time
    and every other: Relay {
      if is_relay(job, other) { is_as_soon(job, relay, other) }
    }
}

spec fn is_soonest_alone(job: Situation, level: Size, time: Int) -> Bool {
  speed = job.speeds.get(level) else return false
  job.is_done_in(speed, time) and every rival, other in job.speeds {
    saved = other.cost * (time - other.due_in()) - speed.cost * (time - speed.due_in())
    not job.is_done_in(other, time - 1)
      and if job.is_done_in(other, time) { is_no_loss(job, level, rival, saved) }
  }
}

// Nothing would finish at all. The level is in service if any is, and is listed as the fastest of
// those. In a tie the cheaper wins, and then the current level.
spec fn is_last_resort(job: Situation, level: Size) -> Bool {
  speed = job.speeds.get(level) else return false
  every rival, other in job.speeds {
    other.pace == 0
      and if not other.is_out() {
        not speed.is_out()
          and other.listed_rate <= speed.listed_rate
          and if other.listed_rate == speed.listed_rate {
            is_no_loss(job, level, rival, other.cost - speed.cost)
          }
      }
  }
}

// To begin at `level` and not at `rival` saves something, or costs the same and moves nobody off
// it.
spec fn is_no_loss(job: Situation, level: Int, rival: Int, saved: Int) -> Bool {
  saved > 0 or (saved == 0 and (level == rival or (job.current else -1) != rival))
}

// Each level but the last does some of the work by the time that the next is due back. There are
// three only if the first is in service.
spec fn is_relay(job: Situation, relay: Relay) -> Bool {
  a = job.speeds.get(relay.first) else return false
  c = job.speeds.get(relay.last) else return false
  middle = relay.middle else return work_until(a, c) > 0
    and ends_relay(relay, c, job.work_to_plan - work_until(a, c), cost_until(a, c))

  b = job.speeds.get(middle) else return false
  left = job.work_to_plan - work_until(a, b) - work_until(b, c)
  not a.is_out()
    and work_until(a, b) > 0
    and work_until(b, c) > 0
    and ends_relay(relay, c, left, cost_until(a, b) + cost_until(b, c))
}

// What one level does by the time that the next is due back. It's 0 or less if that's too soon.
spec fn work_until(speed: Speed, next: Speed) -> Int {
  speed.pace * (next.due_in() - speed.due_in() - speed.changeover_left)
}

spec fn cost_until(speed: Speed, next: Speed) -> Int {
  speed.cost * (next.due_in() - speed.due_in())
}

// The last level needs a whole changeover, and then works for just as long as the rest takes.
spec fn ends_relay(relay: Relay, last: Speed, left: Int, cost_so_far: Int) -> Bool {
  length = relay.time - last.due_in()
  ticks = length - last.changeover
  left > 0
    and last.pace * (ticks - 1) < left <= last.pace * ticks
    and relay.cost == cost_so_far + last.cost * length
}

spec fn is_as_soon(job: Situation, found: Relay?, other: Relay) -> Bool {
  relay = found else return false
  if relay.time != other.time { return relay.time < other.time }
  if (relay.middle is none) != (other.middle is none) { return relay.middle is none }
  is_no_loss(job, relay.first, other.first, other.cost - relay.cost)
}

// No level is expected to meet the deadline, by itself or by handing over to those that are due
// back.
pub spec fn is_hopeless(job: Situation) -> Bool {
  every a in job.speeds {
    not job.should_finish(a) and every b in job.speeds {
      not should_finish_relay_of_two(job, a, b)
        and every c in job.speeds { not should_finish_relay_of_three(job, a, b, c) }
    }
  }
}

pub spec fn should_finish_relay_of_two(job: Situation, a: Speed, b: Speed) -> Bool {
  first_ticks = b.due_in() - a.ready_in()
  second_ticks = job.time_left - b.ready_in()
  a.service != :out_indefinitely
    and min(first_ticks, second_ticks) > 0
    and job.work_to_plan <= a.pace * first_ticks + b.pace * second_ticks
}

pub spec fn should_finish_relay_of_three(job: Situation, a: Speed, b: Speed, c: Speed) -> Bool {
  first_ticks = b.due_in() - a.ready_in()
  second_ticks = c.due_in() - b.ready_in()
  third_ticks = job.time_left - c.ready_in()
  not a.is_out()
    and min(first_ticks, min(second_ticks, third_ticks)) > 0
    and job.work_to_plan <= a.pace * first_ticks + b.pace * second_ticks + c.pace * third_ticks
}

pub spec fn Sprint.is_laid_out_as(self, job: Situation, periods: [Period]) -> Bool {
  speed = job.speeds.get(@first()) else return false
  if @time() is none and speed.is_out() { return periods.is_empty() }

  end = min(@time() else job.time_left, job.time_left)
  :relay(relay) =
    self else return works_until(job, @first(), end, periods.get(0)) and periods.size <= 1
  b = job.speeds.get(relay.middle else relay.last) else return false
  if not works_until(job, relay.first, min(b.due_in(), end), periods.get(0)) { return false }

  middle =
    relay.middle else return works_until(job, relay.last, end, periods.get(1)) and periods.size <= 2
  c = job.speeds.get(relay.last) else return false
  works_until(job, middle, min(c.due_in(), end), periods.get(1))
    and works_until(job, relay.last, end, periods.get(2))
    and periods.size <= 3
}

// The level is used from when it's in service until `end` ticks from now. If its changeover
// wouldn't be over before then, it has no period.
spec fn works_until(job: Situation, level: Size, end: Int, found: Period?) -> Bool {
  speed = job.speeds.get(level) else return false
  period = found else return end <= speed.due_in() + speed.changeover_left
  period.level == level
    and period.start == job.now + speed.due_in()
    and period.changeover == speed.changeover_left
    and period.exact_end() == job.now + end
}
