part of sprint

pub proof fn late_only_if_hopeless(job: Situation, sprint: Sprint) {
  require is_soonest(job, sprint)
  claim is_in_time(job, sprint) == not is_hopeless(job)

  if not is_in_time(job, sprint) {
    prove every first, a in job.speeds {
      every second, b in job.speeds { not should_finish_relay_of_two(job, a, b) }
    } by {
      relay_of_two_is_found(job, first, second)
    }

    prove every first, a in job.speeds {
      every second, b in job.speeds {
        every third, c in job.speeds { not should_finish_relay_of_three(job, a, b, c) }
      }
    } by {
      relay_of_three_is_found(job, first, second, third)
    }
  }
}

pub proof fn sprint_in_time_does_the_work(job: Situation, sprint: Sprint, periods: [Period]) {
  require is_soonest(job, sprint) and sprint.is_laid_out_as(job, periods)
  claim if is_in_time(job, sprint) { job.work_to_plan <= work_of(periods, job.speeds) }

  if is_in_time(job, sprint) and sprint.time() is some(time) {
    a = job.speeds[sprint.first()]
    if sprint is :relay(relay) {
      b = job.speeds[relay.second()]
      if relay.middle is not none {
        c = job.speeds[relay.last]
        prove job.work_to_plan
          <= work_until(a, b) + work_until(b, c) + c.pace * (time - c.ready_in())
        prove periods == [periods[0], periods[1], periods[2]]
        prove periods[0].ticks == b.due_in() - a.ready_in()
        prove periods[1].ticks == c.due_in() - b.ready_in()
        prove periods[2].ticks == time - c.ready_in()
      } else {
        prove job.work_to_plan <= work_until(a, b) + b.pace * (time - b.ready_in())
        prove periods[0].ticks == b.due_in() - a.ready_in()
        prove periods[1].ticks == time - b.ready_in()
      }
    }
  }
}

spec fn is_in_time(job: Situation, sprint: Sprint) -> Bool {
  sprint.time() is some(time) and time <= job.time_left
}

proof fn relay_of_two_is_found(job: Situation, first: Size, second: Size) {
  require max(first, second) < job.speeds.size

  spec a = job.speeds[first]
  spec b = job.speeds[second]
  claim if should_finish_relay_of_two(job, a, b)
      and not job.should_finish(a)
      and not job.should_finish(b) {
    relay_of(job, first, none, second) is some(relay)
      and is_relay(job, relay)
      and relay.time <= job.time_left
  }
}

proof fn relay_of_three_is_found(job: Situation, first: Size, second: Size, third: Size) {
  require max(max(first, second), third) < job.speeds.size

  spec a = job.speeds[first]
  spec b = job.speeds[second]
  spec c = job.speeds[third]
  spec needs_all = not (job.should_finish(a)
    or should_finish_relay_of_two(job, a, b)
    or should_finish_relay_of_two(job, a, c)
    or should_finish_relay_of_two(job, b, c))
  claim if should_finish_relay_of_three(job, a, b, c) and needs_all {
    relay_of(job, first, second, third) is some(relay)
      and is_relay(job, relay)
      and relay.time <= job.time_left
  }

  if should_finish_relay_of_three(job, a, b, c) and needs_all {
    left = job.work_to_plan - work_until(a, b) - work_until(b, c)
    prove work_until(a, b) > 0
    prove work_until(b, c) > 0
    prove left > 0
    prove c.pace > 0
  }
}

spec fn Relay.has_levels(self, first: Size, middle: Size?, last: Size) -> Bool {
  (@first, @middle, @last) == (first, middle, last)
}

// A relay's levels decide its time and its cost.
proof fn relay_ends_one_way(job: Situation, relay: Relay) {
  require is_relay(job, relay)
  claim every other: Relay {
    (relay == other)
      == (is_relay(job, other) and other.has_levels(relay.first, relay.middle, relay.last))
  }
}
