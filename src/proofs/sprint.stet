part of sprint

pub proof fn late_only_if_hopeless(job: Situation, sprint: Sprint) {
  require is_soonest(job, sprint)
  claim is_in_time(job, sprint) == not is_hopeless(job)

  if not is_in_time(job, sprint) {
    prove every first, a in job.speeds {
      every second, b in job.speeds { not should_relay(job, a, b) }
    } by {
      timely_relay_is_found(job, first, second)
    }
  }
}

spec fn is_in_time(job: Situation, sprint: Sprint) -> Bool {
  sprint.time is some(time) and time <= job.time_left
}

proof fn timely_relay_is_found(job: Situation, first: Size, second: Size) {
  require max(first, second) < job.speeds.size

  spec a = job.speeds[first]
  spec b = job.speeds[second]
  claim if should_relay(job, a, b) and not job.should_finish(a) and not job.should_finish(b) {
    relay_of(job, first, second) is some(relay)
      and is_relay(job, relay)
      and relay.time <= job.time_left
  }
}
