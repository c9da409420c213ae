// What a sprint has to be. The search in sprint.stet is proved against these definitions.

part of sprint

// Nothing would finish sooner. If nothing would finish at all, it's the level in service that's
// listed as fastest, if there is one.
pub spec fn is_soonest(job: Situation, sprint: Sprint) -> Bool {
  speed = job.speeds.get(sprint.first) else return false
  time = sprint.time else return every other in job.speeds {
    other.pace == 0
      and (other.is_out() or (not speed.is_out() and other.listed_pace <= speed.listed_pace))
  }

  job.is_done_in(speed, time) and every other in job.speeds { not job.is_done_in(other, time - 1) }
}

pub spec fn Sprint.is_laid_out_as(self, job: Situation, periods: [Period]) -> Bool {
  speed = job.speeds.get(@first) else return false
  if @time is none and speed.is_out() { return periods.is_empty() }

  end = min(@time else job.time_left, job.time_left)
  works_until(job, @first, end, periods.get(0)) and periods.size <= 1
}

// The level is used from when it's in service until `end` ticks from now. If its changeover
// wouldn't be over before then, it has no period.
spec fn works_until(job: Situation, level: Size, end: Int, found: Period?) -> Bool {
  speed = job.speeds.get(level) else return false
  period = found else return end <= speed.due_in() + speed.wait
  period.level == level
    and period.start == job.now + speed.due_in()
    and period.changeover == speed.wait
    and period.exact_end() == job.now + end
}
