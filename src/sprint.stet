// Finds the way to finish soonest, whatever it costs, for a job that has no level to count on.

part sprint_rules

import ./mix { Period }
import ./situation { Situation }
import ./units { PositiveTicks }

// `time` is how long it takes to finish the job, or none if it never would.
pub data Sprint { first: Size, time: i128? }

pub fn soonest_sprint(job: Situation) -> Sprint {
  claim is_soonest(job, result)

  level = job.soonest()
  Sprint { first: level, time: job.time_alone(job.speeds[level]) }
}

// They stop at the deadline, if the job isn't done by then.
pub fn Sprint.periods(self, job: Situation) -> List<Period> {
  proved require is_soonest(job, self)
  claim @is_laid_out_as(job, result)

  // It's no use planning to wait for a level that has stalled.
  if @time is none and job.speeds[@first].is_out() { return [] }

  end = Int(min(@time else job.time_left, job.time_left))
  period_until(job, @first, end)
}

// A level's period from when it's in service until `end` ticks from now, if it would do any work.
fn period_until(job: Situation, level: Size, end: Int) -> List<Period> {
  speed = job.speeds[level]
  ticks = PositiveTicks.of(end - speed.ready_in()) else return []
  [Period { level, start: job.now + speed.due_in(), changeover: speed.wait, ticks }]
}
