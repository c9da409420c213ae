// What a mix has to be, tick by tick. The search in mix.stet is proved against these definitions.

part of mix

pub spec fn Period.exact_end(self) -> Int { @start + @changeover + @ticks }

pub spec fn Mix.exact_cost(self, speeds: [Speed]) -> Int {
  charge(@first, speeds) + if @second is some(second) { charge(second, speeds) } else { 0 }
}

pub spec fn charge(period: Period, speeds: [Speed]) -> Int {
  speed = speeds.get(period.level) else return 0
  speed.cost * (period.changeover + period.ticks)
}

pub spec fn work_of(periods: [Period], speeds: [Speed]) -> Int {
  periods.sum(period => work_in(period, speeds))
}

spec fn work_in(period: Period, speeds: [Speed]) -> Int {
  speed = speeds.get(period.level) else return 0
  speed.pace * period.ticks
}

// The mix is workable and uses no level that's ruled out, and no other such mix is better.
pub spec fn is_cheapest(job: Situation, fastest: Size, mix: Mix) -> Bool {
  is_workable(job, fastest, mix)
    and mix.keeps_to_candidates(job, fastest)
    and is_unbeaten(job, fastest, mix)
}

pub spec fn is_unbeaten(job: Situation, fastest: Size, mix: Mix) -> Bool {
  every other: Mix {
    if is_workable(job, fastest, other) and other.keeps_to_candidates(job, fastest) {
      is_as_good(job, mix, other)
    }
  }
}

// The cheaper mix is better. Of two that cost the same, it's the one that starts sooner, then the
// one that stays at the current level, then one with a single period, then the faster start, and
// then the one that changes level later.
spec fn is_as_good(job: Situation, mix: Mix, other: Mix) -> Bool {
  saved = other.exact_cost(job.speeds) - mix.exact_cost(job.speeds)
  if saved != 0 { return saved > 0 }
  if mix.first.start != other.first.start { return mix.first.start < other.first.start }

  stays = job.current == mix.first.level
  if stays != (job.current == other.first.level) { return stays }
  if (mix.second is none) != (other.second is none) { return mix.second is none }

  lead = mix.starting_pace(job.speeds) - other.starting_pace(job.speeds)
  if lead != 0 { return lead > 0 }
  mix.second is none or mix.first.exact_end() >= other.first.exact_end()
}

spec fn Mix.starting_pace(self, speeds: [Speed]) -> Int {
  speed = speeds.get(@first.level) else return 0
  speed.pace
}

spec fn Mix.keeps_to_candidates(self, job: Situation, fastest: Size) -> Bool {
  last = @second else @first
  is_candidate(job, fastest, @first.level) and is_candidate(job, fastest, last.level)
}

// A level is ruled out only if it has stalled or is out with no due tick, or if it isn't the
// fastest, and levels in service with no changeover beat it.
spec fn is_candidate(job: Situation, fastest: Size, level: Size) -> Bool {
  speed = job.speeds.get(level) else return false
  if speed.pace == 0 or speed.service == :out_indefinitely { return false }

  rivals = job.speeds
    .filter(rival => rival.changeover == 0 and not rival.is_out())
    .map(rival => rival.offer())
  level == fastest or not is_poor_value(speed.offer(), rivals)
}

// The mix allows for each outage and changeover, is safe throughout, and finishes the job on time.
pub spec fn is_workable(job: Situation, fastest: Size, mix: Mix) -> Bool {
  first = mix.first
  if not is_safe(job, fastest, first, job.work_to_plan) { return false }
  if first.start != job.now + job.speeds[first.level].due_in() { return false }
  if first.changeover != job.speeds[first.level].changeover_left { return false }
  second = mix.second else return ends_job(job, first, job.work_to_plan)

  left = job.work_to_plan - job.speeds[first.level].pace * first.ticks
  is_safe(job, fastest, second, left)
    and second.level != first.level
    and second.start == max(first.exact_end(), job.now + job.speeds[second.level].due_in())
    and second.changeover == job.speeds[second.level].changeover
    and ends_job(job, second, left)
}

// For a period that begins with `left` to do: if any tick at a slower level were lost, the fastest
// could still take over and finish at its pessimistic pace.
spec fn is_safe(job: Situation, fastest: Size, period: Period, left: Int) -> Bool {
  speed = job.speeds.get(period.level) else return false
  rescue = job.speeds.get(fastest) else return false
  time = job.deadline() - period.start - period.changeover - 1 - rescue.changeover
  period.level == fastest
    or stays_in_reach(left, speed.pace, period.ticks, rescue.pessimistic_pace, time)
}

// After each wait, the fastest could still take over once it's back, and finish at its pessimistic
// pace. The search doesn't test this, since it's true of every workable mix.
pub spec fn waits_safely(job: Situation, fastest: Size, mix: Mix) -> Bool {
  speed = job.speeds.get(mix.first.level) else return false
  if not may_wait(job, fastest, job.now, mix.first.start, job.work_to_plan) { return false }
  second = mix.second else return true
  left = job.work_to_plan - speed.pace * mix.first.ticks
  may_wait(job, fastest, mix.first.exact_end(), second.start, left)
}

spec fn may_wait(job: Situation, fastest: Size, from: Int, to: Int, left: Int) -> Bool {
  rescue = job.speeds.get(fastest) else return false
  takeover = max(to, job.now + rescue.due_in())
  from == to or left <= rescue.pessimistic_pace * (job.deadline() - takeover - rescue.changeover)
}

spec fn stays_in_reach(left: Int, pace: Int, ticks: Int, rescue_pace: Int, time: Int) -> Bool {
  opaque

  every tick in 0..ticks { is_in_reach(left, pace, tick, rescue_pace, time) }
}

spec fn is_in_reach(left: Int, pace: Int, tick: Int, rescue_pace: Int, time: Int) -> Bool {
  left - pace * tick <= rescue_pace * (time - tick)
}

// The period does what's left by the deadline, and has no tick after the work has run out.
spec fn ends_job(job: Situation, period: Period, left: Int) -> Bool {
  speed = job.speeds.get(period.level) else return false
  speed.pace * (period.ticks - 1) < left <= speed.pace * period.ticks
    and period.exact_end() <= job.deadline()
}
