part of mix

spec fn Span.has(self, x: Int) -> Bool { @low <= x <= @high }

spec fn Span.is_within(self, outer: Span) -> Bool { outer.low <= @low and @high <= outer.high }

spec fn Mix.goes(self, first: Size, last: Size) -> Bool {
  @first.level == first and (@second else @first).level == last
}

// No workable mix from `first` to `last` is better than `mix`.
spec fn wins_over_all(job: Situation, fastest: Size, mix: Mix, first: Size, last: Size) -> Bool {
  every other: Mix {
    if is_workable(job, fastest, other) and other.goes(first, last) { is_as_good(job, mix, other) }
  }
}

spec fn is_best(job: Situation, fastest: Size, first: Size, last: Size, found: Mix?) -> Bool {
  match found {
    some(mix) => is_workable(job, fastest, mix)
      and mix.goes(first, last)
      and wins_over_all(job, fastest, mix, first, last)
    none => every other: Mix {
      not (is_workable(job, fastest, other) and other.goes(first, last))
    }
  }
}

spec fn rounded_up(work: Int, pace: Int) -> Int {
  opaque

  claim if pace > 0 { pace * (result - 1) < work <= pace * result }

  if pace > 0 { (work + pace - 1).floor_div(pace) } else { 0 }
}

// The cost of x ticks at a and the rest of the work at b, apart from changeovers.
spec fn pair_cost(work: Int, a: Speed, b: Speed, x: Int) -> Int {
  a.cost * x + b.cost * rounded_up(work - a.pace * x, b.pace)
}

// It's cheaper to spend x ticks at a than `other` ticks, or as cheap and x is no fewer.
spec fn is_better_split(work: Int, a: Speed, b: Speed, x: Int, other: Int) -> Bool {
  saved = pair_cost(work, a, b, other) - pair_cost(work, a, b, x)
  saved > 0 or (saved == 0 and x >= other)
}

proof fn staircase_prices_pair(
  work: Int,
  a: Speed,
  b: Speed,
  span: Span,
  stairs: Staircase,
  prices: Prices,
) {
  require stairs.rise == -a.pace and stairs.run == b.pace
  require stairs.offset == work - a.pace * span.low + b.pace - 1
  require prices.x == a.cost and prices.y == b.cost
  claim every x in span.low..=span.high {
    pair_cost(work, a, b, x) == a.cost * span.low + stairs.exact_cost(prices, x - span.low)
  }
}

proof fn ends_decide_reach(left: Int, pace: Int, ticks: Int, rescue_pace: Int, time: Int) {
  require ticks >= 1
  claim stays_in_reach(left, pace, ticks, rescue_pace, time)
    == (is_in_reach(left, pace, 0, rescue_pace, time)
      and is_in_reach(left, pace, ticks - 1, rescue_pace, time))
}

proof fn fits_if_pace_allows(left: Int, pace: Int, ticks: Int, time: Int) {
  require pace * (ticks - 1) < left <= pace * ticks
  claim (ticks <= time) == (left <= pace * time)
}

proof fn lower_pace_decides_reach(left: Int, pace: Int, ticks: Int, rescue_pace: Int, time: Int) {
  require ticks >= 1, rescue_pace >= 0, pace * (ticks - 1) < left <= pace * ticks
  claim stays_in_reach(left, pace, ticks, rescue_pace, time)
    == (left <= min(pace, rescue_pace) * time)
}

spec fn is_allowed_alone(job: Situation, fastest: Size, level: Size) -> Bool {
  require fastest < job.speeds.size and level < job.speeds.size

  speed = job.speeds[level]
  rescue = job.speeds[fastest]
  time = job.time_left - 1 - rescue.changeover - speed.ready_in()
  job.work_to_plan <= speed.pace * (job.time_left - speed.ready_in())
    and (level == fastest or job.work_to_plan <= min(speed.pace, rescue.pessimistic_pace) * time)
}

// The mix is one level for just as long as the work takes.
spec fn is_lone(job: Situation, level: Size, mix: Mix) -> Bool {
  require level < job.speeds.size

  speed = job.speeds[level]
  mix.second is none
    and mix.first.level == level
    and mix.first.start == job.now + speed.due_in()
    and mix.first.changeover == speed.changeover_left
    and speed.pace * (mix.first.ticks - 1) < job.work_to_plan <= speed.pace * mix.first.ticks
}

proof fn tests_of_alone_are_exact(job: Situation, fastest: Size, level: Size) {
  require fastest < job.speeds.size and level < job.speeds.size
  claim every mix: Mix {
    (is_workable(job, fastest, mix) and mix.goes(level, level))
      == (is_lone(job, level, mix) and is_allowed_alone(job, fastest, level))
  } by {
    if is_lone(job, level, mix) {
      speed = job.speeds[level]
      rescue = job.speeds[fastest]
      ticks = mix.first.ticks
      time = job.time_left - speed.ready_in()
      lower_pace_decides_reach(
        job.work_to_plan,
        speed.pace,
        ticks,
        rescue.pessimistic_pace,
        time - 1 - rescue.changeover,
      )
    }
  }
}

// The tests that first_ticks_allowed makes, for x ticks at the first level.
spec fn is_allowed(job: Situation, fastest: Size, first: Size, second: Size, x: Int) -> Bool {
  require max(fastest, max(first, second)) < job.speeds.size

  a = job.speeds[first]
  b = job.speeds[second]
  work = job.work_to_plan
  rescue_pace = job.speeds[fastest].pessimistic_pace
  time = job.time_left - 1 - job.speeds[fastest].changeover - a.ready_in()
  1 <= x <= job.time_left
    and a.pace * x < work
    and is_in_reach(work, a.pace, x, b.pace, job.time_left - a.ready_in() - b.changeover)
    and (not b.is_out() or is_back_in_time(job, fastest, second, work - a.pace * x))
    and (first == fastest
      or (work <= rescue_pace * time
        and is_in_reach(work + a.pace, a.pace, x, rescue_pace, time + 1)))
    and (second == fastest
      or is_in_reach(work, a.pace, x, min(b.pace, rescue_pace), time - b.changeover))
}

// A last period that started when its level is due back would be safe and on time.
spec fn is_back_in_time(job: Situation, fastest: Size, level: Size, left: Int) -> Bool {
  require max(fastest, level) < job.speeds.size

  speed = job.speeds[level]
  rescue = job.speeds[fastest]
  time = job.time_left - speed.ready_in()
  left <= speed.pace * time
    and (level == fastest
      or left <= min(speed.pace, rescue.pessimistic_pace) * (time - 1 - rescue.changeover))
}

// The mix is one level and then another, for just as long as the work takes.
spec fn is_pair(job: Situation, first: Size, second: Size, mix: Mix) -> Bool {
  require max(first, second) < job.speeds.size

  a = job.speeds[first]
  b = job.speeds[second]
  last = mix.second else return false
  mix.goes(first, second)
    and mix.first.start == job.now + a.due_in()
    and mix.first.changeover == a.changeover_left
    and last.start == max(mix.first.exact_end(), job.now + b.due_in())
    and last.changeover == b.changeover
    and b.pace * (last.ticks - 1)
      < job.work_to_plan - a.pace * mix.first.ticks
      <= b.pace * last.ticks
}

spec fn pair_is_tested_exactly(
  job: Situation,
  fastest: Size,
  first: Size,
  second: Size,
  mix: Mix,
) -> Bool {
  require max(fastest, max(first, second)) < job.speeds.size

  (is_workable(job, fastest, mix) and mix.goes(first, second))
    == (is_pair(job, first, second, mix)
      and is_allowed(job, fastest, first, second, mix.first.ticks))
}

proof fn tests_of_one_pair(job: Situation, fastest: Size, first: Size, second: Size, mix: Mix) {
  require max(fastest, max(first, second)) < job.speeds.size and first != second
  claim pair_is_tested_exactly(job, fastest, first, second, mix)

  if is_pair(job, first, second, mix) and mix.second is some(last) {
    a = job.speeds[first]
    b = job.speeds[second]
    x = mix.first.ticks
    left = job.work_to_plan - a.pace * x
    rescue_pace = job.speeds[fastest].pessimistic_pace
    time = job.time_left - 1 - job.speeds[fastest].changeover - a.ready_in()
    prove left > 0
    ends_decide_reach(job.work_to_plan, a.pace, x, rescue_pace, time)
    fits_if_pace_allows(left, b.pace, last.ticks, job.deadline() - last.start - b.changeover)
    lower_pace_decides_reach(
      left,
      b.pace,
      last.ticks,
      rescue_pace,
      job.deadline() - last.start - b.changeover - 1 - job.speeds[fastest].changeover,
    )
  }
}

proof fn tests_of_pair_are_exact(job: Situation, fastest: Size, first: Size, second: Size) {
  require max(fastest, max(first, second)) < job.speeds.size and first != second

  spec a = job.speeds[first]
  spec b = job.speeds[second]
  claim every mix: Mix {
    (is_workable(job, fastest, mix) and mix.goes(first, second))
      == (is_pair(job, first, second, mix)
        and is_allowed(job, fastest, first, second, mix.first.ticks))
  } by {
    tests_of_one_pair(job, fastest, first, second, mix)
  }

  claim every mix: Mix {
    if is_pair(job, first, second, mix) {
      mix.exact_cost(job.speeds)
        == a.cost * a.changeover_left
          + b.cost * b.changeover
          + pair_cost(job.work_to_plan, a, b, mix.first.ticks)
    }
  }
}

pub proof fn first_tick_is_safe(job: Situation, fastest: Size, mix: Mix) {
  require is_workable(job, fastest, mix)

  spec rescue = job.speeds[fastest]
  claim mix.first.level == fastest
    or job.work_to_plan <= rescue.pessimistic_pace * (job.time_left - 1 - rescue.changeover)
}

// A wait ends with a slower level's first tick, which is safe, or with the return of the fastest,
// which would safely finish from there.
pub proof fn waits_are_safe(job: Situation, fastest: Size, mix: Mix) {
  require is_workable(job, fastest, mix) and job.may_be_fastest(job.speeds[fastest])
  claim waits_safely(job, fastest, mix)

  // The reason is the same for either period.
  wait_is_safe(job, fastest, job.now, mix.first, job.work_to_plan)
  if mix.second is some(second) {
    left = job.work_to_plan - job.speeds[mix.first.level].pace * mix.first.ticks
    wait_is_safe(job, fastest, mix.first.exact_end(), second, left)
  }
}

proof fn wait_is_safe(job: Situation, fastest: Size, from: Int, period: Period, left: Int) {
  require is_safe(job, fastest, period, left) and job.may_be_fastest(job.speeds[fastest])
  require period.start == max(from, job.now + job.speeds[period.level].due_in())
  require from >= job.now, left <= job.work_to_plan
  claim may_wait(job, fastest, from, period.start, left)

  rescue = job.speeds[fastest]
  time = job.deadline() - period.start - period.changeover - 1 - rescue.changeover
  ends_decide_reach(
    left,
    job.speeds[period.level].pace,
    period.ticks,
    rescue.pessimistic_pace,
    time,
  )
}
