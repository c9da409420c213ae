// Finds the cheapest way to finish on time with one level, or with one level and then another.
//
// Only safe mixes count: those that would never be cut short by an escalation if all went as
// expected. Any other would quote a cost that the controller won't let the job achieve.
//
// A period starts as soon as it can, so a mix only waits for a level that's due back.

part mix_rules, proofs/mix

import ./frontier { is_beaten, is_poor_value }
import ./situation { Situation, Speed, ticks_for }
import ./staircase { Prices, Staircase }
import ./units { Grains, Pace, PositiveTicks, Ticks, max_ticks }

// A change to a level, which begins at the tick `start`, and then some ticks of work at it.
pub data Period { level: Size, start: Int, changeover: Ticks, ticks: PositiveTicks }

pub fn Period.length(self) -> Int { @changeover + @ticks }

pub fn Period.end(self) -> Int { @start + @length() }

// A changeover is charged like work at the level that it leads to.
pub fn cost_of(period: Period, speeds: [Speed]) -> i128 {
  i128(speeds[period.level].cost) * period.length()
}

pub data Mix { first: Period, second: Period? = none }

pub fn Mix.periods(self) -> List<Period> {
  if @second is some(second) { [@first, second] } else { [@first] }
}

pub fn Mix.cost(self, speeds: [Speed]) -> i128 {
  cost_of(@first, speeds) + if @second is some(second) { cost_of(second, speeds) } else { 0 }
}

pub fn cheapest_mix(job: Situation, fastest: Size) -> Mix {
  require fastest < job.speeds.size and job.should_finish(job.speeds[fastest])
  claim is_cheapest(job, fastest, result)
  claim never panics except ["deep recursion"]

  levels = levels_to_price(job, fastest)
  var best = alone(job, fastest, fastest) else panic("the fastest level finishes in time")
  var best_rank = best.rank(job)
  for i, first in levels {
    invariant every a in 0..i {
      every second in levels { wins_over_all(job, fastest, best, levels[a], second) }
    }

    spec best_before = best
    for j, second in levels {
      invariant is_workable(job, fastest, best) and is_as_good(job, best, best_before)
      invariant best.keeps_to_candidates(job, fastest) and best_rank == best.rank(job)
      invariant every b in 0..j { wins_over_all(job, fastest, best, first, levels[b]) }

      found = if first == second {
        alone(job, fastest, first)
      } else {
        cheapest_pair(job, fastest, first, second)
      }

      if found is some(mix) and mix.rank(job) < best_rank {
        best = mix
        best_rank = mix.rank(job)
      }
    }
  }

  best
}

// Leaves out each level that would do no work, or is beaten by levels in service with no
// changeover. If it takes a changeover to beat a level, that may cost more than it saves, and only
// pricing the level can tell.
fn levels_to_price(job: Situation, fastest: Size) -> List<Size> {
  claim every level: Size { result.has(level) == is_candidate(job, fastest, level) }

  rivals = job.speeds
    .filter(speed => speed.changeover == 0 and not speed.is_out())
    .map(speed => speed.offer())
  var levels = List<Size>()
  for level, speed in job.speeds {
    invariant every other: Size {
      levels.has(other) == (other < level and is_candidate(job, fastest, other))
    }

    if speed.pace == 0 { continue }
    if level == fastest or not is_beaten(speed.offer(), rivals) { levels.push(level) }
  }

  levels
}

// Of two mixes, the first field that differs decides, and the lower wins. The last prefers a later
// change of level, since a change has to be checked.
pub data MixRank {
  cost: i128,
  start: Int,
  moves: Bool,
  has_second: Bool,
  starting_slowness: i128,
  earliness_of_change: Int,
}

MixRank is Ordered

pub fn Mix.rank(self, job: Situation) -> MixRank {
  MixRank {
    cost: @cost(job.speeds),
    start: @first.start,
    moves: job.current != @first.level,
    has_second: @second is not none,
    starting_slowness: -job.speeds[@first.level].pace,
    earliness_of_change: if @second is none { 0 } else { -@first.end() },
  }
}

fn alone(job: Situation, fastest: Size, level: Size) -> Mix? {
  require fastest < job.speeds.size and level < job.speeds.size
  claim is_best(job, fastest, level, level, result)
  claim if level == fastest and job.should_finish(job.speeds[level]) { result is not none }

  proof tests_of_alone_are_exact(job, fastest, level)
  speed = job.speeds[level]
  if not job.should_finish(speed) { return none }

  if level != fastest {
    // As for the second period of a pair, below.
    time = rescue_time(job, fastest) - speed.ready_in()
    if job.work_to_plan > min(speed.pace, job.speeds[fastest].pessimistic_pace) * time {
      return none
    }
  }

  ticks = PositiveTicks(try ticks_for(job.work_to_plan, speed.pace))
  start = job.now + speed.due_in()
  Mix { first: Period { level, start, changeover: speed.changeover_left, ticks } }
}

fn cheapest_pair(job: Situation, fastest: Size, first: Size, second: Size) -> Mix? {
  require max(fastest, max(first, second)) < job.speeds.size and first != second
  claim is_best(job, fastest, first, second, result)

  a = job.speeds[first]
  b = job.speeds[second]
  proof tests_of_pair_are_exact(job, fastest, first, second)
  if b.pace == 0 { return none }

  allowed = first_ticks_allowed(job, fastest, first, second)
  if allowed.low > allowed.high { return none }

  first_ticks = PositiveTicks(cheapest_first_ticks(job.work_to_plan, a, b, allowed))
  second_ticks = PositiveTicks(try ticks_for(job.work_to_plan - a.pace * first_ticks, b.pace))
  opening = Period {
    level: first,
    start: job.now + a.due_in(),
    changeover: a.changeover_left,
    ticks: first_ticks,
  }

  start = max(opening.end(), job.now + b.due_in())
  Mix {
    first: opening,
    second: Period { level: second, start, changeover: b.changeover, ticks: second_ticks },
  }
}

// How long the first level may work, if the pair is to be safe and on time.
fn first_ticks_allowed(job: Situation, fastest: Size, first: Size, second: Size) -> Span {
  require max(fastest, max(first, second)) < job.speeds.size
  claim result.low >= 1 and result.high <= job.time_left
  claim every x: Int { result.has(x) == is_allowed(job, fastest, first, second, x) }

  a = job.speeds[first]
  b = job.speeds[second]
  work = job.work_to_plan
  workless_ticks = a.ready_in() + b.changeover
  rescue_pace = job.speeds[fastest].pessimistic_pace

  // It has to leave some work, but no more than the second level can do by the deadline.
  var span = Span { low: 1, high: job.time_left }.at_least(-a.pace, 1 - work)
  span = span.leaving_time(work, a.pace, then: b.pace, time: job.time_left - workless_ticks)
  if b.is_out() {
    span = span.at_least(a.pace, work - b.pace * (job.time_left - b.ready_in()))
  }

  // Slack changes steadily through a period, so it's enough to test the first tick and the last.
  if first != fastest {
    time = rescue_time(job, fastest) - a.ready_in()
    if work > rescue_pace * time { return span.emptied() }
    span = span.leaving_time(work + a.pace, a.pace, then: rescue_pace, time: time + 1)
  }

  // In the period that ends the job, those two tests come to finishing at the lower of two paces.
  if second != fastest {
    time = rescue_time(job, fastest)
    pace = min(b.pace, rescue_pace)
    span = span.leaving_time(work, a.pace, then: pace, time: time - workless_ticks)
    if b.is_out() {
      span = span.at_least(a.pace, work - pace * (time - b.ready_in()))
    }
  }

  span
}

// The working time that the fastest level would have, if the next tick were lost at another.
fn rescue_time(job: Situation, fastest: Size) -> Int {
  job.time_left - 1 - job.speeds[fastest].changeover
}

fn cheapest_first_ticks(work: Grains, a: Speed, b: Speed, allowed: Span) -> i128 {
  require b.pace > 0 and allowed.low <= allowed.high
  proved require allowed.low >= 1 and allowed.high <= max_ticks and a.pace * allowed.high < work
  claim allowed.has(result)
  claim every x: Int {
    if allowed.has(x) { is_better_split(work, a, b, result, x) }
  }

  left = work - a.pace * allowed.low
  second_ticks = Staircase { rise: -a.pace, offset: left + b.pace - 1, run: b.pace }
  prices = Prices { x: a.cost, y: b.cost }
  proof staircase_prices_pair(work, a, b, allowed, second_ticks, prices)
  allowed.low + second_ticks.cheapest(prices, allowed.high - allowed.low)
}

// The whole numbers from low to high, including both.
data Span { low: i128, high: i128 }

fn Span.emptied(self) -> Span { Span { ..self, high: min(@high, @low - 1) } }

// Keeps each x for which x ticks at one pace, and the rest of the time at another, do the work.
fn Span.leaving_time(self, work: i128, pace: Pace, then: Pace, time: Int) -> Span {
  claim result.is_within(self)
  claim every x: Int {
    result.has(x) == (@has(x) and is_in_reach(work, pace, x, then, time))
  }

  @at_least(pace - then, work - then * time)
}

// Keeps each x for which slope * x >= bound.
fn Span.at_least(self, slope: i128, bound: i128) -> Span {
  claim result.is_within(self)
  claim every x: Int { result.has(x) == (@has(x) and slope * x >= bound) }

  if slope > 0 {
    return Span { ..self, low: max(@low, (bound + slope - 1).floor_div(slope)) }
  }

  if slope < 0 {
    return Span { ..self, high: min(@high, (-bound).floor_div(-slope)) }
  }

  if bound <= 0 { self } else { @emptied() }
}
