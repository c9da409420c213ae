// Chooses the fastest level, which is the one that a job escalates to. Every other level counts as
// slower, even if its pace is higher.
//
// Of the levels that may be the fastest, these decide in turn:
//
// 1. It would safely finish.
// 2. It has the highest pace.
// 3. Counting on it allows the best mix.
// 4. That mix starts at it.
// 5. It needs the least time to take over, so it can be left until later.
// 6. It's the favorite of the levels that tie on the first two.
// 7. It's listed first.
//
// The first two are a Standing, and the others a TieRank.

part strategy_rules

import ./mix { Mix, MixRank, cheapest_mix, is_cheapest, is_unbeaten, is_workable }
import ./situation { Situation, Speed, ticks_for }
import ./units { Pace }

// A mix, and the level to escalate to if it falls behind.
pub data Strategy { fastest: Size, mix: Mix }

// The first field that differs decides, and the higher wins.
data Standing { is_safe: Bool, pace: Pace }

Standing is Ordered

// Any level that may be the fastest stands higher than this.
const lowest = Standing { is_safe: false, pace: 0 }

// The first field that differs decides, and the lower wins.
data TieRank {
  mix: MixRank,
  starts_elsewhere: Bool,
  takeover_time: i128,
  is_not_favorite: Bool,
  level: Size,
}

TieRank is Ordered

// It's none if no level may be the fastest.
pub fn best_strategy(job: Situation) -> Strategy? {
  claim is_fastest(job, result?.fastest)
  claim if result is some(found) {
    is_cheapest(job, found.fastest, found.mix) and wins_ties(job, found.fastest, found.mix)
  }

  claim never panics except ["deep recursion"]
  claim terminates

  levels = equally_fastest(job)
  var best = strategy_for(job, try levels.first())
  if levels.size == 1 { return best }

  favorite = favorite_of(job, levels)
  for at in 1..levels.size {
    invariant is_fastest(job, best.fastest) and is_cheapest(job, best.fastest, best.mix)
    invariant every earlier in 0..at { is_unbeaten(job, levels[earlier], best.mix) }

    rival = strategy_for(job, levels[at])
    if rival.rank(job, favorite) < best.rank(job, favorite) { best = rival }
  }

  best
}

// The levels that share the highest standing.
pub fn equally_fastest(job: Situation) -> List<Size> {
  claim every level: Size { result.has(level) == is_fastest(job, level) }
  claim result.is_empty() == is_fastest(job, none)

  var levels = List<Size>(), top = lowest
  for level, speed in job.speeds {
    invariant every other: Size {
      levels.has(other) == (other < level and standing_of(job, job.speeds[other]) == top)
    }

    invariant if levels.first() is some(first) {
      standing_of(job, job.speeds[first]) == top
    } else {
      top == lowest
    }

    invariant every other in 0..level {
      if standing_of(job, job.speeds[other]) is some(found) { lowest < found <= top }
    }

    standing = standing_of(job, speed) else continue
    if standing > top {
      top = standing
      levels.clear()
    }

    if standing == top { levels.push(level) }
  }

  levels
}

fn standing_of(job: Situation, speed: Speed) -> Standing? {
  if not job.may_be_fastest(speed) { return none }
  Standing { is_safe: job.safely_finishes(speed), pace: speed.pace }
}

fn strategy_for(job: Situation, fastest: Size) -> Strategy {
  proved require is_fastest(job, fastest)

  Strategy { fastest, mix: cheapest_mix(job, fastest) }
}

fn Strategy.rank(self, job: Situation, favorite: Size) -> TieRank {
  proved require is_workable(job, @fastest, @mix)
  claim never panics

  TieRank {
    mix: @mix.rank(job),
    starts_elsewhere: @mix.first.level != @fastest,
    takeover_time: takeover_time(job, job.speeds[@fastest]),
    is_not_favorite: @fastest != favorite,
    level: @fastest,
  }
}

// How long a level would need to take over from another, and finish at its pessimistic pace.
fn takeover_time(job: Situation, speed: Speed) -> i128 {
  working_time = ticks_for(job.work_to_plan, speed.pessimistic_pace)
  never_last(working_time.map(ticks => speed.changeover + ticks))
}

// The level that would finish soonest by itself at its pessimistic pace, then the cheaper, and then
// the one that's listed first. Unlike a takeover's time, that includes any wait, and leaves out
// a changeover that's over.
fn favorite_of(job: Situation, levels: [Size]) -> Size {
  proved require levels.size > 0 and every level in levels { level < job.speeds.size }

  levels.min_by(level => {
    speed = job.speeds[level]
    (never_last(job.pessimistic_time_alone(speed)), speed.cost)
  }) else panic("a tie has levels")
}

// A sort key for a time that may never come.
fn never_last(time: i128?) -> i128 { time else i128.max_value() }
