// All that a plan depends on, and the rule that says how long a slower level may be used.

import ./frontier { Offer }
import ./units { Cost, FineRate, Grains, Pace, Parts, PositiveTicks, Ticks }

pub type Service = in_service | due_in(PositiveTicks) | out_indefinitely

// A level as it stands now. Its rates are in parts a tick, and are only for comparing it with other
// levels. Its paces are in grains a tick, and are what a plan counts on. See units.stet.
pub data Speed {
  cost: Cost,
  changeover: Ticks,
  service: Service,
  // The changeover that it needs if it goes first. For the level in use, that's only what's left.
  changeover_left: Ticks,
  listed_rate: Parts,
  expected_rate: FineRate,
  // The expected rate, rounded down to grains.
  pace: Pace,
  pessimistic_pace: Pace,
  // The working time after which its estimate will next be revised.
  next_estimate_in: PositiveTicks,
}
  where changeover_left <= changeover
    and pessimistic_pace <= pace
    and (service == :in_service or changeover_left == changeover)
    and (service != :out_indefinitely or pace == 0)

pub fn Speed.is_out(self) -> Bool { @service != :in_service }

// The ticks until it's due back, or 0 if it isn't due.
pub fn Speed.due_in(self) -> Ticks {
  if @service is :due_in(ticks) { ticks } else { 0 }
}

// The ticks until it would start work, if it went first.
pub fn Speed.ready_in(self) -> Int { @due_in() + @changeover_left }

pub fn Speed.offer(self) -> Offer {
  claim result.rate == @expected_rate and result.cost == @cost

  Offer { rate: @expected_rate, cost: @cost }
}

// A job that isn't finished. A level is a position in speeds.
pub data Situation {
  speeds: List<Speed>,
  current: Size?,
  // A hair less than the work that's left, to make up for paces that were rounded down.
  work_to_plan: Grains,
  now: Ticks,
  time_left: Ticks,
} where speeds.size > 0 and work_to_plan > 0

// It's now if the deadline has passed.
pub spec fn Situation.deadline(self) -> Int { @now + @time_left }

// How long a level is expected to take by itself, or none if it's making no progress.
pub fn Situation.time_alone(self, speed: Speed) -> i128? {
  speed.ready_in() + (try ticks_for(@work_to_plan, speed.pace))
}

pub fn Situation.pessimistic_time_alone(self, speed: Speed) -> i128? {
  claim @safely_finishes(speed) == (result is some(time) and time <= @time_left)

  speed.ready_in() + (try ticks_for(@work_to_plan, speed.pessimistic_pace))
}

pub spec fn Situation.is_done_in(self, speed: Speed, ticks: Int) -> Bool {
  @work_to_plan <= speed.pace * (ticks - speed.ready_in())
}

// Whether a level is expected to meet the deadline by itself.
pub fn Situation.should_finish(self, speed: Speed) -> Bool {
  @work_to_plan <= speed.pace * (@time_left - speed.ready_in())
}

// Whether it would even at its pessimistic pace.
pub fn Situation.safely_finishes(self, speed: Speed) -> Bool {
  @work_to_plan <= speed.pessimistic_pace * (@time_left - speed.ready_in())
}

// A level that's out is only counted on if it would safely finish. So whenever there's time to
// change to the fastest, there's also time to wait for it, and slack doesn't depend on its return.
pub fn Situation.may_be_fastest(self, speed: Speed) -> Bool {
  @should_finish(speed) and (not speed.is_out() or @safely_finishes(speed))
}

// The next tick at which any level is due back.
pub fn Situation.next_due(self) -> Int? {
  claim @is_next_due(result)

  first = try @speeds.filter(speed => speed.due_in() > 0).min_by(speed => speed.due_in())
  @now + first.due_in()
}

pub spec fn Situation.is_next_due(self, found: Int?) -> Bool {
  tick = found else return every speed in @speeds { speed.due_in() == 0 }
  @has_none_due_before(tick) and not @has_none_due_before(tick + 1)
}

pub spec fn Situation.has_none_due_before(self, tick: Int) -> Bool {
  every speed in @speeds { speed.due_in() == 0 or @now + speed.due_in() >= tick }
}

// The most ticks that could pass at another level, with no progress at all, and still leave time to
// change to the fastest and finish at its pessimistic pace. It's none if there isn't time even now.
pub fn Situation.slack(self, fastest: Speed) -> Ticks? {
  claim if result is some(ticks) {
    fastest.pessimistic_pace * (@time_left - ticks - fastest.changeover - 1)
      < @work_to_plan
      <= fastest.pessimistic_pace * (@time_left - ticks - fastest.changeover)
  }

  ticks = try ticks_for(@work_to_plan, fastest.pessimistic_pace)
  Ticks.of(@time_left - fastest.changeover - ticks)
}

// The fewest whole ticks that do the work, or none at a pace of zero.
pub fn ticks_for(work: Grains, pace: Pace) -> i128? {
  claim (result is none) == (pace == 0)
  claim if result is some(ticks) { pace * (ticks - 1) < work <= pace * ticks }

  if pace == 0 { none } else { (work + pace - 1) / pace }
}
