// The numbers that callers give, and the finer ones that plans are worked out in.
//
// The limits are there so that a pace times a number of ticks, or times a cost, fits in an i128.

pub const max_ticks = 10_000_000_000_000
pub const max_work = 1_000_000_000_000_000
pub const max_cost = 1_000_000_000_000

// A moment or a length of time, in a unit that the caller chooses.
pub type Ticks = Int where 0 <= it <= max_ticks
pub type PositiveTicks = Int where 1 <= it <= max_ticks
pub type Work = Int where 0 <= it <= max_work
pub type Cost = Int where 0 <= it <= max_cost
pub type Percent = Int where 0 <= it <= 100

// A unit of work is split into grains, so that a fractional rate is a whole number of grains a
// tick. This is the number of milliseconds in a week, which most everyday fractions divide exactly.
pub const grains_per_unit: i128 = 604_800_000
pub const max_grains: i128 = grains_per_unit * max_work

pub type Grains = i128 where 0 <= it <= max_grains

// Grains per tick.
pub type Pace = i128 where 0 <= it <= max_grains

// So much work in so many ticks.
pub data Rate { work: Work, ticks: PositiveTicks = 1 }

// Rounds down, so that a plan never counts on more work than the rate gives.
pub fn pace_of(rate: Rate) -> Pace {
  claim result * rate.ticks <= rate.work * grains_per_unit < (result + 1) * rate.ticks

  to_grains(rate.work) / rate.ticks
}

pub fn to_grains(work: Work) -> Grains { grains_per_unit * work }

// For showing a pace to people. Plans never use floats.
pub fn units_per_tick(pace: Pace) -> F64 { F64(pace) / F64(grains_per_unit) }
