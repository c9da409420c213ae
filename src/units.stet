// The numbers that callers give, and the finer ones that plans are worked out in.
//
// Work has four measures. From the coarsest to the finest, they are:
//
// - The unit, which is the caller's own. Totals, reports and listed rates are whole units.
// - The grain, which each plan is worked out in. It's from 1 to 10^12 parts, and is chosen afresh
//   for each plan, as the finest power of ten with which the plan's arithmetic can't overflow.
// - The part, which is a fixed fraction of a unit. Rates are learned in parts, and a level's value
//   is judged in them, so that neither depends on the size of the job.
// - The sliver, which is a fixed fraction of a part. It keeps what's left of a rate beyond whole
//   parts, so that a mean is rounded only once.
//
// Work a tick is called a pace when it's in grains, and a rate in any other measure. So a Rate in
// units becomes a FineRate in parts and slivers, and the mean of those is rounded down to a Pace.
// That could cost a plan a tick, so work_to_plan takes a hair off the work to make up for it.
//
// The limits are there so that a pace times a number of ticks, or times a cost, fits in an i128.

pub const max_ticks = 10_000_000_000_000
pub const max_work = 1_000_000_000_000_000
pub const max_cost = 1_000_000_000_000

// A moment or a length of time, in a unit that the caller chooses.
pub type Ticks = Int where 0 <= it <= max_ticks
pub type PositiveTicks = Int where 1 <= it <= max_ticks
pub type Work = Int where 0 <= it <= max_work
pub type Cost = Int where 0 <= it <= max_cost
pub type Percent = Int where 0 <= it <= 100

// So much work in so many ticks.
pub data Rate { work: Work, ticks: PositiveTicks = 1 }

// Any rate is very nearly a whole number of parts a tick. The first factor is the number of
// milliseconds in a week, which most everyday fractions divide exactly.
pub const parts_per_unit: i128 = 604_800_000 * max_grain_size
pub const max_parts: i128 = parts_per_unit * max_work

pub type Parts = i128 where 0 <= it <= max_parts

const max_grain_size: i128 = 1_000_000_000_000
pub const max_grains: i128 = max_parts / max_grain_size

// The parts in a grain.
pub type GrainSize = i128 where 1 <= it <= max_grain_size
pub type Grains = i128 where 0 <= it <= max_grains

// Grains per tick.
pub type Pace = i128 where 0 <= it <= max_grains

pub fn to_parts(work: Work) -> Parts { parts_per_unit * work }

// The whole parts that a rate does in a tick, rounded down.
pub fn parts_per_tick(rate: Rate) -> Parts {
  claim result * rate.ticks <= rate.work * parts_per_unit < (result + 1) * rate.ticks

  to_parts(rate.work) / rate.ticks
}

pub const slivers_per_part: i128 = 10_000_000_000_000_000_000_000_000

pub type Slivers = i128 where 0 <= it < slivers_per_part

// So many parts and slivers a tick.
pub data FineRate { parts: Parts, slivers: Slivers }

pub spec fn FineRate.in_slivers(self) -> Int { @parts * slivers_per_part + @slivers }

// The slivers are rounded up, so that fractions that make a whole part don't fall short of it.
pub fn fine_rate(rate: Rate) -> FineRate {
  spec exact = rate.work * parts_per_unit * slivers_per_part

  claim result.is_rate_of(rate.work, rate.ticks)
  claim (result.in_slivers() - 1) * rate.ticks < exact <= result.in_slivers() * rate.ticks

  left_over = to_parts(rate.work) % rate.ticks
  FineRate {
    parts: parts_per_tick(rate),
    slivers: (left_over * slivers_per_part + rate.ticks - 1) / rate.ticks,
  }
}

pub spec fn FineRate.is_rate_of(self, work: Int, ticks: Int) -> Bool {
  ticks > 0
    and @parts == work * parts_per_unit / ticks
    and @slivers == (work * parts_per_unit % ticks * slivers_per_part + ticks - 1) / ticks
}

// The largest amount in a plan is at least this many grains.
pub const precision: i128 = 100_000_000_000_000_000_000

// The finest grain that can count this much. It's a power of ten, to keep everyday fractions exact.
pub fn grain_size_for(largest: Parts) -> GrainSize {
  claim largest <= result * max_grains and parts_per_unit % result == 0
  claim result * precision <= max(largest, parts_per_unit)

  var size: GrainSize = 1
  while size * max_grains < largest {
    invariant any zeros in 0..=12 { size == 10.pow(zeros) }
    invariant size == 1 or size * max_grains < 10 * largest
    decreases max_grain_size - size

    size *= 10
  }

  size
}

// Rounds down, which loses nothing of a whole number of units.
pub fn to_grains(parts: Parts, size: GrainSize) -> Grains {
  require parts <= size * max_grains
  claim result * size <= parts < (result + 1) * size

  parts / size
}

pub const billionth_of_a_unit: i128 = parts_per_unit / 1_000_000_000

// Rounding takes under two grains a tick from a pace, so this makes up for a million ticks of it.
const rounding_allowance: i128 = 2 * 1_000_000

// The work that a plan has to do. It's a hair less than what's left, so that a pace that was
// rounded down isn't given a tick too many.
pub fn work_to_plan(left: Work, size: GrainSize) -> Grains {
  require left > 0 and to_parts(left) <= size * max_grains
  proved require parts_per_unit % size == 0
  claim 0 <= to_parts(left) - result * size < billionth_of_a_unit

  to_grains(to_parts(left), size) - min(rounding_allowance, (billionth_of_a_unit - 1) / size)
}

// For showing a rate to people. Plans never use floats. A float can't hold all the digits of a
// number of parts, so dividing in one step would show 63 as 63.00000000000001.
pub fn to_units(parts: Parts) -> F64 {
  trillions = F64(parts / trillion) + F64(parts % trillion) / F64(trillion)
  trillions / F64(parts_per_unit / trillion)
}

const trillion: i128 = 1_000_000_000_000
