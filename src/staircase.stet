// Finds the cheapest point on a staircase, which is a straight line rounded to whole numbers.
//
// This is how two levels share a job in whole ticks: x ticks at one leave y ticks for the other.
// Because y is rounded, the cheapest x may be anywhere in its range, and there may be trillions.

part proofs/staircase

import ./units { max_cost, max_grains, max_ticks }

// The points where y = floor((rise * x + offset) / run).
pub data Staircase { rise: i128, offset: i128, run: i128 } where run > 0

// What each step along x and along y costs.
pub data Prices { x: i128, y: i128 }

fn Staircase.height(self, x: i128) -> i128 {
  claim result == @exact_height(x)

  (@rise * x + @offset).floor_div(@run)
}

fn Staircase.cost(self, prices: Prices, x: i128) -> i128 {
  claim result == @exact_cost(prices, x)

  prices.x * x + prices.y * @height(x)
}

// The same height and cost for claims, where nothing overflows.
pub spec fn Staircase.exact_height(self, x: Int) -> Int {
  opaque

  claim @run * result <= @rise * x + @offset < @run * (result + 1)

  rounded_down(@rise * x + @offset, @run)
}

pub spec fn Staircase.exact_cost(self, prices: Prices, x: Int) -> Int {
  prices.x * x + prices.y * @exact_height(x)
}

// The point at x is cheaper than the one at `other`, or as cheap and no earlier.
pub spec fn Staircase.prefers(self, prices: Prices, x: Int, other: Int) -> Bool {
  saved = @exact_cost(prices, other) - @exact_cost(prices, x)
  saved > 0 or (saved == 0 and x >= other)
}

spec fn rounded_down(dividend: Int, divisor: Int) -> Int {
  require divisor > 0

  dividend.floor_div(divisor)
}

const max_gross: i128 = 8 * max_grains * max_cost

// The numbers for which the search can't overflow.
pub spec fn Staircase.is_in_range(self, prices: Prices, last: Int) -> Bool {
  max(magnitude(@rise), @run) <= max_grains
    and magnitude(@offset) <= 2 * max_grains
    and 0 <= last <= max_ticks
    and (@can_start(prices, last) or @can_continue(prices, last))
}

// The search starts with two levels' costs, and with the work of one job.
spec fn Staircase.can_start(self, prices: Prices, last: Int) -> Bool {
  max(magnitude(prices.x), magnitude(prices.y)) <= max_cost
    and magnitude(@rise) * last <= max_grains
}

// As it recurses, the prices grow only as fast as the other numbers shrink.
spec fn Staircase.can_continue(self, prices: Prices, last: Int) -> Bool {
  @rise > 0
    and @offset >= 0
    and prices.gross(@run, @rise) <= max_gross
    and prices.gross(last, @exact_height(last)) <= max_gross
}

// What a point would cost if neither price were negative.
spec fn Prices.gross(self, x: Int, y: Int) -> Int { magnitude(@x) * x + magnitude(@y) * y }

spec fn magnitude(n: Int) -> Int { max(n, -n) }

// Returns the cheapest x from 0 to last, and in a tie, the largest. Each call swaps the axes and
// keeps a remainder, as in Euclid's algorithm, so it takes a logarithmic number of calls.
pub fn Staircase.cheapest(self, prices: Prices, last: i128) -> i128 {
  require last >= 0
  proved require @is_in_range(prices, last)
  claim 0 <= result <= last
  claim every x in 0..=last { @prefers(prices, result, x) }
  claim never panics except ["deep recursion"]
  claim terminates
  decreases @run

  if last == 0 { return 0 }

  // Move the whole part of the slope into the price of x, which leaves steps of height one.
  gentle = Staircase { rise: @rise.floor_mod(@run), offset: @offset.floor_mod(@run), run: @run }
  proof adjusted_price_fits(self, prices, gentle, last)
  adjusted = Prices { x: prices.x + prices.y * @rise.floor_div(@run), y: prices.y }
  proof costs_shift_equally(self, prices, gentle, adjusted, last)

  cheaper_end = if adjusted.x > 0 { 0 } else { last }
  steps = gentle.height(last)
  if steps == 0 {
    proof end_is_best(gentle, adjusted, last, cheaper_end)
    return cheaper_end
  }

  // Along a tread the cost only rises or only falls, so the best x is at an end or beside a step.
  positions = gentle.step_positions()
  swapped = Prices { x: adjusted.y, y: adjusted.x }
  proof swap_stays_in_range(gentle, adjusted, positions, swapped, last)

  // allow(deep-input): Euclid's algorithm takes fewer than 200 rounds on 128-bit numbers.
  step = positions.cheapest(swapped, steps - 1)
  beside_step = positions.height(step) - if adjusted.x > 0 { 0 } else { 1 }
  proof end_or_step_is_best(
    gentle, adjusted, positions, swapped, last, step, cheaper_end, beside_step,
  )

  proof cost_fits(self, prices, last, beside_step)
  proof cost_fits(self, prices, last, cheaper_end)
  is_better =
    (@cost(prices, beside_step), -beside_step) < (@cost(prices, cheaper_end), -cheaper_end)
  if is_better { beside_step } else { cheaper_end }
}

// The staircase whose height at n is the first x at which this one is higher than n.
fn Staircase.step_positions(self) -> Staircase {
  require @rise > 0

  Staircase { rise: @run, offset: @run - @offset + @rise - 1, run: @rise }
}
