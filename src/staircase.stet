// Finds the cheapest point on a staircase, which is a straight line rounded to whole numbers.
//
// This is how two levels share a job in whole ticks: x ticks at one leave y ticks for the other.
// Because y is rounded, the cheapest x may be anywhere in its range, and there may be trillions.

// The points where y = floor((rise * x + offset) / run).
pub data Staircase { rise: i128, offset: i128, run: i128 } where run > 0

// What each step along x and along y costs.
pub data Prices { x: i128, y: i128 }

pub fn Staircase.height(self, x: i128) -> i128 { (@rise * x + @offset).floor_div(@run) }

pub fn Staircase.cost(self, prices: Prices, x: i128) -> i128 {
  prices.x * x + prices.y * @height(x)
}

// Returns the cheapest x from 0 to last. Each call swaps the axes and keeps a remainder, as in
// Euclid's algorithm, so it takes a logarithmic number of calls.
pub fn Staircase.cheapest(self, prices: Prices, last: i128) -> i128 {
  require last >= 0
  claim 0 <= result <= last

  if last == 0 { return 0 }

  // Move the whole part of the slope into the price of x, which leaves steps of height one.
  gentle = Staircase { rise: @rise.floor_mod(@run), offset: @offset.floor_mod(@run), run: @run }
  x_price = prices.x + prices.y * @rise.floor_div(@run)
  cheaper_end = if x_price >= 0 { 0 } else { last }
  steps = gentle.height(last)
  if steps == 0 { return cheaper_end }

  // Along a tread the cost only rises or only falls, so the best x is at an end or beside a step.
  positions = gentle.step_positions()
  best_step = positions.cheapest(Prices { x: prices.y, y: x_price }, steps - 1)
  beside_step = positions.height(best_step) - if x_price >= 0 { 0 } else { 1 }
  if @cost(prices, beside_step) < @cost(prices, cheaper_end) { beside_step } else { cheaper_end }
}

// The staircase whose height at n is the first x at which this one is higher than n.
fn Staircase.step_positions(self) -> Staircase {
  require @rise > 0

  Staircase { rise: @run, offset: @run - @offset + @rise - 1, run: @rise }
}
