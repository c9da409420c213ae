part of staircase

// It starts at height 0, and each step has a height of one.
spec fn is_gentle(stairs: Staircase) -> Bool {
  0 <= stairs.rise < stairs.run and 0 <= stairs.offset < stairs.run
}

spec fn are_step_positions(positions: Staircase, stairs: Staircase) -> Bool {
  positions.rise == stairs.run
    and positions.run == stairs.rise
    and positions.offset == stairs.run - stairs.offset + stairs.rise - 1
}

proof fn product_is_monotonic(factor: Int, a: Int, b: Int) {
  claim if factor >= 0 and a <= b { factor * a <= factor * b }
  claim if factor <= 0 and a <= b { factor * a >= factor * b }
}

proof fn whole_runs_are_linear(steep: Staircase, gentle: Staircase, slope: Int, lift: Int, x: Int) {
  require gentle.run == steep.run
  require steep.rise == gentle.rise + steep.run * slope
  require steep.offset == gentle.offset + steep.run * lift
  claim steep.exact_height(x) == gentle.exact_height(x) + slope * x + lift
}

proof fn costs_shift_equally(
  steep: Staircase,
  prices: Prices,
  gentle: Staircase,
  adjusted: Prices,
  last: Int,
) {
  require gentle.run == steep.run and adjusted.y == prices.y
  require gentle.rise == steep.rise.floor_mod(steep.run)
  require gentle.offset == steep.offset.floor_mod(steep.run)
  require adjusted.x == prices.x + prices.y * steep.rise.floor_div(steep.run)
  claim every x in 0..=last {
    steep.exact_cost(prices, x)
      == gentle.exact_cost(adjusted, x) + prices.y * steep.offset.floor_div(steep.run)
  }

  slope = steep.rise.floor_div(steep.run)
  lift = steep.offset.floor_div(steep.run)
  prove every x in 0..=last {
    steep.exact_cost(prices, x) == gentle.exact_cost(adjusted, x) + prices.y * lift
  } by {
    whole_runs_are_linear(steep, gentle, slope, lift, x)
  }
}

proof fn never_descends(stairs: Staircase, a: Int, b: Int) {
  require is_gentle(stairs), 0 <= a <= b
  claim stairs.exact_height(0) == 0
  claim 0 <= stairs.exact_height(a) <= stairs.exact_height(b)
}

proof fn end_is_best(stairs: Staircase, prices: Prices, last: Int, end: Int) {
  require is_gentle(stairs), stairs.exact_height(last) == 0
  require end == if prices.x > 0 { 0 } else { last }
  claim every x in 0..=last { stairs.prefers(prices, end, x) }
}

proof fn is_higher_from_step(stairs: Staircase, positions: Staircase, step: Int, x: Int) {
  require are_step_positions(positions, stairs)
  claim (stairs.exact_height(x) > step) == (x >= positions.exact_height(step))
}

proof fn heights_beside_step(stairs: Staircase, positions: Staircase, step: Int) {
  require is_gentle(stairs), are_step_positions(positions, stairs)
  claim stairs.exact_height(positions.exact_height(step)) == step + 1
  claim stairs.exact_height(positions.exact_height(step) - 1) == step
}

// Any x costs at least as much as the cheaper end of its own tread.
proof fn end_or_step_is_best(
  stairs: Staircase,
  prices: Prices,
  positions: Staircase,
  swapped: Prices,
  last: Int,
  step: Int,
  end: Int,
  beside: Int,
) {
  require is_gentle(stairs), are_step_positions(positions, stairs)
  require swapped.x == prices.y and swapped.y == prices.x
  require last >= 0, 0 <= step < stairs.exact_height(last)
  require every other in 0..stairs.exact_height(last) { positions.prefers(swapped, step, other) }

  require end == if prices.x > 0 { 0 } else { last }
  require beside == positions.exact_height(step) - if prices.x > 0 { 0 } else { 1 }
  claim 0 <= beside <= last
  claim every x in 0..=last {
    stairs.prefers(prices, end, x) or stairs.prefers(prices, beside, x)
  }

  heights_beside_step(stairs, positions, step)
  prove every x in 0..=last {
    stairs.prefers(prices, end, x) or stairs.prefers(prices, beside, x)
  } by {
    never_descends(stairs, x, last)
    tread = stairs.exact_height(x)
    is_higher_from_step(stairs, positions, step, x)
    if prices.x > 0 {
      is_higher_from_step(stairs, positions, tread - 1, x)
      product_is_monotonic(prices.x, positions.exact_height(tread - 1), x)
    } else {
      is_higher_from_step(stairs, positions, tread, x)
      product_is_monotonic(prices.x, x, positions.exact_height(tread) - 1)
      product_is_monotonic(prices.x, x, last)
    }
  }
}

proof fn adjusted_price_fits(stairs: Staircase, prices: Prices, gentle: Staircase, last: Int) {
  require stairs.is_in_range(prices, last), gentle.run == stairs.run
  require gentle.rise == stairs.rise.floor_mod(stairs.run)
  require gentle.offset == stairs.offset.floor_mod(stairs.run)

  spec whole = rounded_down(stairs.rise, stairs.run)
  spec moved = prices.y * whole
  spec x_size = magnitude(prices.x + moved)
  spec y_size = magnitude(prices.y)
  claim magnitude(moved) <= max_gross and x_size <= max_gross
  claim x_size * gentle.run + y_size * gentle.rise <= max_gross
  claim x_size * last + y_size * gentle.exact_height(last) <= max_gross

  steps = gentle.exact_height(last)
  prove stairs.rise == whole * stairs.run + gentle.rise
  prove 0 <= steps <= last
  prove magnitude(moved) == y_size * magnitude(whole)
  if stairs.can_start(prices, last) {
    most = max_cost * (1 + magnitude(whole))
    product_grows(y_size, max_cost, magnitude(whole))
    product_grows(magnitude(whole), magnitude(stairs.rise), last)
    product_grows(x_size, most, last)
  } else {
    most = magnitude(prices.x) + y_size * whole
    prove whole >= 0
    product_grows(x_size, most, stairs.run)
    product_grows(whole * last + steps, stairs.exact_height(last), y_size)
  }
}

proof fn product_grows(smaller: Int, larger: Int, factor: Int) {
  require smaller <= larger, factor >= 0
  claim smaller * factor <= larger * factor
}

proof fn swap_stays_in_range(
  gentle: Staircase,
  adjusted: Prices,
  positions: Staircase,
  swapped: Prices,
  last: Int,
) {
  spec steps = gentle.exact_height(last)

  require 0 < gentle.rise < gentle.run <= max_grains, 0 <= gentle.offset < gentle.run
  require 0 <= last <= max_ticks, steps > 0
  require positions.rise == gentle.run and positions.run == gentle.rise
  require positions.offset == gentle.run - gentle.offset + gentle.rise - 1
  require swapped.x == adjusted.y and swapped.y == adjusted.x
  require adjusted.gross(gentle.run, gentle.rise) <= max_gross
  require adjusted.gross(last, steps) <= max_gross

  claim positions.is_in_range(swapped, steps - 1)

  product_grows(positions.exact_height(steps - 1), last, magnitude(adjusted.x))
}

proof fn cost_fits(stairs: Staircase, prices: Prices, last: Int, x: Int) {
  require stairs.is_in_range(prices, last), 0 <= x <= last
  claim magnitude(stairs.rise * x) <= max_grains * max_ticks
  claim magnitude(prices.x * x) <= max_gross
  claim magnitude(prices.y * stairs.exact_height(x)) <= max_gross

  product_grows(x, last, magnitude(prices.x))
  if stairs.can_start(prices, last) {
    product_grows(x, last, magnitude(stairs.rise))
  } else {
    product_grows(stairs.exact_height(x), stairs.exact_height(last), magnitude(prices.y))
  }
}
