test "the cheapest point can be in the middle" {
  // Doing 38 units in ticks of 7 and of 5, at a price of 1 a unit, wastes least as 4 and 2.
  stairs = Staircase { rise: -7, offset: 38 + 4, run: 5 }
  expect stairs.cheapest(Prices { x: 7, y: 5 }, 5) == 4
}

test "it agrees with trying every point" (
  rise: i16,
  offset: i16,
  run: u8,
  x_price: i16,
  y_price: i8,
  last: u8,
) {
  stairs = Staircase { rise, offset, run: i128(run) + 1 }

  // The second price nearly cancels the slope, which leaves the rounding to decide.
  x = each(i128(x_price), -i128(y_price) * rise / stairs.run)
  prices = Prices { x, y: y_price }
  best = stairs.cheapest(prices, last)
  expect 0 <= best <= last
  expect every other in 0..=Int(last) {
    (stairs.cost(prices, best), -best) <= (stairs.cost(prices, other), -other)
  }
}

test "neighboring Fibonacci numbers, which are Euclid's worst case, are quick" {
  (rise, run) = (4_052_739_537_881, 6_557_470_319_842)
  stairs = Staircase { rise, offset: 1, run }
  best = stairs.cheapest(Prices { x: rise, y: -run }, run - 1)
  expect (best * rise + 1) % run == 0
}
