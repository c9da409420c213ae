import ./units { max_cost, max_grains }

// Takes each offer as its pace and its cost.
fn beaten(pairs: [(Pace, Cost)]) -> List<Bool> {
  offers = pairs.map(((pace, cost)) => Offer { pace, cost })
  offers.map(offer => is_beaten(offer, offers))
}

test "a level is beaten if a mix of its neighbors costs less, and not if it costs the same" {
  expect beaten([(2, 2), (4, 12), (6, 20)]) == [false, true, false]
  expect beaten([(2, 2), (4, 11), (6, 20)]) == [false, false, false]
  expect beaten([(6, 20), (2, 2), (4, 12)]) == [false, false, true]
}

test "a slow level is beaten if it's cheaper to go fast and stop early" {
  expect beaten([(1, 3), (5, 10)]) == [true, false]
}

test "a level is beaten by one that's as fast for less, or faster for the same" {
  expect beaten([(5, 10), (5, 11)]) == [false, true]
  expect beaten([(4, 0), (5, 0)]) == [true, false]
}

test "a stalled level is beaten by not working at all" {
  expect beaten([(0, 1), (5, 10)]) == [true, false]
}

test "a lone level is kept, and so are twins" {
  expect beaten([(5, 10)]) == [false]
  expect beaten([(5, 10), (5, 10)]) == [false, false]
}

test "the largest paces and costs are compared exactly" {
  top = (max_grains, max_cost)
  expect beaten([(max_grains / 2, max_cost / 2), top]) == [false, false]
  expect beaten([(max_grains / 2 - 1, max_cost / 2), top]) == [true, false]
}

test "whatever a grain of work is worth, a level that's the best buy is kept" (
  pairs: List<(u8, u8)>,
  worth: u8,
  per_grains: u8,
) {
  offers = pairs.map(((pace, cost)) => Offer { pace, cost })
  gains = offers.map(offer => offer.pace * worth - offer.cost * per_grains)
  if gains.max() is some(best) and best > 0 {
    expect any i, offer in offers { gains[i] == best and not is_beaten(offer, offers) }
  }
}
