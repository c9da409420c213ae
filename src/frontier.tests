import ./units { Rate, Work, fine_rate, max_cost, max_work }

fn offer_of(work: Work, cost: Cost) -> Offer { Offer { rate: fine_rate(Rate { work }), cost } }

// Takes each offer as its work a tick and its cost.
fn beaten(pairs: [(Work, Cost)]) -> List<Bool> {
  offers = pairs.map(((work, cost)) => offer_of(work, cost))
  offers.map(offer => is_beaten(offer, offers))
}

test "a level is beaten if a mix of its neighbors costs less, and not if it costs the same" {
  expect beaten([(2, 2), (4, 12), (6, 20)]) == [false, true, false]
  expect beaten([(2, 2), (4, 11), (6, 20)]) == [false, false, false]
  expect beaten([(6, 20), (2, 2), (4, 12)]) == [false, false, true]
}

test "a slow level is beaten if it's cheaper to go fast and stop early" {
  expect beaten([(1, 3), (5, 10)]) == [true, false]
}

test "a level is beaten by one that's as fast for less, or faster for the same" {
  expect beaten([(5, 10), (5, 11)]) == [false, true]
  expect beaten([(4, 0), (5, 0)]) == [true, false]
}

test "a stalled level is beaten by not working at all" {
  expect beaten([(0, 1), (5, 10)]) == [true, false]
}

test "a lone level is kept, and so are twins" {
  expect beaten([(5, 10)]) == [false]
  expect beaten([(5, 10), (5, 10)]) == [false, false]
}

test "the largest rates and costs are compared exactly" {
  top = (max_work, max_cost)
  expect beaten([(max_work / 2, max_cost / 2), top]) == [false, false]
  expect beaten([(max_work / 2 - 1, max_cost / 2), top]) == [true, false]
  expect beaten([(max_work / 2, max_cost / 2 + 1), top]) == [true, false]
}

test "a mix has to gain a whole part, since the offer's own rate may have been rounded down" {
  (parts, is_poor) = each((19, true), (20, false))
  offers = [
    Offer { rate: FineRate { parts, slivers: 0 }, cost: 1 },
    Offer { rate: FineRate { parts: 200, slivers: 0 }, cost: 10 },
  ]
  expect is_beaten(offers[0], offers) == is_poor
}

test "whatever a unit of work is worth, a level that's the best buy is kept" (
  pairs: List<(u8, u8)>,
  worth: u8,
  per_units: u8,
) {
  offers = pairs.map(((work, cost)) => offer_of(work, cost))
  gains = pairs.map(((work, cost)) => Int(work) * worth - Int(cost) * per_units)
  if gains.max() is some(best) and best > 0 {
    expect any i, offer in offers { gains[i] == best and not is_beaten(offer, offers) }
  }
}
