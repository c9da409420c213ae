part of frontier

spec fn passes_a_test(a: Offer, b: Offer, offer: Offer) -> Bool {
  beats_outright(a, offer)
    or beats_outright(b, offer)
    or mix_beats(a, b, offer)
    or mix_beats(b, a, offer)
}

proof fn beats_with(a: Offer, b: Offer, shares: Shares, offer: Offer) {
  claim if is_better(a, b, shares, offer) { can_beat(a, b, offer) }
}

proof fn tests_of_pair_are_exact(a: Offer, b: Offer, offer: Offer) {
  claim can_beat(a, b, offer) == passes_a_test(a, b, offer)

  beats_with(a, b, Shares { a: 1, b: 0 }, offer)
  beats_with(a, b, Shares { a: 0, b: 1 }, offer)
  target = offer.rate.parts + 1
  beats_with(a, b, Shares { a: b.rate.parts - target, b: target - a.rate.parts }, offer)
  beats_with(a, b, Shares { a: target - b.rate.parts, b: a.rate.parts - target }, offer)
}

proof fn tests_are_exact(offer: Offer) {
  claim every a: Offer {
    every b: Offer { can_beat(a, b, offer) == passes_a_test(a, b, offer) }
  } by {
    tests_of_pair_are_exact(a, b, offer)
  }
}
