// Finds the levels that are poor value, which are those above the lower convex hull of cost
// against rate.
//
// Rates are rounded, so a level is given the benefit of the doubt. Otherwise one that others only
// equal could seem to be beaten.

part proofs/frontier

import ./units { Cost, FineRate, Parts, max_cost }

// What one tick at a level gives, and what it costs.
pub data Offer { rate: FineRate, cost: Cost }

// Once the job is done, the rest of the time is free.
const stopped = Offer { rate: FineRate { parts: 0, slivers: 0 }, cost: 0 }

// Some way of sharing the time between two rivals, or between one and stopping, beats the offer.
pub spec fn is_poor_value(offer: Offer, rivals: [Offer]) -> Bool {
  opaque

  can_beat(stopped, stopped, offer) or any b in rivals {
    can_beat(stopped, b, offer) or any a in rivals { can_beat(a, b, offer) }
  }
}

spec fn can_beat(a: Offer, b: Offer, offer: Offer) -> Bool {
  opaque

  is_cheaper_twin(a, offer)
    or is_cheaper_twin(b, offer)
    or any shares: Shares { is_better(a, b, shares, offer) }
}

// The ticks that are spent at each of two levels.
spec data Shares { a: Int, b: Int }

// In the same time as the offer, the mix costs no more, and does more than the offer could have
// before its rate was rounded down to parts.
spec fn is_better(a: Offer, b: Offer, shares: Shares, offer: Offer) -> Bool {
  target = offer.rate.parts + 1
  gained = shares.a * (a.rate.parts - target) + shares.b * (b.rate.parts - target)
  saved = shares.a * (offer.cost - a.cost) + shares.b * (offer.cost - b.cost)
  shares.a >= 0 and shares.b >= 0 and shares.a + shares.b > 0 and gained >= 0 and saved >= 0
}

// The rival does as much for less. The means of equal rates may be a sliver apart.
spec fn is_cheaper_twin(rival: Offer, offer: Offer) -> Bool {
  rival.cost < offer.cost
    and rival.rate.parts == offer.rate.parts
    and rival.rate.in_slivers() + 1 >= offer.rate.in_slivers()
}

// Whether a rival, or a mix of two, is better than the offer tick for tick. An offer doesn't beat
// itself or its equal, so it may be among the rivals.
pub fn is_beaten(offer: Offer, rivals: [Offer]) -> Bool {
  claim result == is_poor_value(offer, rivals)

  proof tests_are_exact(offer)
  if beats_outright(stopped, offer) { return true }

  rivals.any(faster => {
    beats_outright(faster, offer)
      or mix_beats(stopped, faster, offer)
      or rivals.any(slower => mix_beats(slower, faster, offer))
  })
}

fn beats_outright(rival: Offer, offer: Offer) -> Bool {
  if rival.rate.parts == offer.rate.parts {
    rival.cost < offer.cost and rival.rate.slivers + 1 >= offer.rate.slivers
  } else {
    rival.cost <= offer.cost and rival.rate.parts > offer.rate.parts
  }
}

// Whether the mix of slower and faster that does a part more than the offer costs no more.
fn mix_beats(slower: Offer, faster: Offer, offer: Offer) -> Bool {
  target = offer.rate.parts + 1
  if not (slower.rate.parts < target < faster.rate.parts) { return false }

  slower_share = faster.rate.parts - target
  faster_share = target - slower.rate.parts
  saves_enough(slower_share, offer.cost - slower.cost, faster_share, offer.cost - faster.cost)
}

type Saving = Int where -max_cost <= it <= max_cost

// Whether two shares, each with its saving, lose nothing between them. Their products may not fit
// in an i128, so each share is multiplied as two digits, a high one and a low one.
fn saves_enough(a_share: Parts, a_saving: Saving, b_share: Parts, b_saving: Saving) -> Bool {
  claim result == (a_share * a_saving + b_share * b_saving >= 0)

  high = a_share / digit_base * a_saving + b_share / digit_base * b_saving
  low = a_share % digit_base * a_saving + b_share % digit_base * b_saving
  high + low.floor_div(digit_base) >= 0
}

const digit_base: i128 = 1 << 60
