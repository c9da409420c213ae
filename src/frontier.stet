// Finds the levels that are poor value, which are those above the lower convex hull of cost
// against pace.
//
// Paces are rounded, so a level is given the benefit of the doubt. Otherwise one that others only
// equal could seem to be beaten.

part proofs/frontier

import ./units { Cost, FinePace, Parts, max_cost }

// What one tick at a level gives, and what it costs.
pub data Offer { pace: FinePace, cost: Cost }

// Once the job is done, the rest of the time is free.
const stopped = Offer { pace: FinePace { parts: 0, slivers: 0 }, cost: 0 }

// Some way of sharing the time between two rivals, or between one and stopping, beats the offer.
pub spec fn is_poor_value(offer: Offer, rivals: [Offer]) -> Bool {
  opaque

  can_beat(stopped, stopped, offer) or any b in rivals {
    can_beat(stopped, b, offer) or any a in rivals { can_beat(a, b, offer) }
  }
}

spec fn can_beat(a: Offer, b: Offer, offer: Offer) -> Bool {
  opaque

  is_cheaper_twin(a, offer)
    or is_cheaper_twin(b, offer)
    or any shares: Shares { is_better(a, b, shares, offer) }
}

// The ticks that are spent at each of two levels.
spec data Shares { a: Int, b: Int }

// In the same time as the offer, the mix costs no more, and does more than the offer could have
// before its pace was rounded down to parts.
spec fn is_better(a: Offer, b: Offer, shares: Shares, offer: Offer) -> Bool {
  target = offer.pace.parts + 1
  gained = shares.a * (a.pace.parts - target) + shares.b * (b.pace.parts - target)
  saved = shares.a * (offer.cost - a.cost) + shares.b * (offer.cost - b.cost)
  shares.a >= 0 and shares.b >= 0 and shares.a + shares.b > 0 and gained >= 0 and saved >= 0
}

// The rival does as much for less. The means of equal rates may be a sliver apart.
spec fn is_cheaper_twin(rival: Offer, offer: Offer) -> Bool {
  rival.cost < offer.cost
    and rival.pace.parts == offer.pace.parts
    and rival.pace.in_slivers() + 1 >= offer.pace.in_slivers()
}

// Whether a rival, or a mix of two, is better than the offer tick for tick. An offer doesn't beat
// itself or its equal, so it may be among the rivals.
pub fn is_beaten(offer: Offer, rivals: [Offer]) -> Bool {
  claim result == is_poor_value(offer, rivals)

  proof tests_are_exact(offer)
  if beats_outright(stopped, offer) { return true }

  rivals.any(faster => {
    beats_outright(faster, offer)
      or mix_beats(stopped, faster, offer)
      or rivals.any(slower => mix_beats(slower, faster, offer))
  })
}

fn beats_outright(rival: Offer, offer: Offer) -> Bool {
  if rival.pace.parts == offer.pace.parts {
    rival.cost < offer.cost and rival.pace.slivers + 1 >= offer.pace.slivers
  } else {
    rival.cost <= offer.cost and rival.pace.parts > offer.pace.parts
  }
}

// Whether the mix of slower and faster that does a part more than the offer costs no more.
fn mix_beats(slower: Offer, faster: Offer, offer: Offer) -> Bool {
  target = offer.pace.parts + 1
  if not (slower.pace.parts < target < faster.pace.parts) { return false }

  slower_share = faster.pace.parts - target
  faster_share = target - slower.pace.parts
  saves_enough(slower_share, offer.cost - slower.cost, faster_share, offer.cost - faster.cost)
}

type Saving = Int where -max_cost <= it <= max_cost

// Whether two shares, each with its saving, lose nothing between them. Their products may not fit
// in an i128, so each share is multiplied in two halves.
fn saves_enough(a_share: Parts, a_saving: Saving, b_share: Parts, b_saving: Saving) -> Bool {
  claim result == (a_share * a_saving + b_share * b_saving >= 0)

  high = a_share / half * a_saving + b_share / half * b_saving
  low = a_share % half * a_saving + b_share % half * b_saving
  high + low.floor_div(half) >= 0
}

const half: i128 = 1 << 60
