// Finds the levels that are poor value, which are those above the lower convex hull of cost
// against pace.

part proofs/frontier

import ./units { Cost, Pace }

// What one tick at a level gives, and what it costs.
pub data Offer { pace: Pace, cost: Cost }

// Once the job is done, the rest of the time is free.
const stopped = Offer { pace: 0, cost: 0 }

// Some way of sharing the time between two rivals, or between one and stopping, beats the offer.
pub spec fn is_poor_value(offer: Offer, rivals: [Offer]) -> Bool {
  opaque

  can_beat(stopped, stopped, offer) or any b in rivals {
    can_beat(stopped, b, offer) or any a in rivals { can_beat(a, b, offer) }
  }
}

spec fn can_beat(a: Offer, b: Offer, offer: Offer) -> Bool {
  opaque

  any shares: Shares { is_better(a, b, shares, offer) }
}

// The ticks that are spent at each of two levels.
spec data Shares { a: Int, b: Int }

// In the same time as the offer, the mix does more for no more, or as much for less.
spec fn is_better(a: Offer, b: Offer, shares: Shares, offer: Offer) -> Bool {
  gained = shares.a * (a.pace - offer.pace) + shares.b * (b.pace - offer.pace)
  saved = shares.a * (offer.cost - a.cost) + shares.b * (offer.cost - b.cost)
  shares.a >= 0 and shares.b >= 0 and gained >= 0 and saved >= 0 and gained + saved > 0
}

// Whether a rival, or a mix of two, is better than the offer tick for tick. An offer doesn't beat
// itself or its equal, so it may be among the rivals.
pub fn is_beaten(offer: Offer, rivals: [Offer]) -> Bool {
  claim result == is_poor_value(offer, rivals)

  proof tests_are_exact(offer)
  if beats_outright(stopped, offer) { return true }

  rivals.any(faster => {
    beats_outright(faster, offer)
      or mix_beats(stopped, faster, offer)
      or rivals.any(slower => mix_beats(slower, faster, offer))
  })
}

fn beats_outright(rival: Offer, offer: Offer) -> Bool {
  rival.pace >= offer.pace and rival.cost <= offer.cost and rival != offer
}

// Whether the mix of slower and faster that averages the offer's pace costs less than the offer.
fn mix_beats(slower: Offer, faster: Offer, offer: Offer) -> Bool {
  if not (slower.pace < offer.pace < faster.pace) { return false }

  slower_share = faster.pace - offer.pace
  faster_share = offer.pace - slower.pace
  mix_cost = slower_share * slower.cost + faster_share * faster.cost
  mix_cost < (slower_share + faster_share) * offer.cost
}
