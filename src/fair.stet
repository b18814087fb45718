// Weighted fair division of processor time among the members of one group.

// An amount of processor time, in millionths of a processor.
pub type Share = Int where 0 <= it

pub const one_processor = 1_000_000

// How strongly the scheduler favors something over its siblings. Nice 0 is 1024.
pub type Weight = Int where 1 <= it <= 1 << 30

// A weight in smaller units, which can express a small part of the least weight.
pub type FineWeight = Int where 1 <= it <= 1 << 48

pub fn fine(weight: Weight) -> FineWeight { weight << 18 }

// Equal threads get between them what one would with the sum of their weights and of their wants.
// Only the stand-in weight of real-time threads is near the limit, and it needs no adding up.
pub fn combined(weight: Weight, count: Size) -> FineWeight {
  fine((weight * count).clamp(1, 1 << 30))
}

// A thread or a group, and the most that it could use.
pub data Bid { weight: FineWeight, want: Share }

// Divides the capacity in proportion to the weights. What a bid can't use goes to the others.
// Shares are rounded down, so equal bids get equal shares, and a few millionths may be left over.
pub fn divide(capacity: Share, bids: [Bid]) -> List<Share> {
  claim result.size == bids.size
  claim every at, share in result { share <= bids[at].want }
  claim result.sum() <= capacity

  // No time is left over while anybody wants it, apart from rounding.
  claim result.sum() + bids.size >= min(capacity, bids.sum(bid => bid.want))

  var shares = List.filled(bids.size, Share(0))
  loop {
    unmet = List.filled_by(bids.size, at => Bid { ..bids[at], want: bids[at].want - shares[at] })
    portions = proportional(capacity - shares.sum(), unmet)
    for at, portion in portions { shares[at] += portion }

    // Time is only left for another round if somebody turned down part of a portion.
    if not any at in 0..bids.size { 0 < portions[at] == unmet[at].want } { return shares }
  }
}

fn Bid.active_weight(self) -> Size {
  if @want > 0 { @weight } else { 0 }
}

// Offers each bid that wants anything its proportion of the capacity, and returns what it accepts.
fn proportional(capacity: Share, bids: [Bid]) -> List<Share> {
  claim result.size == bids.size
  claim every at, share in result { share <= bids[at].want }
  claim result.sum() <= capacity

  // If nobody gets all that they want, they use up the capacity, apart from rounding.
  claim (every bid in bids { bid.want == 0 })
    or (any at in 0..bids.size { 0 < result[at] == bids[at].want })
    or result.sum() + bids.size >= capacity

  total_weight = bids.sum(bid => bid.active_weight())
  if total_weight == 0 { return List.filled(bids.size, Share(0)) }

  var shares = List<Share>()
  for at, bid in bids {
    invariant shares.sum() * total_weight <= capacity * bids[..at].sum(each => each.active_weight())
    invariant (any earlier in 0..at { 0 < shares[earlier] == bids[earlier].want })
      or (shares.sum() + at) * total_weight
        >= capacity * bids[..at].sum(each => each.active_weight())

    offer = capacity.mul_div(bid.active_weight(), total_weight, :floor)
      else panic("a part is no larger than the whole")
    shares.push(min(offer, bid.want))
  }

  shares
}
