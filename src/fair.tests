fn bids_of(pairs: [(Weight, Share)]) -> List<Bid> {
  pairs.map(((weight, want)) => Bid { weight, want })
}

expect divide(100, []) == []
expect divide(0, bids_of([(1, 5)])) == [0]
expect divide(100, bids_of([(3, 100), (1, 100)])) == [75, 25]
expect divide(100, bids_of([(3, 10), (1, 20)])) == [10, 20]

test "what one bid can't use goes to the others, by weight" {
  bids = bids_of([(100, 20), (3, 100), (1, 100), (50, 0)])
  expect divide(104, bids) == [20, 63, 21, 0]
  expect divide(100, bids) == [20, 60, 19, 0]  // Both rounds round down.
}

type SmallWeight = Int where 1 <= it <= 88_761
type SmallShare = Int where 0 <= it <= 8_000_000

// The definition of weighted fairness: everyone gets the same time for each unit of weight, or all
// that they want if that's less. This finds the highest such level by bisection.
fn fair_level(capacity: Share, bids: [Bid]) -> F64 {
  var low = 0.0, high = 8_000_000.0
  for _ in 0..80 {
    level = (low + high) / 2.0
    var total = 0.0
    for bid in bids { total += min(F64(bid.want), level * F64(bid.weight)) }
    if total <= F64(capacity) { low = level } else { high = level }
  }

  low
}

test "matches the definition, apart from rounding" (
  capacity: SmallShare,
  pairs: List<(SmallWeight, SmallShare)>,
) {
  bids = pairs.map(((weight, want)) => Bid { weight, want })
  level = fair_level(capacity, bids)

  // Each bid can lose a millionth in each round, and each round but the last satisfies a bid.
  rounding = F64(bids.size * (bids.size + 1))
  for at, share in divide(capacity, bids) {
    exact = min(F64(bids[at].want), level * F64(bids[at].weight))
    expect (F64(share) - exact).abs() <= rounding
  }
}
