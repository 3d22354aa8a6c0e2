import ./order { max_quantity }

// Each bid and offer is a number of shares and a price.
fn depth_of(bids: [(Int, Price)], offers: [(Int, Price)]) -> Depth {
  var depth = Depth.new()
  for (shares, limit) in bids { depth.add(:buy, limit, shares) }
  for (shares, limit) in offers { depth.add(:sell, limit, shares) }
  depth
}

test "nothing matches in an empty book, a one-sided book or one with a spread" {
  expect Depth.new().indicative(1000) is none
  expect depth_of([(100, 1000)], []).indicative(1000) is none
  expect depth_of([], [(100, 1000)]).indicative(1000) is none
  expect depth_of([(100, 999)], [(100, 1000)]).indicative(1000) is none
}

test "the most shares win, even with a larger imbalance and far from the reference" {
  depth = depth_of([(100, 1020)], [(90, 1000), (500, 1020)])
  expect depth.indicative(1000) == Indicative { price: 1020, matched: 100, imbalance: -490 }
}

test "a tie goes to the smaller imbalance, and only then to the reference" {
  depth = depth_of([(100, 1020), (50, 1010)], [(100, 1000)])
  expect depth.indicative(1000) == Indicative { price: 1011, matched: 100, imbalance: 0 }
}

test "equal imbalances on opposite sides are settled by the reference" {
  depth = depth_of([(100, 1001), (30, 1000)], [(100, 1000), (30, 1001)])
  expect depth.indicative(900) == Indicative { price: 1000, matched: 100, imbalance: 30 }
  expect depth.indicative(1100) == Indicative { price: 1001, matched: 100, imbalance: -30 }
}

test "the price nearest the reference needn't be any order's" {
  depth = depth_of([(100, 1010)], [(100, 990)])
  expect depth.indicative(1003)?.price == 1003
  expect depth.indicative(1)?.price == 990
  expect depth.indicative(max_price)?.price == 1010
}

test "the lowest and highest prices can match" {
  price = each(1, max_price)
  depth = depth_of([(max_quantity, price)], [(max_quantity, price)])
  expect depth.indicative(1000) == Indicative { price, matched: max_quantity, imbalance: 0 }
}

test "a level goes when its last shares do" {
  expect depth_of([(100, 1000), (-100, 1000)], [(5, 1000), (-5, 1000)]).levels.is_empty()
}
