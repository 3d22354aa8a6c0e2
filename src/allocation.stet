// Which orders get the matched shares at the close.
//
// A full server has no room to sort a book's orders, or to store a fill for each. So this finds the
// last order to trade on each side. Those ahead of it are filled, and those behind it get nothing.
import ./depth { Indicative }
import ./ledger { Entry, Ledger }
import ./order { Side, max_price }

// Where an order stands on its side: the rank of its limit, and then its time. The least is first.
type Place = (Int, Int)

// The place of the last order to trade on a side, and the shares that are left for it.
data Cutoff { place: Place, shares: Int }

pub type Allocation { buy: Cutoff, sell: Cutoff }

pub fn Allocation.new(orders: Ledger, opening: Indicative?) -> Allocation {
  matched = opening?.matched else 0
  Allocation { buy: find_cutoff(orders, :buy, matched), sell: find_cutoff(orders, :sell, matched) }
}

// The shares that one of the book's orders trades.
pub fn Allocation.filled(self, entry: Entry) -> Int {
  cutoff = if entry.order.side is :buy { @buy } else { @sell }
  if place_of(entry) < cutoff.place { return entry.order.quantity }
  if place_of(entry) == cutoff.place { cutoff.shares } else { 0 }
}

fn place_of(entry: Entry) -> Place {
  limit = entry.order.limit
  (if entry.order.side is :buy { max_price - limit } else { limit - 1 }, entry.time)
}

// Each step of these two binary searches goes through the orders once.
fn find_cutoff(orders: Ledger, side: Side, matched: Int) -> Cutoff {
  rank = max_price.partition_point(rank => shares_before(orders, side, (rank + 1, 0)) < matched)
  time = orders.next_time.partition_point(
    time => shares_before(orders, side, (rank, time + 1)) < matched
  )
  Cutoff { place: (rank, time), shares: matched - shares_before(orders, side, (rank, time)) }
}

fn shares_before(orders: Ledger, side: Side, place: Place) -> Int {
  orders.add_up(entry => {
    if entry.order.side == side and place_of(entry) < place { entry.order.quantity } else { 0 }
  })
}
