// Which orders get the matched shares at the close.
//
// A full server has no room to sort a book's orders, or to store a fill for each. So this finds the
// last order to trade on each side. Those ahead of it are filled, and those behind it get nothing.
import ./depth { Depth, Indicative }
import ./ledger { Entry, Ledger }
import ./order { Side, max_price }

// Where an order stands on its side: the rank of its limit, and then its time. The least is first.
type Place = (Int, Int)

// The place of the last order to trade on a side, and the shares that are left for it.
data Cutoff { place: Place, shares: Int }

pub type Allocation { buy: Cutoff, sell: Cutoff }

pub fn Allocation.new(orders: Ledger, depth: Depth, opening: Indicative?) -> Allocation {
  matched = opening?.matched else 0
  Allocation {
    buy: find_cutoff(orders, depth, :buy, matched),
    sell: find_cutoff(orders, depth, :sell, matched),
  }
}

// The shares that one of the book's orders trades.
pub fn Allocation.filled(self, entry: Entry) -> Int {
  cutoff = if entry.order.side is :buy { @buy } else { @sell }
  if place_of(entry) < cutoff.place { return entry.order.quantity }
  if place_of(entry) == cutoff.place { cutoff.shares } else { 0 }
}

fn place_of(entry: Entry) -> Place { (rank_of(entry.order.side, entry.order.limit), entry.time) }

// The best limit that there could be has rank 0.
fn rank_of(side: Side, limit: Int) -> Int {
  if side is :buy { max_price - limit } else { limit - 1 }
}

fn limit_of(side: Side, rank: Int) -> Int {
  if side is :buy { max_price - rank } else { rank + 1 }
}

// One binary search finds the last order's limit, and another finds its time.
fn find_cutoff(orders: Ledger, depth: Depth, side: Side, matched: Int) -> Cutoff {
  rank = max_price.partition_point(rank => depth.shares_for(side, limit_of(side, rank)) < matched)
  limit = limit_of(side, rank)
  left = matched - depth.shares_for(side, limit_of(side, rank - 1))
  time = orders.next_time.partition_point(time => queued(orders, side, limit, time + 1) < left)
  Cutoff { place: (rank, time), shares: left - queued(orders, side, limit, time) }
}

// The shares at just this limit whose orders came before `time`.
fn queued(orders: Ledger, side: Side, limit: Int, time: Int) -> Int {
  orders.add_up(entry => {
    order = entry.order
    if order.limit == limit and order.side == side and entry.time < time {
      order.quantity
    } else {
      0
    }
  })
}
