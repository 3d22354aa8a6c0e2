// Which orders get the matched shares at the close.
//
// A full server has no room to sort a book's orders, or to store a fill for each. So this finds the
// last order to trade on each side. Those ahead of it are filled, and those behind it get nothing.
part fairness

import ./depth { Depth, Indicative }
import ./ledger { Entry, Ledger }
import ./order { Order, Side, max_price }

// Where an order stands on its side: the rank of its limit, and then its time. The least is first.
type QueuePosition = (Int, Int)

// The position of the last order to trade on a side, and the shares that are left for it.
data Cutoff { position: QueuePosition, shares: Int }

pub type Allocation { buy: Cutoff, sell: Cutoff }

pub fn Allocation.new(orders: Ledger, depth: Depth, opening: Indicative?) -> Allocation {
  proved require agree(orders, depth)
  proved require if opening is some(figures) {
    0 < figures.matched <= min(depth.demand(figures.price), depth.supply(figures.price))
  }

  claim result.is_fair(orders.entries(), opening)

  matched = opening?.matched else 0
  proof depth_shows(orders, depth, :buy, opening?.price else 1)
  proof depth_shows(orders, depth, :sell, opening?.price else 1)
  allocation = Allocation {
    buy: find_cutoff(orders, depth, :buy, matched),
    sell: find_cutoff(orders, depth, :sell, matched),
  }

  proof ledger.times_differ(orders)
  proof cutoffs_are_fair(allocation, orders.entries(), orders.next_time, opening)
  allocation
}

// The shares that one of the book's orders trades.
pub fn Allocation.filled(self, entry: Entry) -> Int {
  cutoff = if entry.order.side is :buy { @buy } else { @sell }
  if position_of(entry) < cutoff.position { return entry.order.quantity }
  if position_of(entry) == cutoff.position { cutoff.shares } else { 0 }
}

fn position_of(entry: Entry) -> QueuePosition {
  (rank_of(entry.order.side, entry.order.limit), entry.time)
}

// The best limit that there could be has rank 0.
fn rank_of(side: Side, limit: Int) -> Int {
  if side is :buy { max_price - limit } else { limit - 1 }
}

fn limit_of(side: Side, rank: Int) -> Int {
  if side is :buy { max_price - rank } else { rank + 1 }
}

// One binary search finds the last order's limit, and another finds its time.
fn find_cutoff(orders: Ledger, depth: Depth, side: Side, matched: Int) -> Cutoff {
  proved require agree(orders, depth), can_trade(orders.entries(), side, matched)
  claim result.ends(orders.entries(), side, matched)

  rank = max_price.partition_point(rank => depth.shares_for(side, limit_of(side, rank)) < matched)
  limit = limit_of(side, rank)
  left = matched - depth.shares_for(side, limit_of(side, rank - 1))
  time = orders.next_time.partition_point(time => queued(orders, side, limit, time + 1) < left)

  proof ledger.times_differ(orders)
  proof depth_shows(orders, depth, side, limit_of(side, rank - 1))
  proof searches_meet(orders.entries(), orders.next_time, side, matched, rank, time)
  Cutoff { position: (rank, time), shares: left - queued(orders, side, limit, time) }
}

// The shares at just this limit whose orders came before `time`.
fn queued(orders: Ledger, side: Side, limit: Int, time: Int) -> Int {
  claim result == queued_in(orders.entries(), side, limit, time)

  proof ledger.sums_entries(orders, entry => queued_shares(entry, side, limit, time))
  orders.add_up(entry => queued_shares(entry, side, limit, time))
}

fn queued_shares(entry: Entry, side: Side, limit: Int, time: Int) -> Int {
  order = entry.order
  if order.limit == limit and order.side == side and entry.time < time { order.quantity } else { 0 }
}
