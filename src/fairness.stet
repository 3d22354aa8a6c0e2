// The fill that each order is due, by price and then time, and the proof that a cutoff on each side
// gives just that. The two lemmas for NOTES.md's rules have no callers, since proving them is all
// that they're for.
part of allocation

// The better limit is ahead, and then the earlier order.
pub spec fn is_ahead(one: Entry, other: Entry) -> Bool {
  if one.order.side != other.order.side { return false }
  if one.order.limit == other.order.limit { return one.time < other.time }
  (one.order.limit > other.order.limit) == (one.order.side is :buy)
}

spec fn allows(order: Order, price: Int) -> Bool {
  if order.side is :buy { price <= order.limit } else { price >= order.limit }
}

// An order gets what's left of the matched shares after those ahead of it, up to its quantity. So
// its fill shows nothing of the other orders but the number of shares that stood ahead.
pub spec fn fill_due(entry: Entry, entries: [Entry], opening: Indicative?) -> Int {
  figures = opening else return 0
  if not allows(entry.order, figures.price) { return 0 }
  ahead = entries.sum(other => if is_ahead(other, entry) { other.order.quantity } else { 0 })
  min(max(figures.matched - ahead, 0), entry.order.quantity)
}

// Rule 9 in NOTES.md: no order trades beyond its quantity or its limit. The rest of that rule, that
// the fills add up, is in `is_fair`.
pub proof fn keeps_to_terms(entry: Entry, entries: [Entry], opening: Indicative?) {
  claim 0 <= fill_due(entry, entries, opening) <= entry.order.quantity
  claim if fill_due(entry, entries, opening) > 0 {
    opening is some(figures)
      and entry.order.demand(figures.price) + entry.order.supply(figures.price) > 0
  }
}

// Rule 10 in NOTES.md: no order gets a share while one ahead of it on its side is left short.
pub proof fn nobody_jumps_the_queue(
  first: Entry,
  later: Entry,
  entries: [Entry],
  opening: Indicative?,
) {
  require entries.has(first), is_ahead(first, later)
  claim if fill_due(later, entries, opening) > 0 {
    fill_due(first, entries, opening) == first.order.quantity
  }
}

// Whether every order gets its due, and each side's fills add up to the matched shares.
pub spec fn Allocation.is_fair(self, entries: [Entry], opening: Indicative?) -> Bool {
  (every entry in entries { @filled(entry) == fill_due(entry, entries, opening) })
    and @total(entries, :buy) == (opening?.matched else 0)
    and @total(entries, :sell) == (opening?.matched else 0)
}

pub spec fn Allocation.total(self, entries: [Entry], side: Side) -> Int {
  entries.sum(entry => if entry.order.side == side { @filled(entry) } else { 0 })
}

pub spec fn agree(orders: Ledger, depth: Depth) -> Bool {
  every price: Int {
    depth.demand(price) == orders.demand(price) and depth.supply(price) == orders.supply(price)
  }
}

// The shares on a side whose limits allow a price.
spec fn allowing(entries: [Entry], side: Side, price: Int) -> Int {
  entries.sum(entry => if entry.order.side == side and allows(entry.order, price) {
    entry.order.quantity
  } else {
    0
  })
}

spec fn can_trade(entries: [Entry], side: Side, shares: Int) -> Bool {
  shares == 0 or any price in 1..max_price + 1 { 0 < shares <= allowing(entries, side, price) }
}

spec fn queued_in(entries: [Entry], side: Side, limit: Int, time: Int) -> Int {
  entries.sum(
    entry => if entry.order.side == side and entry.order.limit == limit and entry.time < time {
      entry.order.quantity
    } else {
      0
    }
  )
}

// The shares on a side that stand before a position.
spec fn before(entries: [Entry], side: Side, rank: Int, time: Int) -> Int {
  entries.sum(entry => if stands_before(entry, side, rank, time) {
    entry.order.quantity
  } else {
    0
  })
}

spec fn stands_before(entry: Entry, side: Side, rank: Int, time: Int) -> Bool {
  own = if side is :buy { max_price - entry.order.limit } else { entry.order.limit - 1 }
  entry.order.side == side and (own < rank or (own == rank and entry.time < time))
}

// Whether the matched shares run out at just this cutoff.
spec fn Cutoff.ends(self, entries: [Entry], side: Side, matched: Int) -> Bool {
  (rank, time) = @position
  if matched == 0 { return rank == 0 and time == 0 and @shares == 0 }
  before(entries, side, rank, time) < matched <= before(entries, side, rank, time + 1)
    and @shares == matched - before(entries, side, rank, time)
}

proof fn depth_shows(orders: Ledger, depth: Depth, side: Side, price: Int) {
  require agree(orders, depth)
  claim allowing(orders.entries(), side, price)
    == if side is :buy { depth.demand(price) } else { depth.supply(price) }

  ledger.sums_entries(orders, entry => entry.order.demand(price))
  ledger.sums_entries(orders, entry => entry.order.supply(price))
}

proof fn splits_at_limit(entries: [Entry], end: Int, side: Side, rank: Int, time: Int) {
  require ledger.have_own_times(entries, end), 0 <= rank <= max_price
  claim before(entries, side, rank, time)
    == allowing(entries, side, limit_of(side, rank - 1))
      + queued_in(entries, side, limit_of(side, rank), time)
  claim if time == 0 {
    before(entries, side, rank, time) == allowing(entries, side, limit_of(side, rank - 1))
  }

  claim if time >= end {
    before(entries, side, rank, time) == allowing(entries, side, limit_of(side, rank))
  }
}

// What's required here is where the two searches of `find_cutoff` stop.
proof fn searches_meet(entries: [Entry], end: Int, side: Side, matched: Int, rank: Int, time: Int) {
  require ledger.have_own_times(entries, end), can_trade(entries, side, matched)
  require 0 <= rank <= max_price, 0 <= time <= end

  spec limit = limit_of(side, rank)
  spec left = matched - allowing(entries, side, limit_of(side, rank - 1))

  require rank == 0 or left > 0, rank == max_price or allowing(entries, side, limit) >= matched
  require time == 0 or queued_in(entries, side, limit, time) < left
  require time == end or queued_in(entries, side, limit, time + 1) >= left

  claim left - queued_in(entries, side, limit, time) == matched - before(entries, side, rank, time)
  claim if matched == 0 {
    rank == 0 and time == 0 and before(entries, side, rank, time) == 0
  } else {
    before(entries, side, rank, time) < matched <= before(entries, side, rank, time + 1)
  }

  splits_at_limit(entries, end, side, rank, time)
  splits_at_limit(entries, end, side, rank, time + 1)
}

proof fn cutoffs_are_fair(
  allocation: Allocation,
  entries: [Entry],
  end: Int,
  opening: Indicative?,
) {
  require ledger.have_own_times(entries, end)
  require if opening is some(figures) {
    0
      < figures.matched
      <= min(allowing(entries, :buy, figures.price), allowing(entries, :sell, figures.price))
  }

  require allocation.buy.ends(entries, :buy, opening?.matched else 0)
  require allocation.sell.ends(entries, :sell, opening?.matched else 0)
  claim allocation.is_fair(entries, opening)

  if opening is some(figures) {
    prove every at in 0..entries.size {
      allocation.filled(entries[at]) == fill_due(entries[at], entries, opening)
    } by {
      gets_its_due(allocation, entries, end, figures, at)
    }

    adds_up(allocation, entries, end, figures.matched, :buy)
    adds_up(allocation, entries, end, figures.matched, :sell)
  }
}

spec fn Allocation.cutoff(self, side: Side) -> Cutoff {
  if side is :buy { @buy } else { @sell }
}

proof fn gets_its_due(
  allocation: Allocation,
  entries: [Entry],
  end: Int,
  figures: Indicative,
  at: Int,
) {
  require ledger.have_own_times(entries, end), 0 <= at < entries.size
  require 0 < figures.matched <= allowing(entries, entries[at].order.side, figures.price)
  require allocation.cutoff(entries[at].order.side)
    .ends(entries, entries[at].order.side, figures.matched)
  claim allocation.filled(entries[at]) == fill_due(entries[at], entries, figures)

  spec entry = entries[at]
  spec side = entry.order.side
  (rank, time) = position_of(entry)
  (last_rank, last_time) = allocation.cutoff(side).position
  prove entries.sum(other => if is_ahead(other, entry) { other.order.quantity } else { 0 })
    == before(entries, side, rank, time)
  stands_alone(entries, end, at)
  before_grows(entries, side, rank, time + 1, last_rank, last_time)
}

proof fn before_grows(
  entries: [Entry],
  side: Side,
  rank: Int,
  time: Int,
  later_rank: Int,
  later_time: Int,
) {
  claim if rank < later_rank or (rank == later_rank and time <= later_time) {
    before(entries, side, rank, time) <= before(entries, side, later_rank, later_time)
  }
}

proof fn stands_alone(entries: [Entry], end: Int, at: Int) {
  require ledger.have_own_times(entries, end), 0 <= at < entries.size
  claim before(entries, entries[at].order.side, position_of(entries[at]).0, entries[at].time + 1)
    == before(entries, entries[at].order.side, position_of(entries[at]).0, entries[at].time)
      + entries[at].order.quantity
}

proof fn adds_up(allocation: Allocation, entries: [Entry], end: Int, matched: Int, side: Side) {
  require ledger.have_own_times(entries, end), matched > 0
  require allocation.cutoff(side).ends(entries, side, matched)
  claim allocation.total(entries, side) == matched
}
