// The shares that are bid and offered at each price, and the indicative price that they give.
import ./order { Price, Side, max_price }

// What the auction would do at one price. The imbalance is the number of shares left over, which is
// positive if they're the buyers' and negative if they're the sellers'.
pub data Indicative { price: Price, matched: Int, imbalance: Int }

data Level { price: Price, bid: Size = 0, offered: Size = 0 }

fn Level.is_empty(self) -> Bool { @bid == 0 and @offered == 0 }

pub type Depth { levels: List<Level> = [] }
  claim every i in 0..@levels.size {
    every j in i + 1..@levels.size { @levels[i].price < @levels[j].price }
  }

pub fn Depth.new() -> Depth {
  claim every price: Int { result.demand(price) == 0 and result.supply(price) == 0 }

  Depth {}
}

// The shares that buyers would take at this price.
pub spec fn Depth.demand(self, price: Int) -> Int {
  @levels.sum(level => if level.price >= price { level.bid } else { 0 })
}

// The shares that sellers would give at this price.
pub spec fn Depth.supply(self, price: Int) -> Int {
  @levels.sum(level => if level.price <= price { level.offered } else { 0 })
}

// Adds shares at a limit price. A negative number takes away shares that were added before.
pub fn Depth.add(edit self, side: Side, limit: Price, shares: Int) {
  claim every price: Int {
    @demand(price)
      == (old self).demand(price) + if side is :buy and limit >= price { shares } else { 0 }
  }

  claim every price: Int {
    @supply(price)
      == (old self).supply(price) + if side is :sell and limit <= price { shares } else { 0 }
  }

  at = @add_to_level(side, limit, shares)
  if @levels[at].is_empty() { _ = @levels.remove(at) }
}

// The same, but the level stays even if it's left empty. Returns its position.
pub fn Depth.add_to_level(edit self, side: Side, limit: Price, shares: Int) -> Size {
  at = @levels.partition_point(level => level.price < limit)
  if at == @levels.size or @levels[at].price != limit { @levels.insert(at, Level { price: limit }) }
  match side {
    :buy => @levels[at].bid += shares
    :sell => @levels[at].offered += shares
  }

  at
}

// Removes the levels that have no shares, and gives their memory back.
pub fn Depth.drop_empty_levels(edit self) {
  claim every price: Int {
    @demand(price) == (old self).demand(price) and @supply(price) == (old self).supply(price)
  }

  @levels.retain(level => not level.is_empty())
  @levels.shrink_to_fit()
}

// Returns the shares on one side whose limits allow this price.
pub fn Depth.shares_for(self, side: Side, price: Int) -> Int {
  claim result == if side is :buy { @demand(price) } else { @supply(price) }

  match side {
    :buy => @levels.sum(level => if level.price >= price { level.bid } else { 0 })
    :sell => @levels.sum(level => if level.price <= price { level.offered } else { 0 })
  }
}

// Whether an auction at `rival` would be better than one at `price`, by SPEC.md's three tests.
pub spec fn Depth.prefers(self, rival: Int, price: Int, reference: Int) -> Bool {
  matched = min(@demand(price), @supply(price))
  rival_matched = min(@demand(rival), @supply(rival))
  if rival_matched != matched { return rival_matched > matched }

  left_over = (@demand(price) - @supply(price)).abs()
  rival_left_over = (@demand(rival) - @supply(rival)).abs()
  if rival_left_over != left_over { return rival_left_over < left_over }

  (rival - reference).abs() < (price - reference).abs()
}

// Whether these figures are right for their price, and no other price would be better.
pub spec fn Depth.opens_at(self, indicative: Indicative?, reference: Int) -> Bool {
  @is_best_below(max_price + 1, indicative, reference)
}

spec fn Depth.is_best_below(self, end: Int, indicative: Indicative?, reference: Int) -> Bool {
  best = indicative else return every price in 1..end { min(@demand(price), @supply(price)) <= 0 }
  best.matched > 0
    and best.matched == min(@demand(best.price), @supply(best.price))
    and best.imbalance == @demand(best.price) - @supply(best.price)
    and every rival in 1..end { not @prefers(rival, best.price, reference) }
}

// Returns the best price to open at, or none if no price matches any shares.
pub fn Depth.indicative(self, reference: Price) -> Indicative? {
  claim @opens_at(result, reference)

  var demand = @levels.sum(level => level.bid), supply = 0
  var best: Indicative? = none, gap_start = 1
  for at, level in @levels {
    invariant gap_start == if at == 0 { 1 } else { @levels[at - 1].price + 1 }
    invariant demand == @levels[at..].sum(each => each.bid)
    invariant supply == @levels[..at].sum(each => each.offered)
    invariant @is_best_below(gap_start, best, reference)

    prove every price in gap_start..level.price + 1 { @demand(price) == demand } by {
      demand_from(self, at, price)
    }

    prove every price in gap_start..level.price { @supply(price) == supply } by {
      supply_before(self, at, price)
    }

    proof supply_before(self, at + 1, level.price)

    // The prices between two levels all match the same shares, so only the nearest can win.
    if gap_start < level.price {
      nearest = reference.clamp(gap_start, level.price - 1)
      best = better_of(best, figures_at(nearest, demand, supply), reference)
    }

    prove @is_best_below(level.price, best, reference)
    supply += level.offered
    best = better_of(best, figures_at(level.price, demand, supply), reference)
    demand -= level.bid
    gap_start = level.price + 1
  }

  prove every price in gap_start..max_price + 1 { @demand(price) == 0 } by {
    demand_from(self, @levels.size, price)
  }

  best
}

// The three tests never leave a tie, so the shares at each price decide the figures.
pub proof fn only_one_opening(
  depth: Depth,
  reference: Price,
  one: Indicative?,
  other: Indicative?,
) {
  require depth.opens_at(one, reference), depth.opens_at(other, reference)
  claim one == other

  // Two prices that tied would have the reference between them, and that would beat both.
  if one is some(a) and other is some(b) {
    prove not depth.prefers(a.price, b.price, reference)
    prove not depth.prefers(b.price, a.price, reference)
    prove not depth.prefers(reference, a.price, reference)
    demand_falls_and_supply_rises(depth, min(a.price, b.price), reference)
    demand_falls_and_supply_rises(depth, reference, max(a.price, b.price))
  }
}

proof fn demand_falls_and_supply_rises(depth: Depth, low: Int, high: Int) {
  claim if low <= high {
    depth.demand(low) >= depth.demand(high) and depth.supply(low) <= depth.supply(high)
  }
}

proof fn demand_from(depth: Depth, at: Int, price: Int) {
  require 0 <= at <= depth.levels.size
  require every i, level in depth.levels { (level.price >= price) == (i >= at) }
  claim depth.demand(price) == depth.levels[at..].sum(level => level.bid)
}

proof fn supply_before(depth: Depth, at: Int, price: Int) {
  require 0 <= at <= depth.levels.size
  require every i, level in depth.levels { (level.price <= price) == (i < at) }
  claim depth.supply(price) == depth.levels[..at].sum(level => level.offered)
}

fn figures_at(price: Price, demand: Int, supply: Int) -> Indicative {
  Indicative { price, matched: min(demand, supply), imbalance: demand - supply }
}

fn better_of(best: Indicative?, rival: Indicative, reference: Price) -> Indicative? {
  if rival.matched == 0 { return best }
  leader = best else return rival
  if rival.rank(reference) < leader.rank(reference) { rival } else { leader }
}

// The lowest rank wins.
fn Indicative.rank(self, reference: Price) -> (Int, Int, Int) {
  (-@matched, @imbalance.abs(), (@price - reference).abs())
}
