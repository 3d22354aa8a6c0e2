// One symbol's pre-open book, and the rules for changing it.
part cancel_all, privacy, reports, window_spec

import ./allocation { Allocation }
import ./depth { Depth, Indicative }
import ./ledger { Entry, Ledger }
import ./order { Order, OrderKey, Price, Quantity, Side, max_price }
import ./refusal { Refusal }
import ./schedule { Phase }

pub const max_orders_per_broker = 10_000

pub type Change = enter(Order) | amend(quantity: Quantity, limit: Price) | cancel

pub type Book {
  pub readonly reference: Price,
  pub readonly indicative: Indicative? = none,
  orders: Ledger = Ledger.new(),
  depth: Depth = Depth.new(),
  allocation: Allocation? = none,  // worked out when it's first needed, after the close
}
  // The depth holds exactly the shares of the live orders.
  claim every price: Int {
    @depth.demand(price) == @orders.demand(price) and @depth.supply(price) == @orders.supply(price)
  }
  // The indicative figures are never out of date.
  claim @depth.opens_at(@indicative, @reference)
  // Nor are the fills, once they've been worked out.
  claim if @allocation is some(made) { made.is_fair(@orders.entries(), @indicative) }
  // A firm order stays in the book, unchanged.
  claim every method {
    every key: OrderKey {
      not (old self).is_firm(key) or @order(key) == (old self).order(key)
    }
  }

pub fn Book.new(reference: Price) -> Book {
  claim result.reference == reference and result.orders.size == 0

  Book { reference }
}

pub fn Book.order(self, key: OrderKey) -> Order? { @orders.get(key) }

pub fn Book.is_firm(self, key: OrderKey) -> Bool { @order(key)?.is_firm else false }

pub fn Book.order_count(self) -> Size { @orders.size }

pub fn Book.apply(edit self, key: OrderKey, change: Change, phase: Phase) fails Refusal {
  // This is when a change is refused, and why. The first case that fits decides.
  claim if phase is :closed {
    fails :closed
  } else if change is :enter(_) {
    if (old self).order(key) is not none {
      fails :duplicate_order
    } else if (old @orders).count(key.broker) >= 10_000 {  // the limit that README.md gives
      fails :too_many_orders
    } else {
      succeeds
    }
  } else if (old self).order(key) is none {
    fails :unknown_order
  } else if (old self).is_firm(key) {
    fails :firm_order
  } else if phase is :pre_open {
    succeeds
  } else if (old self).would_take_last_match(:change(key, change)) {
    fails :last_match
  } else if (old self).would_widen_imbalance(:change(key, change)) {
    fails :widens_imbalance(_, _)
  } else {
    succeeds
  }

  // A refusal for the imbalance gives the true figures.
  claim if fails :widens_imbalance(from, to) {
    from == (old self).absolute_imbalance()
      and (old self).would_leave_over(:change(key, change), to)
      and to > from
  }

  // A broker is never held to an order that wouldn't trade at the indicative price, unless it's
  // firm.
  claim if phase is not :closed and change is :cancel and (old self).order(key) is some(order) {
    succeeds
      or order.is_firm
      or (old @indicative is some(stood)
        and order.demand(stood.price) + order.supply(stood.price) > 0)
  }

  // A refused change does nothing.
  claim if fails { identical(self, old self) }

  // An accepted one does what it asked, and touches no other order.
  claim if succeeds { is_outcome_of(change, (old self).order(key), @order(key)) }
  claim every other: OrderKey { other == key or @order(other) == (old self).order(other) }
  claim @reference == old @reference

  // Its order goes behind all the others in time, unless it's an amendment that keeps the price and
  // doesn't raise the quantity. No other order's time changes.
  claim if succeeds and @orders.entry(key) is some(entry) {
    if (old @orders).entry(key) is some(was)
        and entry.order.limit == was.order.limit
        and entry.order.quantity <= was.order.quantity {
      entry.time == was.time
    } else {
      every earlier in (old @orders).entries() { earlier.time < entry.time }
    }
  }

  claim every other: OrderKey {
    other == key or @orders.entry(other) == (old @orders).entry(other)
  }

  // SPEC.md's rule: during the random window, an accepted cancel or amendment never increases the
  // absolute imbalance.
  claim if succeeds and phase is :random_window and change is not :enter(_) {
    @absolute_imbalance() <= (old self).absolute_imbalance()
  }

  // From the start of the window, it grows only by a new order, which is then firm.
  claim if phase is not :pre_open and @absolute_imbalance() > (old self).absolute_imbalance() {
    (old self).order(key) is none and @is_firm(key)
  }

  // No other order is ever firm.
  claim if succeeds and @is_firm(key) {
    phase is :random_window
      and change is :enter(_)
      and @absolute_imbalance() > (old self).absolute_imbalance()
  }

  // From the start of the window, a book that has shares matched always has some.
  claim if phase is not :pre_open and old @indicative is not none { @indicative is not none }

  if phase is :closed { fail :closed }
  before = @order(key)
  after = @order_after(key, change)

  var depth = copy @depth
  if before is some(order) { depth.add(order.side, order.limit, -order.quantity) }
  if after is some(order) { depth.add(order.side, order.limit, order.quantity) }
  indicative = depth.indicative(@reference)

  var is_firm = false
  if phase is :random_window {
    if change is :enter(_) {
      is_firm = left_over(indicative) > left_over(@indicative)
    } else {
      proof figures_show(self, :change(key, change), depth, indicative)
      @refuse_if_worse(indicative)
    }
  }

  if after is some(order) {
    @orders.put(key, Order { ..order, is_firm })
  } else {
    @orders.remove(key)
  }

  @depth = depth
  @indicative = indicative
  @allocation = none
}

// Returns the order that `change` would leave under `key`.
fn Book.order_after(self, key: OrderKey, change: Change) -> Order? fails Refusal {
  if change is not :enter(_) and @is_firm(key) { fail :firm_order }
  match change {
    :enter(order) => {
      if @order(key) is not none { fail :duplicate_order }
      if @orders.count(key.broker) >= max_orders_per_broker { fail :too_many_orders }
      order
    }
    :amend(quantity, limit) => {
      order = @order(key) else fail :unknown_order
      Order { side: order.side, quantity, limit }
    }
    :cancel => if @order(key) is none { fail :unknown_order } else { none }
  }
}

// The window's rules, for a cancel or an amendment that would leave these figures.
fn Book.refuse_if_worse(self, indicative: Indicative?) fails Refusal {
  if indicative is none and @indicative is not none { fail :last_match }
  (from, to) = (left_over(@indicative), left_over(indicative))
  if to > from { fail :widens_imbalance(from, to) }
}

// The absolute imbalance, which is 0 while nothing matches. The claims have their own term for it.
fn left_over(indicative: Indicative?) -> Int { (indicative?.imbalance else 0).abs() }

spec fn is_outcome_of(change: Change, before: Order?, after: Order?) -> Bool {
  match change {
    :enter(order) => before is none
      and after is some(live)
      and live == Order { ..order, is_firm: live.is_firm }
    :amend(quantity, limit) => before is some(order) and after == Order { ..order, quantity, limit }
    :cancel => before is not none and after is none
  }
}
