// Cancels all of a broker's orders as one change, which the window judges as it does any cancel.
part of book

// Returns the number of orders that went.
pub fn Book.cancel_all(edit self, broker: Str, phase: Phase) -> Size fails Refusal {
  // This is when it's refused, and why. The first case that fits decides.
  claim if phase is :closed {
    fails :closed
  } else if (old self).has_firm_order(broker) {
    fails :firm_order
  } else if phase is :pre_open {
    succeeds
  } else if (old self).would_take_last_match(:cancel_all(broker)) {
    fails :last_match
  } else if (old self).would_widen_imbalance(:cancel_all(broker)) {
    fails :widens_imbalance(_, _)
  } else {
    succeeds
  }

  // A refusal for the imbalance gives the true figures.
  claim if fails :widens_imbalance(from, to) {
    from == (old self).absolute_imbalance()
      and (old self).would_leave_over(:cancel_all(broker), to)
      and to > from
  }

  // A broker with no orders is only refused after the close.
  claim if phase is not :closed and (old @orders).count(broker) == 0 { succeeds }

  // A refused one changes nothing.
  claim if fails { identical(self, old self) }

  // An accepted one leaves the broker with no order, and says how many it had.
  claim if succeeds {
    result == (old @orders).count(broker)
      and @orders.count(broker) == 0
      and @order_count() == (old self).order_count() - result
      and every key: OrderKey { key.broker != broker or @order(key) is none }
  }

  // Every other broker's order stays as it was, and keeps its time.
  claim every key: OrderKey {
    key.broker == broker or @orders.entry(key) == (old @orders).entry(key)
  }

  claim @reference == old @reference

  // From the start of the window, it never increases the absolute imbalance.
  claim if phase is not :pre_open { @absolute_imbalance() <= (old self).absolute_imbalance() }

  // Nor does it leave a book that had shares matched with none.
  claim if phase is not :pre_open and old @indicative is not none { @indicative is not none }

  if phase is :closed { fail :closed }
  own = @orders.orders_of(broker) else return 0
  prove every id, entry in own { @order(OrderKey { broker, id }) == entry.order }
  if own.any((_, entry) => entry.order.is_firm) { fail :firm_order }

  depth = depth_without(@depth, own)
  indicative = depth.indicative(@reference)
  proof figures_show(self, :cancel_all(broker), depth, indicative)
  if phase is :random_window { @refuse_if_worse(indicative) }

  canceled = own.size
  @orders.remove_all(broker)
  @depth = depth
  @indicative = indicative
  @allocation = none
  canceled
}

// Closing up the levels after each order would move all the book's higher levels every time.
fn depth_without(take depth: Depth, orders: Map<Text, Entry>) -> Depth {
  claim every price: Int {
    result.demand(price)
        == (old depth).demand(price) - orders.values().sum(entry => entry.order.demand(price))
      and result.supply(price)
        == (old depth).supply(price) - orders.values().sum(entry => entry.order.supply(price))
  }

  for _, Entry { order, .. } in orders {
    invariant every price: Int {
      depth.demand(price) - _rest.entry_list().sum(entry => entry.value.order.demand(price))
          == (old depth).demand(price) - orders.values().sum(entry => entry.order.demand(price))
        and depth.supply(price) - _rest.entry_list().sum(entry => entry.value.order.supply(price))
          == (old depth).supply(price) - orders.values().sum(entry => entry.order.supply(price))
    }

    _ = depth.add_to_level(order.side, order.limit, -order.quantity)
  }

  depth.drop_empty_levels()
  depth
}

spec fn Book.has_firm_order(self, broker: Str) -> Bool {
  any key: OrderKey { key.broker == broker and @is_firm(key) }
}
