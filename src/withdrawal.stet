// Cancels all of a broker's orders as one change, which the window judges as it does any cancel.
part of book

// Returns the number of orders that went.
pub fn Book.cancel_all(edit self, broker: Str, phase: Phase) -> Size fails Refusal {
  if phase is :closed { fail :closed }
  own = @orders.orders_of(broker) else return 0
  if own.any((_, entry) => entry.order.is_firm) { fail :firm_order }

  depth = depth_without(@depth, own)
  indicative = depth.indicative(@reference)
  if phase is :random_window { @refuse_if_wider(depth, indicative) }

  canceled = own.size
  @orders.remove_all(broker)
  @depth = depth
  @indicative = indicative
  @allocation = none
  canceled
}

// Closing up the levels after each order would move all the book's higher levels every time.
fn depth_without(take depth: Depth, orders: Map<Text, Entry>) -> Depth {
  for _, Entry { order, .. } in orders {
    _ = depth.add_to_level(order.side, order.limit, -order.quantity)
  }

  depth.drop_empty_levels()
  depth
}
