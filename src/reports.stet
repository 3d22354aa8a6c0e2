// What a book tells a broker about its own orders.
part of book

const page_size = 100

pub data Item { id: Text, order: Order }

// Some of a broker's orders, in the order of their ids, and the number that come after them.
pub data Page { items: List<Item>, more: Size }

// The shares that an order traded, and the opening price, which is none if nothing matched.
pub data Fill { order: Order, shares: Int, price: Price? }

pub fn Book.fill(edit self, key: OrderKey, phase: Phase) -> Fill fails Refusal {
  allocation = @allocation_in(phase) else fail :not_closed
  entry = @orders.entry(key) else fail :unknown_order
  Fill { order: entry.order, shares: allocation.filled(entry), price: @indicative?.price }
}

// Every fill comes from here, so there's none before the close.
fn Book.allocation_in(edit self, phase: Phase) -> Allocation? {
  if phase is not :closed { return none }
  if @allocation is none { @allocation = Allocation.new(@orders, @indicative) }
  @allocation
}

// Lists a broker's orders from just after `start`, whose id needn't be live and may be empty.
pub fn Book.list(self, start: OrderKey) -> Page {
  (ids, more) = @orders.ids_after(start.broker, start.id, page_size)
  items = ids.map(id => {
    order = @order(OrderKey { broker: start.broker, id }) else panic("a listed id is live")
    Item { id, order }
  })

  Page { items, more }
}
