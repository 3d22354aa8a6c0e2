// What a book tells a broker about its own orders.
part of book

const page_size = 100

// An order, with the shares that it traded once the auction has closed.
pub data Item { id: Text, order: Order, filled: Int? }

// Some of a broker's orders, in the order of their ids, and the number that come after them.
pub data Page { items: List<Item>, more: Size }

// The shares that an order traded, and the opening price, which is none if nothing matched.
pub data Fill { order: Order, shares: Int, price: Price? }

// A broker's totals, at that same price.
pub data Traded { bought: Int, sold: Int, price: Price? }

pub fn Book.fill(edit self, key: OrderKey, phase: Phase) -> Fill fails Refusal {
  allocation = @allocation_in(phase) else fail :not_closed
  entry = @orders.entry(key) else fail :unknown_order
  Fill { order: entry.order, shares: allocation.filled(entry), price: @indicative?.price }
}

pub fn Book.traded(edit self, broker: Str, phase: Phase) -> Traded fails Refusal {
  allocation = @allocation_in(phase) else fail :not_closed
  Traded {
    bought: @total_filled(allocation, broker, :buy),
    sold: @total_filled(allocation, broker, :sell),
    price: @indicative?.price,
  }
}

fn Book.total_filled(self, allocation: Allocation, broker: Str, side: Side) -> Int {
  @orders.add_up_for(broker, entry => if entry.order.side == side {
    allocation.filled(entry)
  } else {
    0
  })
}

// Every fill comes from here, so there's none before the close.
fn Book.allocation_in(edit self, phase: Phase) -> Allocation? {
  if phase is not :closed { return none }
  if @allocation is none { @allocation = Allocation.new(@orders, @depth, @indicative) }
  @allocation
}

// Lists a broker's orders from just after `start`, whose id needn't be live and may be empty.
pub fn Book.list(edit self, start: OrderKey, phase: Phase) -> Page {
  allocation = @allocation_in(phase)
  (ids, more) = @orders.ids_after(start.broker, start.id, page_size)
  items = ids.map(id => {
    entry = @orders.entry(OrderKey { broker: start.broker, id }) else panic("a listed id is live")
    Item { id, order: entry.order, filled: allocation.map(made => made.filled(entry)) }
  })

  Page { items, more }
}
