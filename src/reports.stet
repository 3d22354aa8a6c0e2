// What a book tells a broker about its own orders.
part of book

const page_size = 100

// An order, with the shares that it traded once the auction has closed.
pub data Item { id: Text, order: Order, filled: Int? }

// Some of a broker's orders, in the order of their ids, and the number that come after them.
pub data Page { items: List<Item>, more: Size }

// The shares that an order traded, and the opening price, which is none if nothing matched.
pub data Fill { order: Order, shares: Int, price: Price? }

// A broker's totals, at that same price.
pub data Traded { bought: Int, sold: Int, price: Price? }

pub fn Book.fill(edit self, key: OrderKey, phase: Phase) -> Fill fails Refusal {
  claim @is_as_it_was(old self)
  claim if phase is not :closed {
    fails :not_closed
  } else if @orders.entry(key) is some(entry) {
    succeeds
      and result.order == entry.order
      and result.shares == @fill_due(entry)
      and result.price == @indicative?.price
  } else {
    fails :unknown_order
  }

  proof ledger.holds_entry(@orders, key)
  allocation = @allocation_in(phase) else fail :not_closed
  entry = @orders.entry(key) else fail :unknown_order
  Fill { order: entry.order, shares: allocation.filled(entry), price: @indicative?.price }
}

pub fn Book.traded(edit self, broker: Str, phase: Phase) -> Traded fails Refusal {
  claim @is_as_it_was(old self)
  claim if phase is :closed {
    succeeds
      and result.bought == @total_due(@orders.entries_of(broker), :buy)
      and result.sold == @total_due(@orders.entries_of(broker), :sell)
      and result.price == @indicative?.price
  } else {
    fails :not_closed
  }

  allocation = @allocation_in(phase) else fail :not_closed
  Traded {
    bought: @total_filled(allocation, broker, :buy),
    sold: @total_filled(allocation, broker, :sell),
    price: @indicative?.price,
  }
}

fn Book.total_filled(self, allocation: Allocation, broker: Str, side: Side) -> Int {
  proved require allocation.is_fair(@orders.entries(), @indicative)
  claim result == @total_due(@orders.entries_of(broker), side)

  proof ledger.holds_entries_of(@orders, broker)
  @orders.add_up_for(broker, entry => if entry.order.side == side {
    allocation.filled(entry)
  } else {
    0
  })
}

// Every fill comes from here, so there's none before the close. A closed book can't change, so the
// work is only done once.
fn Book.allocation_in(edit self, phase: Phase) -> Allocation? {
  claim @is_as_it_was(old self)
  claim (result is not none) == (phase is :closed)
  claim if result is some(made) { made.is_fair(@orders.entries(), @indicative) }

  // The fills on each side add up to exactly the matched shares.
  claim if phase is :closed {
    @total_due(@orders.entries(), :buy) == (@indicative?.matched else 0)
      and @total_due(@orders.entries(), :sell) == (@indicative?.matched else 0)
  }

  if phase is not :closed { return none }
  if @allocation is none { @allocation = Allocation.new(@orders, @depth, @indicative) }
  @allocation
}

// Lists a broker's orders whose ids sort after `after`, which needn't be live and may be empty.
pub fn Book.list(edit self, broker: Str, after: Str, phase: Phase) -> Page {
  claim @is_as_it_was(old self)

  // Each item is that broker's order, with its fill just if the auction has closed.
  claim every item in result.items {
    item.id > after
      and @orders.entry(OrderKey { broker, id: item.id }) is some(entry)
      and item.order == entry.order
      and if item.filled is some(shares) {
        phase is :closed and shares == @fill_due(entry)
      } else {
        phase is not :closed
      }
  }

  // They're the first 100 in the order of their ids, or all if there are fewer.
  claim result.items.size == min(100, @orders.count_after(broker, after))
  claim result.items.size + result.more == @orders.count_after(broker, after)
  claim every i in 0..result.items.size {
    every j in i + 1..result.items.size { result.items[i].id < result.items[j].id }
  }

  claim every id: Text {
    if id > after and @order(OrderKey { broker, id }) is not none {
      (any item in result.items { item.id == id })
        or (result.items.size == 100 and every item in result.items { item.id < id })
    }
  }

  prove every key: OrderKey {
    if @orders.entry(key) is some(entry) { @orders.entries().has(entry) }
  }

  allocation = @allocation_in(phase)
  (ids, more) = @orders.ids_after(broker, after, page_size)
  items = ids.map(id => {
    entry = @orders.entry(OrderKey { broker, id }) else panic("a listed id is live")
    Item { id, order: entry.order, filled: allocation.map(made => made.filled(entry)) }
  })

  Page { items, more }
}

// The shares that one of this book's orders is due at the close.
pub spec fn Book.fill_due(self, entry: Entry) -> Int {
  allocation.fill_due(entry, @orders.entries(), @indicative)
}

spec fn Book.total_due(self, entries: [Entry], side: Side) -> Int {
  entries.sum(entry => if entry.order.side == side { @fill_due(entry) } else { 0 })
}

// Whether nothing has changed, except that the fills may have been worked out.
pub spec fn Book.is_as_it_was(self, before: Book) -> Bool {
  identical(@orders, before.orders)
    and identical(@depth, before.depth)
    and @indicative == before.indicative
    and @reference == before.reference
}
