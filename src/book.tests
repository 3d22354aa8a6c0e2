fn ann(id: Str) -> OrderKey { OrderKey { broker: "ann", id } }

fn bob(id: Str) -> OrderKey { OrderKey { broker: "bob", id } }

fn buy(quantity: Quantity, limit: Price) -> Change { :enter(Order { side: :buy, quantity, limit }) }

fn sell(quantity: Quantity, limit: Price) -> Change {
  :enter(Order { side: :sell, quantity, limit })
}

// Ann bids for 100 shares and Bob offers 60, both at 10.00, which leaves 40 over.
fn crossed_book() -> Book {
  var book = Book.new(1000)
  book.apply(ann("bid"), buy(100, 1000), :pre_open)
  book.apply(bob("offer"), sell(60, 1000), :pre_open)
  book
}

test "the figures follow each entry, amendment and cancel" {
  var book = crossed_book()
  expect book.indicative == Indicative { price: 1000, matched: 60, imbalance: 40 }
  book.apply(bob("offer"), :amend(130, 995), :pre_open)
  expect book.indicative == Indicative { price: 1000, matched: 100, imbalance: -30 }
  book.apply(ann("bid"), :cancel, :pre_open)
  expect book.indicative is none
}

test "an id is in use until its order is canceled" {
  var book = crossed_book()
  expect book.apply(ann("bid"), sell(1, 900), :pre_open) fails :duplicate_order
  book.apply(ann("bid"), :cancel, :pre_open)
  expect book.apply(ann("bid"), :cancel, :pre_open) fails :unknown_order
  book.apply(ann("bid"), sell(1, 900), :pre_open)
}

test "a broker's ids don't reach another's orders" {
  var book = crossed_book()
  expect book.apply(
    bob("bid"),
    each(Change.cancel, :amend(1, 1000)),
    :pre_open,
  ) fails :unknown_order
  book.apply(bob("bid"), buy(5, 900), :pre_open)
  expect book.order(ann("bid")) == Order { side: :buy, quantity: 100, limit: 1000 }
}

test "a broker at its limit can amend and cancel, and doesn't block the others" {
  var book = Book.new(1000)
  for n in 0..max_orders_per_broker { book.apply(ann("{n}"), buy(1, 1000), :pre_open) }
  expect book.apply(ann("extra"), buy(1, 1000), :pre_open) fails :too_many_orders
  book.apply(bob("first"), buy(1, 1000), :pre_open)
  book.apply(ann("0"), :amend(2, 1000), :pre_open)
  book.apply(ann("1"), :cancel, :pre_open)
  book.apply(ann("extra"), buy(1, 1000), :pre_open)
  expect book.apply(ann("more"), buy(1, 1000), :pre_open) fails :too_many_orders
}

test "a closed book refuses every change" {
  var book = crossed_book()
  expect book.apply(ann("late"), buy(1, 1000), :closed) fails :closed
  expect book.apply(ann("bid"), each(Change.cancel, :amend(60, 1000)), :closed) fails :closed
}
