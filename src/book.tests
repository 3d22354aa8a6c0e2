import ./metering { memory_left, metered }
import ./model { Auction, Cents, Step }
import ./order { max_quantity }

fn ann(id: Str) -> OrderKey { OrderKey { broker: "ann", id } }

fn bob(id: Str) -> OrderKey { OrderKey { broker: "bob", id } }

fn buy(quantity: Quantity, limit: Price) -> Change { :enter(Order { side: :buy, quantity, limit }) }

fn sell(quantity: Quantity, limit: Price) -> Change {
  :enter(Order { side: :sell, quantity, limit })
}

// Ann bids for 100 shares and Bob offers 60, both at 10.00, which leaves 40 over.
fn crossed_book() -> Book {
  var book = Book.new(1000)
  book.apply(ann("bid"), buy(100, 1000), :pre_open)
  book.apply(bob("offer"), sell(60, 1000), :pre_open)
  book
}

test "the figures follow each entry, amendment and cancel" {
  var book = crossed_book()
  expect book.indicative == Indicative { price: 1000, matched: 60, imbalance: 40 }
  book.apply(bob("offer"), :amend(130, 995), :pre_open)
  expect book.indicative == Indicative { price: 1000, matched: 100, imbalance: -30 }
  book.apply(ann("bid"), :cancel, :pre_open)
  expect book.indicative is none
}

test "an id is in use until its order is canceled" {
  var book = crossed_book()
  expect book.apply(ann("bid"), sell(1, 900), :pre_open) fails :duplicate_order
  book.apply(ann("bid"), :cancel, :pre_open)
  expect book.apply(ann("bid"), :cancel, :pre_open) fails :unknown_order
  book.apply(ann("bid"), sell(1, 900), :pre_open)
}

test "a broker's ids don't reach another's orders" {
  var book = crossed_book()
  expect book.apply(
    bob("bid"),
    each(Change.cancel, :amend(1, 1000)),
    :pre_open,
  ) fails :unknown_order
  book.apply(bob("bid"), buy(5, 900), :pre_open)
  expect book.order(ann("bid")) == Order { side: :buy, quantity: 100, limit: 1000 }
}

test "a broker at its limit can amend and cancel, and doesn't block the others" {
  var book = Book.new(1000)
  for n in 0..max_orders_per_broker { book.apply(ann("{n}"), buy(1, 1000), :pre_open) }
  expect book.apply(ann("extra"), buy(1, 1000), :pre_open) fails :too_many_orders
  book.apply(bob("first"), buy(1, 1000), :pre_open)
  book.apply(ann("0"), :amend(2, 1000), :pre_open)
  book.apply(ann("1"), :cancel, :pre_open)
  book.apply(ann("extra"), buy(1, 1000), :pre_open)
  expect book.apply(ann("more"), buy(1, 1000), :pre_open) fails :too_many_orders
}

test "a closed book refuses every change" {
  var book = crossed_book()
  expect book.apply(ann("late"), buy(1, 1000), :closed) fails :closed
  expect book.apply(ann("bid"), each(Change.cancel, :amend(60, 1000)), :closed) fails :closed
}

test "in the window, a change that widens the imbalance is refused with both figures" {
  var book = crossed_book()
  expect book.apply(bob("offer"), :amend(59, 1000), :random_window) fails :widens_imbalance(40, 41)
  expect book.apply(ann("bid"), :amend(101, 1000), :random_window) fails :widens_imbalance(40, 41)
  expect book == crossed_book()
}

test "in the window, the imbalance may shrink, or change sides at the same size" {
  var book = crossed_book()
  expect book.apply(ann("bid"), :amend(19, 1000), :random_window) fails :widens_imbalance(40, 41)
  book.apply(ann("bid"), :amend(20, 1000), :random_window)
  expect book.indicative?.imbalance == -40
  book.apply(ann("bid"), :amend(60, 1000), :random_window)
  expect book.indicative?.imbalance == 0
}

test "in the window, a new order may widen the imbalance, and one far from the price may go" {
  var book = crossed_book()
  book.apply(ann("more"), buy(500, 1000), :random_window)
  expect book.indicative?.imbalance == 540
  book.apply(ann("far"), buy(500, 900), :random_window)
  book.apply(ann("far"), :cancel, :random_window)
}

test "in the window, the only seller can't strand the buyers by leaving" {
  var book = crossed_book()
  withdrawal = each(Change.cancel, :amend(60, 1001))
  expect book.apply(bob("offer"), withdrawal, :random_window) fails :last_match
}

test "in the window, the last match stays even if fewer shares would be left over without it" {
  var book = crossed_book()
  book.apply(ann("bid"), :amend(500, 1000), :pre_open)
  expect book.apply(ann("bid"), :cancel, :random_window) fails :last_match
  expect book.cancel_all("ann", :random_window) fails :last_match
}

test "in the window, an amendment may make the first match only if it leaves nothing over" {
  var book = crossed_book()
  book.apply(bob("offer"), :amend(60, 1001), :pre_open)
  expect book.apply(bob("offer"), :amend(60, 1000), :random_window) fails :widens_imbalance(0, 40)
  book.apply(bob("offer"), :amend(100, 1000), :random_window)
}

test "canceling all takes a broker's orders on both sides, and frees their ids" {
  var book = crossed_book()
  book.apply(ann("offer"), sell(30, 995), :pre_open)
  book.apply(bob("bid"), buy(40, 1000), :pre_open)
  expect book.cancel_all("ann", :pre_open) == 2
  expect book.indicative == Indicative { price: 1000, matched: 40, imbalance: -20 }
  expect book.order_count() == 2
  expect book.cancel_all("ann", :pre_open) == 0
  book.apply(ann("bid"), buy(1, 1000), :pre_open)
}

test "canceling all leaves no empty levels behind" {
  var book = crossed_book()
  for price in 990..1010 {
    book.apply(OrderKey { broker: "cat", id: "{price}" }, buy(1, price), :pre_open)
  }

  expect book.cancel_all("cat", :pre_open) == 20
  expect book.depth == crossed_book().depth
}

test "canceling all gives back the memory of the orders and their prices" {
  metered(() => {
    var book = Book.new(1000)
    book.apply(bob("bid"), buy(1, 1), :pre_open)
    left_at_first = memory_left()
    for price in 1..=1000 { book.apply(ann("{price}"), buy(1, price), :pre_open) }
    expect book.cancel_all("ann", :pre_open) == 1000
    expect left_at_first - memory_left() <= 1000
    expect book.order_count() == 1  // This keeps the book alive until it has been measured.
  })
}

test "a closed book won't cancel all, even for a broker with no orders" {
  var book = crossed_book()
  expect book.cancel_all(each("ann", "cat"), :closed) fails :closed
}

test "in the window, canceling all is judged by what it leaves, and not order by order" {
  var book = crossed_book()
  cat = OrderKey { broker: "cat", id: "offer" }
  book.apply(cat, sell(500, 1000), :pre_open)
  book.apply(OrderKey { ..cat, id: "bid" }, buy(500, 1000), :pre_open)
  for id in ["offer", "bid"] {
    expect book.apply(OrderKey { ..cat, id }, :cancel, :random_window) fails :widens_imbalance(
      40,
      _,
    )
  }

  expect book.cancel_all("cat", :random_window) == 2
  expect book.indicative == crossed_book().indicative
}

// Bob's offer of 80 could go alone, but without both there's no match until Ann offers a share.
test "in the window, canceling all can't take the last match, or widen the imbalance" {
  var book = crossed_book()
  book.apply(bob("more"), sell(80, 1000), :pre_open)
  before = copy book
  expect book.cancel_all("bob", :random_window) fails :last_match
  expect book == before

  book.apply(ann("offer"), sell(1, 1000), :pre_open)
  expect book.cancel_all("bob", :random_window) fails :widens_imbalance(41, 99)
}

test "a broker with a firm order can't cancel all, even if that would narrow the imbalance" {
  var book = crossed_book()
  book.apply(ann("firm"), buy(500, 1000), :random_window)
  before = copy book
  expect book.cancel_all("ann", :random_window) fails :firm_order
  expect book == before
}

fn key_for(step: Step) -> OrderKey { OrderKey { broker: step.broker.name, id: "{step.slot}" } }

fn take_step(edit book: Book, step: Step, phase: Phase) {
  key = key_for(step)
  match step.move {
    :buy(shares, limit) => book.apply(key, buy(shares, limit), phase)
    :sell(shares, limit) => book.apply(key, sell(shares, limit), phase)
    :amend(shares, limit) => book.apply(key, :amend(shares, limit), phase)
    :cancel => book.apply(key, :cancel, phase)
    :cancel_all => _ = book.cancel_all(key.broker, phase)
  }
}

fn refusal_of(edit book: Book, step: Step, phase: Phase) -> Text? {
  take_step(edit book, step, phase) catch refusal { return refusal.code() }
  none
}

// Closes a copy of the book.
fn expect_same_fills(take book: Book, auction: Auction) {
  for (order, shares) in auction.fills() {
    key = OrderKey { broker: order.broker.name, id: "{order.slot}" }
    expect book.fill(key, :closed).shares == shares
    page = book.list(key.broker, "", :closed)
    expect page.items.any(item => item.id == key.id and item.filled == shares)
  }

  for broker in model.Broker.all {
    own = auction.fills().filter(((order, _)) => order.broker == broker)
    traded = book.traded(broker.name, :closed)
    expect traded.bought == own.sum(((order, shares)) => if order.is_buy { shares } else { 0 })
    expect traded.sold == own.sum(((order, shares)) => if order.is_buy { 0 } else { shares })
  }
}

test "a book agrees with the plain model" (reference: Cents, early: List<Step>, late: List<Step>) {
  var book = Book.new(reference), auction = Auction { reference }
  for at, step in early + late {
    is_in_window = at >= early.size
    phase: Phase = if is_in_window { :random_window } else { :pre_open }
    expect refusal_of(edit book, step, phase) == auction.play(step, is_in_window)
    expect book.order_count() == auction.orders.size
    expect book.is_firm(key_for(step)) == auction.is_firm(step)
    expect book.indicative.map(real => (Int(real.price), real.matched, real.imbalance))
      == auction.figures().map(plain => (plain.price, plain.matched, plain.imbalance))
    expect_same_fills(book, auction)
  }
}

test "whatever widens the imbalance in the window is in the book, unchanged, at the close" (
  reference: Cents,
  early: List<Step>,
  late: List<Step>,
) {
  var book = Book.new(reference), widened = List<(OrderKey, Order?)>()
  for step in early { _ = refusal_of(edit book, step, :pre_open) }
  for step in late {
    before = left_over(book.indicative)
    _ = refusal_of(edit book, step, :random_window)
    if left_over(book.indicative) > before {
      widened.push((key_for(step), book.order(key_for(step))))
    }
  }

  for (key, order) in widened { expect order is not none and book.order(key) == order }
}

test "a book that has a match at any time in the window trades at the close" (
  reference: Cents,
  early: List<Step>,
  late: List<Step>,
) {
  var book = Book.new(reference)
  for step in early { _ = refusal_of(edit book, step, :pre_open) }
  var has_matched = book.indicative is not none
  for step in late {
    _ = refusal_of(edit book, step, :random_window)
    has_matched = has_matched or book.indicative is not none
  }

  expect has_matched == model.Broker.all.any(broker => book.traded(broker.name, :closed).bought > 0)
}

// With only one price, nearly every order's fill depends on its time.
test "the earlier order is filled first, as in the plain model" (steps: List<Step>) {
  var book = Book.new(5), auction = Auction { reference: 5 }
  for drawn in steps {
    step = Step {
      ..drawn,
      move: match drawn.move {
        :buy(shares, _) => :buy(shares, 5)
        :sell(shares, _) => :sell(shares, 5)
        :amend(shares, _) => :amend(shares, 5)
        :cancel | :cancel_all => drawn.move
      },
    }

    expect refusal_of(edit book, step, :pre_open) == auction.play(step, false)
    expect_same_fills(book, auction)
  }
}

test "there's no fill before the close, even for an order that isn't there" {
  var book = crossed_book()
  expect book.fill(ann(each("bid", "none")), each(Phase.pre_open, :random_window)) fails :not_closed
  expect book == crossed_book()
  expect book.fill(bob("bid"), :closed) fails :unknown_order
}

test "the largest orders are filled at the lowest and highest prices" {
  price = each(1, max_price)
  side = each(Side.all)
  other: Side = if side is :buy { :sell } else { :buy }
  var book = Book.new(1000)
  for id in ["c", "b", "a"] {
    book.apply(ann(id), :enter(Order { side, quantity: max_quantity, limit: price }), :pre_open)
  }

  for (id, quantity) in [("x", max_quantity), ("y", 1)] {
    book.apply(bob(id), :enter(Order { side: other, quantity, limit: price }), :pre_open)
  }

  keys = [ann("c"), ann("b"), ann("a"), bob("x"), bob("y")]
  expect keys.map(key => book.fill(key, :closed).shares) == [max_quantity, 1, 0, max_quantity, 1]
}
