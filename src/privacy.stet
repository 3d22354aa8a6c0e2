// Proves that a book shows a broker nothing of the others' orders but their total at each price.
// Nothing calls this code.
part of book

// A broker can't tell two books apart if they have the same shares at each price, and it has the
// same orders in each. Whose the other orders are, their ids and how the shares are split among
// them make no difference to a reply or to the figures.
pub fn hides_others_orders(
  edit one: Book,
  edit other: Book,
  key: OrderKey,
  change: Change,
  phase: Phase,
) -> Bool fails nothing {
  proved require look_alike(one, other, key.broker)
  claim result
  claim look_alike(one, other, key.broker)

  proof same_figures(one, other)
  prove every price: Int {
    one.trial(:change(key, change), price) == other.trial(:change(key, change), price)
  }

  refusal = refusal_from(edit one, key, change, phase)
  other_refusal = refusal_from(edit other, key, change, phase)
  prove refusal == other_refusal

  // Whether a new order is firm depends on the figures that it leaves, so those come first.
  prove have_same_shares(one, other)
  proof same_figures(one, other)
  prove one.order(key) == other.order(key)
  prove look_alike(one, other, key.broker)
  refusal == other_refusal
    and one.order(key) == other.order(key)
    and one.indicative == other.indicative
}

// Nor can it tell them apart by canceling all of its orders.
pub fn cancel_all_hides_others_orders(
  edit one: Book,
  edit other: Book,
  broker: Text,
  phase: Phase,
) -> Bool fails nothing {
  proved require look_alike(one, other, broker)
  claim result
  claim look_alike(one, other, broker)

  proof same_figures(one, other)
  prove every price: Int {
    one.orders.demand_of(broker, price) == other.orders.demand_of(broker, price)
      and one.orders.supply_of(broker, price) == other.orders.supply_of(broker, price)
  } by {
    ledger.same_shares_of(one.orders, other.orders, broker, price)
  }

  prove every price: Int {
    one.trial(:cancel_all(broker), price) == other.trial(:cancel_all(broker), price)
  }

  prove every shares: Int {
    one.would_leave_over(:cancel_all(broker), shares)
      == other.would_leave_over(:cancel_all(broker), shares)
  }

  prove one.has_firm_order(broker) == other.has_firm_order(broker)
  outcome = outcome_of_cancel_all(edit one, broker, phase)
  other_outcome = outcome_of_cancel_all(edit other, broker, phase)
  prove outcome == other_outcome
  prove have_same_shares(one, other)
  proof same_figures(one, other)
  outcome == other_outcome and one.indicative == other.indicative
}

proof fn same_figures(one: Book, other: Book) {
  require have_same_shares(one, other)

  claim one.indicative == other.indicative

  depth.only_one_opening(one.depth, one.reference, one.indicative, other.indicative)
}

spec fn look_alike(one: Book, other: Book, broker: Text) -> Bool {
  have_same_shares(one, other)
    and one.orders.count(broker) == other.orders.count(broker)
    and every key: OrderKey {
      key.broker != broker or one.orders.get(key) == other.orders.get(key)
    }
}

spec fn have_same_shares(one: Book, other: Book) -> Bool {
  one.reference == other.reference and every price: Int {
    one.depth.demand(price) == other.depth.demand(price)
      and one.depth.supply(price) == other.depth.supply(price)
  }
}

fn refusal_from(edit book: Book, key: OrderKey, change: Change, phase: Phase) -> Refusal? {
  book.apply(key, change, phase) catch refusal { return refusal }
  none
}

type Outcome = canceled(Size) | refused(Refusal)

fn outcome_of_cancel_all(edit book: Book, broker: Str, phase: Phase) -> Outcome {
  :canceled(book.cancel_all(broker, phase) catch refusal { return :refused(refusal) })
}
