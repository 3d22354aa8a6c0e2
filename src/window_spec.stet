// The terms in which the claims state the window's rules. They try every price, and call none of
// the code that they check, so that one slip can't change both.
part of book

// The shares left over, on whichever side. It's 0 while nothing matches.
spec fn Book.absolute_imbalance(self) -> Int { (@indicative?.imbalance else 0).abs() }

// What the window judges: a cancel or an amendment of one order, or a cancel of all of a broker's.
spec type Proposal = change(OrderKey, Change) | cancel_all(broker: Text)

// What an auction at one price would do after a proposal.
spec data Trial { matched: Int, left_over: Int }

spec fn Book.trial(self, proposal: Proposal, price: Int) -> Trial {
  var demand = @depth.demand(price), supply = @depth.supply(price)
  match proposal {
    :change(key, change) => if @order(key) is some(order) {
      demand -= order.demand(price)
      supply -= order.supply(price)
      if change is :amend(quantity, limit) {
        amended = Order { ..order, quantity, limit }
        demand += amended.demand(price)
        supply += amended.supply(price)
      }
    }
    :cancel_all(broker) => {
      demand -= @orders.demand_of(broker, price)
      supply -= @orders.supply_of(broker, price)
    }
  }

  Trial { matched: min(demand, supply), left_over: (demand - supply).abs() }
}

spec fn Trial.beats(self, other: Trial) -> Bool {
  if @matched == other.matched { @left_over < other.left_over } else { @matched > other.matched }
}

// Whether this price would match the most, and then leave the fewest over.
spec fn Book.would_be_best(self, proposal: Proposal, price: Int) -> Bool {
  every rival in 1..max_price + 1 { not @trial(proposal, rival).beats(@trial(proposal, price)) }
}

spec fn Book.would_match_none(self, proposal: Proposal) -> Bool {
  every price in 1..max_price + 1 { @trial(proposal, price).matched <= 0 }
}

// Whether a proposal would leave this absolute imbalance.
spec fn Book.would_leave_over(self, proposal: Proposal, shares: Int) -> Bool {
  if @would_match_none(proposal) { return shares == 0 }
  any price in 1..max_price + 1 {
    @would_be_best(proposal, price) and @trial(proposal, price).left_over == shares
  }
}

spec fn Book.would_take_last_match(self, proposal: Proposal) -> Bool {
  @indicative is not none and @would_match_none(proposal)
}

spec fn Book.would_widen_imbalance(self, proposal: Proposal) -> Bool {
  not @would_match_none(proposal) and any price in 1..max_price + 1 {
    @would_be_best(proposal, price) and @trial(proposal, price).left_over > @absolute_imbalance()
  }
}

// The code judges a proposal by the figures of the depth that it would leave. Those agree with the
// terms above.
proof fn figures_show(book: Book, proposal: Proposal, depth: Depth, indicative: Indicative?) {
  require depth.opens_at(indicative, book.reference)
  require every price: Int {
    book.trial(proposal, price).matched == min(depth.demand(price), depth.supply(price))
      and book.trial(proposal, price).left_over == (depth.demand(price) - depth.supply(price)).abs()
  }

  spec shares = (indicative?.imbalance else 0).abs()

  claim book.would_match_none(proposal) == (indicative is none)
  claim book.would_leave_over(proposal, shares)
  claim book.would_widen_imbalance(proposal) == (shares > book.absolute_imbalance())
}
