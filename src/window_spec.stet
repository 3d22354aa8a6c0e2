// The terms in which the claims state the window's rules. They try every price, and call none of
// the code that they check, so that one slip can't change both.
part of book

// The shares left over, on whichever side. It's 0 while nothing matches.
spec fn Book.absolute_imbalance(self) -> Int { (@indicative?.imbalance else 0).abs() }

// What the window judges: a cancel or an amendment of one order, or a cancel of all of a broker's.
spec type Proposal = change(OrderKey, Change) | cancel_all(broker: Text)

// What an auction at one price would do after a proposal.
spec data Trial { matched: Int, left_over: Int }

spec fn Book.trial(self, proposal: Proposal, price: Int) -> Trial {
  var demand = @depth.demand(price), supply = @depth.supply(price)
  match proposal {
    :change(key, change) => if @order(key) is some(order) {
      demand -= order.demand(price)
      supply -= order.supply(price)
      if change is :amend(quantity, limit) {
        amended = Order { ..order, quantity, limit }
        demand += amended.demand(price)
        supply += amended.supply(price)
      }
    }
    :cancel_all(broker) => {
      demand -= @orders.demand_of(broker, price)
      supply -= @orders.supply_of(broker, price)
    }
  }

  Trial { matched: min(demand, supply), left_over: (demand - supply).abs() }
}

spec fn Trial.beats(self, other: Trial) -> Bool {
  if @matched == other.matched { @left_over < other.left_over } else { @matched > other.matched }
}

spec fn Book.would_match_none(self, proposal: Proposal) -> Bool {
  every price in 1..max_price + 1 { @trial(proposal, price).matched <= 0 }
}

// Whether a proposal would leave this many shares over. That's at a price that would match the most
// and then leave the fewest, and is 0 if no price would match any.
spec fn Book.would_leave_over(self, proposal: Proposal, shares: Int) -> Bool {
  if @would_match_none(proposal) { return shares == 0 }
  any price in 1..max_price + 1 {
    best = @trial(proposal, price)
    shares == best.left_over
      and every rival in 1..max_price + 1 { not @trial(proposal, rival).beats(best) }
  }
}
