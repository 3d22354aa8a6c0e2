// What an order is made of. The limits are far above any real order, and keep totals within an Int.

pub const max_price = 1_000_000_000_00
pub const max_quantity = 1_000_000_000

pub type Price = Int where 1 <= it <= max_price  // in cents
pub type Quantity = Int where 1 <= it <= max_quantity
pub type Side = buy | sell

// A firm order can't be amended or canceled. Its book decides that, as it takes the order.
pub data Order { side: Side, quantity: Quantity, limit: Price, is_firm: Bool = false }

// The shares that this order would buy at a price.
pub spec fn Order.demand(self, price: Int) -> Int {
  if @side is :buy and price <= @limit { @quantity } else { 0 }
}

// The shares that this order would sell at a price.
pub spec fn Order.supply(self, price: Int) -> Int {
  if @side is :sell and price >= @limit { @quantity } else { 0 }
}

// Each broker chooses its own ids, so an id alone can never reach another broker's order.
pub data OrderKey { broker: Text, id: Text }
