// What an order is made of. The limits are far above any real order, and keep totals within an Int.

pub const max_price = 1_000_000_000_00
pub const max_quantity = 1_000_000_000

pub type Price = Int where 1 <= it <= max_price  // in cents
pub type Quantity = Int where 1 <= it <= max_quantity
pub type Side = buy | sell
pub data Order { side: Side, quantity: Quantity, limit: Price }
