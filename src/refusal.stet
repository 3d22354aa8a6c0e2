// Why a message is refused.

pub type Refusal = duplicate_order | unknown_order | too_many_orders
