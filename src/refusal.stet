// Why a line is refused. A client is sent the code, for its program, and then the explanation.

pub type Refusal =
  | login_required
  | bad_token
  | try_later
  | too_many_connections
  | line_too_long
  | bad_message
  | bad_id
  | bad_side
  | bad_quantity
  | bad_price
  | unknown_symbol
  | closed
  | not_closed
  | duplicate_order
  | unknown_order
  | firm_order
  | last_match
  | widens_imbalance(from: Int, to: Int)
  | too_many_orders
  | server_full

pub fn Refusal.code(self) -> Text { @name.replace("_", "-") }

pub fn Refusal.explanation(self) -> Text {
  match self {
    :login_required => "send LOGIN and your token first"
    :bad_token => "no broker has that token"
    :try_later => "your address has sent too many bad tokens"
    :too_many_connections => "you have as many connections as one broker may"
    :line_too_long => "a line has at most 256 bytes"
    :bad_message => "that isn't a known command with the right number of words"
    :bad_id => "an id is 1 to 40 letters, digits, dots, dashes or underscores"
    :bad_side => "a side is BUY or SELL"
    :bad_quantity => "a quantity is a whole number from 1 to 1000000000"
    :bad_price => "a price is a whole number of cents from 0.01 to 1000000000.00"
    :unknown_symbol => "that symbol isn't in this auction"
    :closed => "the auction has closed"
    :not_closed => "the auction hasn't closed yet"
    :duplicate_order => "you already have an order with that id"
    :unknown_order => "you have no order with that id"
    :firm_order => "that order widened the imbalance in the window, so it can't be changed"
    :last_match => "that would leave no shares matched"
    :widens_imbalance(from, to) => "the imbalance would grow from {from} to {to} shares"
    :too_many_orders => "you have as many orders for that symbol as one broker may"
    :server_full => "the server has no room for more orders"
  }
}
