import ./order { max_price, max_quantity }

fn for_acme(action: Action) -> Command { :ask(Request { symbol: "ACME", action }) }

test "each command is read" {
  order = Order { side: :sell, quantity: 100, limit: 1005 }
  expect parse("NEW ACME a-1 SELL 100 10.05") == for_acme(:change("a-1", :enter(order)))
  expect parse("AMEND ACME a-1 5 10.5") == for_acme(:change("a-1", :amend(5, 1050)))
  expect parse(" CANCEL  ACME a-1 ") == for_acme(:change("a-1", :cancel))
  expect parse("CANCELALL ACME") == for_acme(:cancel_all)
  expect parse("ORDER ACME a-1") == for_acme(:look_up("a-1"))
  expect parse("LIST ACME") == for_acme(:list(""))
  expect parse("LIST ACME a-1") == for_acme(:list("a-1"))
  expect parse("FILL ACME a-1") == for_acme(:fill("a-1"))
  expect parse("TRADED ACME") == for_acme(:traded)
  expect parse("WATCH ACME") == :watch("ACME")
  expect parse("UNWATCH ACME") == :unwatch("ACME")
}

test "a first line has to be LOGIN and one token" {
  expect parse_login(" LOGIN\tsecret ") == "secret"
  expect parse_login(each("", "LOGIN", "LOGIN a b", "login a", "WATCH ACME")) fails :login_required
}

// No scene gets this refusal, since only a public address is slowed down.
expect refusal_line(:try_later) == "REFUSED try-later your address has sent too many bad tokens\n"

test "the limits that the refusals state are the real ones" {
  id = "x".repeat(40)
  largest = Change.amend(max_quantity, max_price)
  expect parse("AMEND ACME {id} 1000000000 1000000000.00") == for_acme(:change(id, largest))
  expect parse("AMEND ACME x 1 0.01") == for_acme(:change("x", :amend(1, 1)))
  expect parse("CANCEL ACME {id}x") fails :bad_id
}

test "a line that isn't a command is refused" {
  expect parse(
    each("", "HELLO", "CANCEL ACME", "CANCEL ACME a b", "cancel ACME a")
  ) fails :bad_message
  expect parse([0xff]) fails :bad_message
  expect parse("CANCEL ACME café") fails :bad_id
  expect parse("NEW ACME a SHORT 1 1") fails :bad_side
}

test "a quantity out of range is refused" {
  quantity = each("0", "-1", "1.5", "1000000001", "99999999999999999999", "ten")
  expect parse("NEW ACME a BUY {quantity} 10") fails :bad_quantity
}

test "a price is never rounded or wrapped" {
  price = each("0", "-1", "10.005", "1000000000.01", "99999999999999999999", "1,5", ".", "1e3")
  expect parse("NEW ACME a BUY 1 {price}") fails :bad_price
}

test "an order that's shown can be entered as it's written" (
  side: Side,
  quantity: Quantity,
  limit: Price,
) {
  order = Order { side, quantity, limit }
  line = order_line("ACME", "a", order).replace("OK ORDER", "NEW")
  expect parse(line) == for_acme(:change("a", :enter(order)))
}

test "any bytes are either read or refused in one line" (line: List<u8>) {
  _ = parse(line) catch refusal { expect refusal_line(refusal).lines().size == 1 }
}
