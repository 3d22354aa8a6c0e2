// Has the built server cancel 10,000 orders at once: each at its own price, and when it's full.
import net
import settings
import ./harness {
  Script, converse, converse_as, expect_accepted, expect_line, numbered_brokers, numbered_symbols,
  price_text, with_server,
}
import ./loading { Entered, Load, fill }

fn main() {
  port = settings.port("PORT") else panic("PORT isn't set")
  with_server(port, ["ACME"], 1h, "1G", () => cancel_at_the_limit(port))

  brokers = numbered_brokers(12)
  with_server(port, ["ACME"], 1h, "16M", brokers, () => cancel_when_full(port, brokers))

  symbols = numbered_symbols(20)
  with_server(port, symbols, 1h, "16M", () => enter_and_cancel(port, symbols))
}

fn buy_line(symbol: Str, id: Int, cents: Int) -> Text {
  "NEW {symbol} {id} BUY 1 {price_text(cents)}\n"
}

fn expect_count(replies: Str, symbol: Str, count: Int) {
  if replies != "OK CANCELALL {symbol} canceled={count}\n" {
    panic("{count} orders should have gone, but the replies were {replies}")
  }
}

fn expect_canceled(port: net.Port, broker: Str, symbol: Str, count: Size) {
  started = Clock.monotonic()
  replies = converse_as(port, broker, "CANCELALL {symbol}\n")
  time_taken = Clock.monotonic() - started
  expect_count(replies, symbol, count)
  if time_taken > 250ms { panic("CANCELALL took {time_taken}") }
}

fn cancel_at_the_limit(port: net.Port) {
  for _ in 0..2 {
    expect_accepted(port, "ann", List.filled_by(10_000, n => buy_line("ACME", n, n + 1)))
    expect_line(converse_as(port, "ann", "NEW ACME extra BUY 1 1\n"), "REFUSED too-many-orders ")
    expect_canceled(port, "ann", "ACME", 10_000)
  }
}

// Each order has a price of its own, so the book's depth is as large as it can be.
fn cancel_when_full(port: net.Port, brokers: [Text]) {
  Entered { accepted, first_refused } =
    fill(port, Load { brokers }, (at, n) => buy_line("ACME", n, at * 10_000 + n + 1))
  retry = first_refused else panic("a full server has refused an order")
  expect_canceled(port, brokers[0], "ACME", 10_000)
  expect_line(converse(port, [retry])[0], "OK NEW ACME ")

  // The broker that was refused is the last that has any orders.
  last = brokers.find(retry.broker) else panic("it's one of these")
  counts = [0] + accepted[1..last].map(own => Int(own.size)) + [accepted[last].size + 1]
  scripts = brokers[..last + 1].map(broker => Script { broker, lines: "CANCELALL ACME\n" })
  for at, replies in converse(port, scripts) { expect_count(replies, "ACME", counts[at]) }
}

// In all, this enters far more orders than the server can hold at once.
fn enter_and_cancel(port: net.Port, symbols: [Text]) {
  for symbol in symbols {
    expect_accepted(port, "ann", List.filled_by(10_000, n => buy_line(symbol, n, 1)))
    expect_canceled(port, "ann", symbol, 10_000)
  }
}
