// Has the built server cancel 10,000 orders at once: each at its own price, and when it's full.
import net
import settings
import ./harness { Script, converse, converse_as, expect_line, price_text, with_server }

fn main() {
  port = settings.port("PORT") else panic("PORT isn't set")
  with_server(port, ["ACME"], 1h, "1G", () => cancel_at_the_limit(port))

  brokers = List.filled_by(12, n => "broker-{n}")
  with_server(port, ["ACME"], 1h, "16M", brokers, () => cancel_when_full(port, brokers))

  symbols = List.filled_by(20, n => "S{n}")
  with_server(port, symbols, 1h, "16M", () => enter_and_cancel(port, symbols))
}

// Enters 10,000 buys of one share.
fn enter_buys(port: net.Port, broker: Str, symbol: Str, cents_for: fn(Int) -> Int) {
  lines = List.filled_by(10_000, n => "NEW {symbol} {n} BUY 1 {price_text(cents_for(n))}\n")
  if converse_as(port, broker, lines.join("")).count("OK NEW ") != 10_000 {
    panic("an order for {symbol} was refused")
  }
}

fn expect_count(replies: Str, symbol: Str, count: Int) {
  if replies != "OK CANCELALL {symbol} canceled={count}\n" {
    panic("{count} orders should have gone, but the replies were {replies}")
  }
}

fn expect_canceled(port: net.Port, broker: Str, symbol: Str, count: Size) {
  started = Clock.monotonic()
  replies = converse_as(port, broker, "CANCELALL {symbol}\n")
  time_taken = Clock.monotonic() - started
  expect_count(replies, symbol, count)
  if time_taken > 250ms { panic("CANCELALL took {time_taken}") }
}

fn cancel_at_the_limit(port: net.Port) {
  for _ in 0..2 {
    enter_buys(port, "ann", "ACME", n => n + 1)
    expect_line(converse_as(port, "ann", "NEW ACME extra BUY 1 1\n"), "REFUSED too-many-orders ")
    expect_canceled(port, "ann", "ACME", 10_000)
  }
}

// One broker after another enters up to 10,000 orders. Returns the number that each has, and the
// line that was refused.
fn enter_until_full(port: net.Port, brokers: [Text]) -> (List<Size>, Text) {
  batch_size = 50  // Each refusal is logged, so this keeps them few.
  var counts = List<Size>()
  for at, broker in brokers {
    counts.push(0)
    for first in 0..10_000 by batch_size {
      lines = List.filled_by(batch_size, n => {
        "NEW ACME {first + n} BUY 1 {price_text(at * 10_000 + first + n + 1)}\n"
      })

      replies = converse_as(port, broker, lines.join(""))
      counts[at] += replies.count("OK NEW ")
      if replies.lines().find_where(reply => not reply.starts_with("OK ")) is some(refused) {
        expect_line(replies, "REFUSED server-full ")
        return (counts, lines[refused])
      }
    }
  }

  panic("the server was never full")
}

// Each order has a price of its own, so the book's depth is as large as it can be.
fn cancel_when_full(port: net.Port, brokers: [Text]) {
  (counts, refused_line) = enter_until_full(port, brokers)
  expect_canceled(port, brokers[0], "ACME", 10_000)
  expect_line(converse_as(port, brokers[counts.size - 1], refused_line), "OK NEW ACME ")

  counts_now = [0] + counts[1..counts.size - 1] + [counts[counts.size - 1] + 1]
  scripts = brokers[..counts.size].map(broker => Script { broker, lines: "CANCELALL ACME\n" })
  for at, replies in converse(port, scripts) { expect_count(replies, "ACME", counts_now[at]) }
}

// In all, this enters far more orders than the server can hold at once.
fn enter_and_cancel(port: net.Port, symbols: [Text]) {
  for symbol in symbols {
    enter_buys(port, "ann", symbol, _ => 1)
    expect_canceled(port, "ann", symbol, 10_000)
  }
}
