// Runs a whole auction through the built server, on real sockets and the real clock. stet passes
// the program's path in PROGRAM, and a free port in PORT.
import conns { Conns }
import exec
import net
import settings
import tasks

const tokens: Setting =
  "ann:token-for-ann-0123456789,bob:token-for-bob-0123456789,cy:token-for-cy-0123456789"

const symbols: List<Text> = ["ACME", "BOLT", "CORK", "DYNE"]
const connections_per_broker = 100
const orders_per_connection = 100  // which brings each broker to its limit of 10,000

fn main() {
  port = settings.port("PORT") else panic("PORT isn't set")
  with_server(port, symbols, 1h, "1G", () => fill_the_book(port))
  with_server(port, symbols, 1h, "16M", () => fill_the_memory(port))
  with_server(port, symbols, 5s, "1G", () => see_the_close(port))

  market = List.filled_by(500, n => "S{n}")
  with_server(port, market, 5s, "16M", () => watch_everything(port, market))
}

// The window begins after `delay`, and lasts a second.
fn with_server<E>(
  port: net.Port,
  listed: [Text],
  delay: Duration,
  memory: Setting,
  body: fn() fails E,
) {
  program = Env.get("PROGRAM") else panic("PROGRAM isn't set")
  window_start = Clock.now() + delay
  command = exec.any_program(
    program,
    listed.map(symbol => "--symbol={symbol}=100") + [
      "--listen=127.0.0.1:{port}",
      "--window-start={window_start}",
      "--window-end={window_start + 1s}",
    ],
  )

  brokers = exec.EnvVar { name: "BROKERS", value: tokens }
  limit = exec.EnvVar { name: "STET_MEMORY", value: memory }
  start = exec.Start { output: :pipe, error: :inherit, settings: [brokers, limit] }
  :started(server) = exec.start(command, start) else panic("the server didn't start")
  if Exec.stream(server, :output)?.next() is none { panic("the server didn't start") }

  body()
  if exec.stop(server, :term, 10s) is not :exited(0) { panic("the server didn't stop cleanly") }
}

// Ann bids for one share at each price from 0.01 to 200.00 that's odd in cents, and Bob offers one
// at each that's even, so the book has as many levels as two brokers can give it.
fn fill_the_book(port: net.Port) {
  var scripts = List<Text>(), expected = List<Text>()
  for (broker, side, first_price) in [("ann", "BUY", 1), ("bob", "SELL", 2)] {
    for connection in 0..connections_per_broker {
      var script = log_in(broker), replies = "OK LOGIN {broker}\n"
      for n in connection * orders_per_connection..(connection + 1) * orders_per_connection {
        script.add("NEW ACME {n} {side} 1 {price_text(first_price + 2 * n)}\n")
        replies.add("OK NEW ACME {n}\n")
      }

      scripts.push(script)
      expected.push(replies)
    }
  }

  if converse(port, scripts) != expected { panic("an acknowledgement is missing or out of order") }

  last = converse(port, [log_in("ann") + "NEW ACME extra BUY 1 1\nWATCH ACME\n"])[0]
  expect_line(last, "REFUSED too-many-orders ")
  expect_line(last, "INDICATIVE ACME phase=pre-open price=100.00 matched=5000 imbalance=0")
}

// The orders from `first` up to `end` that a broker has for one symbol.
data Batch { broker: Text, symbol: Text, first: Int, end: Int }

// Enters orders at one price until there's no room, and then amends each to a price of its own,
// which is the most memory that they can come to take.
fn fill_the_memory(port: net.Port) {
  batches = enter_until_full(port)
  if batches.sum(batch => batch.end - batch.first) < 30_000 { panic("it was full too soon") }

  for at, batch in batches {
    expect_accepted(
      port,
      batch,
      n => "AMEND {batch.symbol} {n} 1 {price_text(at * 10_000 + n + 2)}",
    )
  }

  script = "NEW ACME extra BUY 1 1\nORDER ACME extra\nORDER ACME 0\nCANCEL ACME 0\nWATCH ACME\n"
  last = converse(port, [log_in("ann") + script])[0]
  expect_line(last, "REFUSED server-full the server has no room for more orders")
  expect_line(last, "REFUSED unknown-order ")
  expect_line(last, "OK ORDER ACME 0 BUY 1 0.02")
  expect_line(last, "OK CANCEL ACME 0")
  expect_line(last, "INDICATIVE ACME phase=pre-open ")

  // Cancels make room again.
  for batch in batches[1..] {
    expect_accepted(port, batch, n => "CANCEL {batch.symbol} {n}")
  }

  expect_accepted(port, batches[1], n => "NEW {batches[1].symbol} {n} BUY 1 0.01")
}

// Returns the orders that were accepted before the first that wasn't.
fn enter_until_full(port: net.Port) -> List<Batch> {
  batch_size = 250  // Each refusal is logged, so this keeps them few.
  var batches = List<Batch>()
  for broker in ["ann", "bob", "cy"] {
    for symbol in symbols {
      for first in 0..10_000 by batch_size {
        batch = Batch { broker, symbol, first, end: first + batch_size }
        replies = send_batch(port, batch, n => "NEW {symbol} {n} BUY 1 0.01")
        refused_at = replies.find_where(reply => not reply.starts_with("OK "))
        batches.push(Batch { ..batch, end: first + (refused_at else batch_size) })
        if refused_at is some(at) {
          expect_line(replies[at], "REFUSED server-full ")
          return batches
        }
      }
    }
  }

  panic("the server was never full")
}

// Sends a line for each order, and returns the replies.
fn send_batch(port: net.Port, batch: Batch, line_for: fn(Int) -> Text) -> List<Text> {
  var script = log_in(batch.broker)
  for n in batch.first..batch.end { script.add("{line_for(n)}\n") }
  replies = converse(port, [script])[0].lines().map(reply => Text(reply))
  if replies.size != 1 + batch.end - batch.first { panic("a line got no reply") }
  copy replies[1..]
}

fn expect_accepted(port: net.Port, batch: Batch, line_for: fn(Int) -> Text) {
  for reply in send_batch(port, batch, line_for) { expect_line(reply, "OK ") }
}

fn see_the_close(port: net.Port) {
  _ = converse(port, [log_in("ann") + "NEW ACME b BUY 9 101\nNEW ACME s SELL 5 99\n"])
  _ = tasks.sleep(6s)
  last = converse(port, [log_in("ann") + "CANCEL ACME b\nWATCH ACME\n"])[0]
  expect_line(last, "REFUSED closed ")
  expect_line(last, "INDICATIVE ACME phase=closed price=100.00 matched=5 imbalance=4")
}

// 300 connections watch every symbol through the window and the close, and are each owed a line for
// all of them at the same moment.
fn watch_everything(port: net.Port, market: [Text]) {
  script = log_in("ann") + market.map(symbol => "WATCH {symbol}\n").join("")
  told = converse_until(port, List.filled(300, script), replies => has_seen_close(replies, market))
  for replies in told {
    if replies.count("OK WATCH") != market.size { panic("a WATCH got no reply") }
    if not has_seen_close(replies, market) { panic("a watcher wasn't told of the close") }
  }
}

fn has_seen_close(replies: Str, market: [Text]) -> Bool {
  replies.last_bytes(100).contains("phase=closed") and replies.count("phase=closed") == market.size
}

fn log_in(broker: Str) -> Text { "LOGIN token-for-{broker}-0123456789\n" }

fn price_text(cents: Int) -> Text { "{cents / 100}.{(cents % 100).zero_pad(2)}" }

fn expect_line(replies: Str, start: Str) {
  if not replies.lines().any(line => line.starts_with(start)) { panic("no {start} in {replies}") }
}

// Sends each script on a connection of its own, all at once, and closes the sending side. Returns
// all that came back on each.
fn converse(port: net.Port, scripts: [Text]) -> List<Text> {
  converse_until(port, scripts, _ => true)
}

// The same, but each sending side stays open until what has come back is enough.
fn converse_until(port: net.Port, scripts: [Text], is_enough: fn(Str) -> Bool) -> List<Text> {
  var clients = Conns<Int>.new(conns.Limits {
    max_unsent_bytes: 1 << 20,
    max_connections: scripts.size,
    idle_timeout: 60s,
    write_timeout: 60s,
  })

  for at, script in scripts {
    if not clients.add(at, net.connect("127.0.0.1", port)) { panic("too many connections") }
    if clients.send(at, script) is not :queued { panic("a script couldn't be sent") }
    if is_enough("") { clients.shutdown(at) }
  }

  var replies = List.filled(scripts.size, Text(""))
  while not clients.is_empty() {
    clients.wait()
    while clients.next() is some(event) {
      match event {
        :data(at, bytes) => {
          replies[at].add(bytes.utf8_lossy())
          if is_enough(replies[at]) { clients.shutdown(at) }
        }
        :closed(_, reason) => if reason is not :closed { panic("a connection ended with {reason}") }
        :accepted(_, _) | :read_closed(_) | :writable(_) => {}
      }
    }
  }

  replies
}
