// Fills the built server with orders. It has to refuse new ones, and still have the memory to amend
// and cancel the rest, and to serve every connection that it takes.
import conns { Conns }
import net
import settings
import tasks
import ./harness {
  ask, connect, converse_as, expect_accepted, expect_line, log_in, login_line, numbered_brokers,
  numbered_symbols, price_text, read_lines, send, three_brokers, with_server,
  with_server_if_it_starts,
}
import ./loading { Load, fill, fill_with_bids }

const symbols: List<Text> = ["ACME", "BOLT", "CORK", "DYNE"]

fn main() {
  port = settings.port("PORT") else panic("PORT isn't set")
  market = numbered_symbols(500)
  with_server(port, symbols + market, 1h, "16M", () => fill_the_memory(port, market))
  for count in [1500, 2000, 2300, 3000, 8000] { fill_a_market_of(port, count) }

  brokers = numbered_brokers(12)
  with_server(port, ["ACME"], 12s, "16M", brokers, () => retry_past_the_close(port, brokers))
}

// Orders that a broker has for one symbol, which are changed on one connection.
data Batch { broker: Text, symbol: Text, ids: List<Int> }

fn change_each(port: net.Port, batch: Batch, line_for: fn(Int) -> Text) {
  expect_accepted(port, batch.broker, batch.ids.map(id => "{line_for(id)}\n"))
}

// Enters orders at one price until there's no room, and then amends each to a price of its own,
// which is the most memory that they can come to take. First each broker gets one to look up.
fn fill_and_spread(port: net.Port) -> List<Batch> {
  for broker in three_brokers {
    expect_line(converse_as(port, broker, "NEW S0 x BUY 1 1\n"), "OK NEW S0 x")
  }

  load = Load { brokers: three_brokers, orders_each: 10_000 * symbols.size, batch_size: 250 }
  entered = fill(port, load, (_, n) => "NEW {symbols[n / 10_000]} {n % 10_000} BUY 1 0.01\n")
  var batches = List<Batch>()
  for at, broker in load.brokers {
    for numbers in entered.accepted[at].chunks(load.batch_size) {
      ids = numbers.map(n => n % 10_000)
      batches.push(Batch { broker, symbol: symbols[numbers[0] / 10_000], ids })
    }
  }

  for at, batch in batches {
    change_each(port, batch, n => "AMEND {batch.symbol} {n} 1 {price_text(at * 10_000 + n + 2)}")
  }

  batches
}

fn fill_the_memory(port: net.Port, market: [Text]) {
  batches = fill_and_spread(port)
  if batches.sum(batch => batch.ids.size) < 30_000 { panic("it was full too soon") }

  serve_every_connection(port, market)
  cancel_among_strangers(port)

  script = "NEW ACME extra BUY 1 1\nORDER ACME extra\nORDER ACME 0\nCANCEL ACME 0\nWATCH ACME\n"
  last = converse_as(port, "ann", script)
  expect_line(last, "REFUSED server-full the server has no room for more orders")
  expect_line(last, "REFUSED unknown-order ")
  expect_line(last, "OK ORDER ACME 0 BUY 1 0.02")
  expect_line(last, "OK CANCEL ACME 0")
  expect_line(last, "INDICATIVE ACME phase=pre-open ")

  // Cancels make room again.
  for batch in batches[1..] { change_each(port, batch, n => "CANCEL {batch.symbol} {n}") }

  change_each(port, batches[1], n => "NEW {batches[1].symbol} {n} BUY 1 0.01")
}

// However many symbols there are, the server either refuses to start, or goes on serving when full.
fn fill_a_market_of(port: net.Port, count: Size) {
  market = numbered_symbols(count)
  has_started = with_server_if_it_starts(port, symbols + market, 1h, "16M", () => {
    _ = fill_and_spread(port)
    serve_every_connection(port, market)
  })

  if not has_started and count <= 2000 { panic("it refused a market that fits") }
}

// Opens connections until the server turns one away. Each that it takes has to be served, even if
// they all watch the whole market, and then all send far ahead of their replies.
fn serve_every_connection(port: net.Port, market: [Text]) {
  watches = market.map(symbol => "WATCH {symbol}\n").join("")
  var clients = List<Conns<Int>>()
  loop {
    var client = connect(port, 1)
    broker = three_brokers[clients.size % three_brokers.size]
    greeting = ask(edit client, login_line(broker))
    if greeting == "BYE the server has too many connections\n" { break }
    expect_line(greeting, "OK LOGIN {broker}")
    send(edit client, 0, watches)
    replies = read_lines(edit client, [2 * market.size])[0]  // Each WATCH brings an update too.
    if replies.count("OK WATCH") != market.size { panic("a WATCH wasn't acknowledged") }
    clients.push(client)
  }

  if clients.size < 18 { panic("it turned a connection away too soon") }
  long_line = "ORDER S0 x".pad_end(256) + "\n"
  for edit client in clients { send(edit client, 0, long_line.repeat(500)) }
  for edit client in clients {
    if read_lines(edit client, [500])[0].count("OK ORDER") != 500 { panic("a look-up failed") }
  }

  for edit client in clients { client.abort(0) }
}

// The strangers are more than the server has room for, and never finish their first line.
fn cancel_among_strangers(port: net.Port) {
  var ann = log_in(port, ["ann"])
  var strangers = connect(port, 600)
  for at in 0..600 { _ = strangers.send(at, "LOGIN x") }
  _ = tasks.sleep(1s)
  expect_line(ask(edit ann, "CANCEL ACME 1\n"), "OK CANCEL ACME 1")
  for at in 0..600 { strangers.abort(at) }
}

fn retry_past_the_close(port: net.Port, brokers: [Text]) {
  _ = fill_with_bids(port, brokers, ["ACME"])
  var client = log_in(port, [brokers[11]])
  var told = ask(edit client, "WATCH ACME\n"), sent = 0
  while told.count("REFUSED closed ") < 5 {
    reply = ask(edit client, "NEW ACME r{sent} BUY 1 10.00\n")
    told.add(reply)
    sent += 1

    // Any room that comes free is used up at once, so that the server is still full at the close.
    if reply.contains("REFUSED ") { _ = tasks.sleep(50ms) }

    (_, after_close) = told.cut_text("phase=closed")
    if after_close?.contains("server-full") == true { panic("it said server-full after the close") }
  }
}
