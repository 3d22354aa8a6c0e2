// Asks the built server for every order's fill: when it's full, and in a book of 100,000 orders.
import conns { Conns }
import net
import settings
import tasks
import ./harness {
  Script, converse, converse_as, expect_line, log_in, numbered_brokers, price_text, read_lines,
  send, with_server,
}
import ./loading { Load, enter_orders, fill }

const time_to_enter = 12s

fn main() {
  port = settings.port("PORT") else panic("PORT isn't set")
  brokers = numbered_brokers(21)
  with_server(
    port,
    ["ACME"],
    time_to_enter,
    "16M",
    brokers[..12],
    () => ask_when_full(port, brokers[..12]),
  )
  with_server(
    port,
    ["ACME"],
    time_to_enter,
    "1G",
    brokers[..10],
    () => time_the_fills(port, brokers[..10]),
  )

  // 16 MB allows 21 connections.
  symbols = List.filled_by(8, n => longest_name(n))
  with_server(port, symbols, 1h, "16M", brokers, () => list_the_longest(port, brokers, symbols))
}

// Buys and sells take turns, and their limits overlap.
fn crossing_order(id: Int) -> Text {
  side = if id % 2 == 0 { "BUY" } else { "SELL" }
  "NEW ACME {id} {side} {1 + id % 97} {price_text(9995 + id % 11)}\n"
}

// Returns the last figures.
fn wait_for_the_close(port: net.Port, broker: Str) -> Text {
  loop {
    replies = converse_as(port, broker, "WATCH ACME\nUNWATCH ACME\n")
    if replies.contains("phase=closed") { return replies }
    _ = tasks.sleep(100ms)
  }
}

fn number_in(line: Str, name: Str) -> Int {
  value = line.words().filter_map(word => word.strip_prefix("{name}=")).first()
  value?.to_int() else panic("no {name} in {line}")
}

fn ask_when_full(port: net.Port, brokers: [Text]) {
  entered = fill(port, Load { brokers, is_at_once: true }, (_, n) => crossing_order(n))
  ids = entered.accepted.map(own => own.map(n => "{n}").sorted())
  if ids.sum(own => own.size) < 30_000 { panic("it was full too soon") }
  matched = number_in(wait_for_the_close(port, brokers[0]), "matched")

  scripts = List.filled_by(brokers.size, at => Script {
    broker: brokers[at],
    lines: questions_about(ids[at]),
  })

  var bought = 0, sold = 0
  for at, replies in converse(port, scripts) {
    totals = agreed_totals(ids[at], replies)
    bought += totals.0
    sold += totals.1
  }

  if matched == 0 or bought != matched or sold != matched {
    panic("{bought} shares were bought and {sold} sold, of {matched}")
  }
}

fn questions_about(ids: [Text]) -> Text {
  var script = "LIST ACME\n"
  for end in 100..ids.size by 100 { script.add("LIST ACME {ids[end - 1]}\n") }
  script + ids.map(id => "FILL ACME {id}\n").join("") + "TRADED ACME\n"
}

// Returns the shares that a broker bought and sold, if LIST, FILL and TRADED all say the same.
fn agreed_totals(ids: [Text], replies: Str) -> (Int, Int) {
  lines = replies.lines()
  items = lines.filter(line => line.starts_with("ITEM "))
  fills = lines.filter(line => line.starts_with("OK FILL "))
  if replies.contains("REFUSED") or items.size != ids.size or fills.size != ids.size {
    panic("a question wasn't answered")
  }

  var bought = 0, sold = 0
  for at, item in items {
    ["ITEM", "ACME", id, side, quantity, _, _] = item.words().list() else panic("what's {item}?")
    if id != ids[at] { panic("{item} is out of order") }
    filled = number_in(item, "filled")
    left = (quantity.to_int() else panic("what's {item}?")) - filled
    expect_line(fills[at], "OK FILL ACME {id} {side} filled={filled} left={left} ")
    if side == "BUY" { bought += filled } else { sold += filled }
  }

  expect_line(lines[lines.size - 1], "OK TRADED ACME bought={bought} sold={sold} ")
  (bought, sold)
}

// The first FILL has the book's fills worked out, which counts toward the time.
fn time_the_fills(port: net.Port, brokers: [Text]) {
  entered = enter_orders(port, Load { brokers, is_at_once: true }, (_, n) => crossing_order(n))
  if entered.accepted.sum(own => own.size) != 100_000 { panic("the book isn't full") }

  _ = wait_for_the_close(port, brokers[0])
  fills = time_to_ask(port, brokers, "FILL")
  look_ups = time_to_ask(port, brokers, "ORDER")

  // Going through even one broker's orders for each fill would take ten times as long.
  if fills > 3 * look_ups + 1s { panic("FILL took {fills}, and ORDER {look_ups}") }
}

fn time_to_ask(port: net.Port, brokers: [Text], command: Str) -> Duration {
  lines = List.filled_by(10_000, id => "{command} ACME {id}\n").join("")
  started = Clock.monotonic()
  for replies in converse(port, brokers.map(broker => Script { broker, lines })) {
    if replies.count("OK {command} ") != 10_000 { panic("a {command} wasn't answered") }
  }

  Clock.monotonic() - started
}

fn longest_name(n: Int) -> Text { n.zero_pad(40) }

// The orders take all the memory that they can, with the longest names and each at its own price.
// Then every connection asks for more pages than its socket can hold, before any of them reads.
fn list_the_longest(port: net.Port, brokers: [Text], symbols: [Text]) {
  name_of = List.filled_by(10_000, n => "{symbols[n % symbols.size]} {longest_name(n)}")
  load = Load { brokers, is_at_once: true }
  accepted = fill(port, load, (_, n) => "NEW {name_of[n]} SELL 1000000000 1\n").accepted
  scripts = List.filled_by(brokers.size, at => {
    amendments = accepted[at].map(n => {
      "AMEND {name_of[n]} 1000000000 {price_text(99_000_000_000 + at * 10_000 + n)}\n"
    })

    Script { broker: brokers[at], lines: amendments.join("") }
  })

  for at, replies in converse(port, scripts) {
    if replies.count("OK AMEND") != accepted[at].size { panic("an amendment wasn't accepted") }
  }

  pages = 600
  var clients = List<Conns<Int>>()
  for broker in brokers {
    var client = log_in(port, [broker])
    send(edit client, 0, ("LIST {symbols[0]}".pad_end(256) + "\n").repeat(pages))
    clients.push(client)
  }

  _ = tasks.sleep(3s)
  for edit client in clients {
    if read_lines(edit client, [101 * pages])[0].count("ITEM ") != 100 * pages {
      panic("a LIST failed")
    }
  }
}
