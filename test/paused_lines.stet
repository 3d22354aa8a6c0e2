// Has brokers pause partway through their lines on a server that's full of orders. Every line still
// has to be answered.
import net
import random
import settings
import tasks
import ./harness {
  ask, connect, exchange, expect_line, log_in, numbered_brokers, numbered_symbols, pause, send,
  with_server,
}
import ./loading { fill_with_bids }

fn main() {
  port = settings.port("PORT") else panic("PORT isn't set")
  brokers = numbered_brokers(12)
  with_server(port, ["ACME"], 1h, "16M", brokers, () => pause_after_a_batch(port, brokers))

  symbols: List<Text> = ["ACME"] + numbered_symbols(29)
  with_server(port, symbols, 1h, "16M", () => pause_among_strangers(port, symbols))

  // With only one broker, its share is every connection: 21 at 16 MB, and 85 at 64 MB.
  market = numbered_symbols(1500)
  few = market[..30]
  with_server(port, few, 1h, "16M", ["ann"], () => send_anyhow(port, few, 21))
  with_server(port, market, 1h, "16M", ["ann"], () => send_anyhow(port, market, 21))
  with_server(port, few, 1h, "64M", ["ann"], () => send_anyhow(port, few, 85))
}

fn pause_after_a_batch(port: net.Port, brokers: [Text]) {
  counts = fill_with_bids(port, brokers, ["ACME"])
  var clients = log_in(port, brokers)
  _ = exchange(edit clients, counts.map(count => look_ups(count) + "CANCEL AC"))
  pause(edit clients, 2s)
  for at, reply in exchange(edit clients, brokers.map(_ => Text("ME o1\n"))) {
    expect_line(reply, if counts[at] > 1 { "OK CANCEL ACME o1" } else { "REFUSED unknown-order " })
  }
}

// Each refusal is logged, so a broker with no orders sends lines that need none.
fn look_ups(order_count: Int) -> Text {
  List
    .filled_by(3000, n => {
      if order_count > 0 { "ORDER ACME o{n % order_count}\n" } else { "LIST ACME o{n}\n" }
    })
    .join("")
}

fn pause_among_strangers(port: net.Port, symbols: [Text]) {
  _ = fill_with_bids(port, ["ann"], symbols)
  var ann = log_in(port, ["ann"])
  send(edit ann, 0, "CANCEL AC")
  pause(edit ann, 100ms)

  var strangers = connect(port, 15)
  for at in 0..15 { send(edit strangers, at, "L") }
  tasks.limit_waits(100ms, () => strangers.wait())
  pause(edit ann, 2s)
  expect_line(ask(edit ann, "ME o1\n"), "OK CANCEL ACME o1")
  for at in 0..15 { strangers.abort(at) }
}

// Every connection sends lines of every kind, and pauses twice, at any byte. However far ahead of
// its replies it is, and whatever the others are doing, each line has to get the right reply.
fn send_anyhow(port: net.Port, market: [Text], connections: Size) {
  seed = Random.below(1 << 32)
  Log.line("the seed is {seed}")
  var rng = random.new(seed)
  talks = List.filled_by(connections, _ => draw_talk(edit rng))

  _ = fill_with_bids(port, ["ann"], market)
  var clients = log_in(port, List.filled(connections, "ann"))
  var replies = talks.map(_ => Text(""))
  for part in 0..3 {
    if part > 0 { pause(edit clients, 1.5s) }
    pieces = talks.map(talk => Text(talk.lines[talk.cuts[part]..talk.cuts[part + 1]]))
    for at, text in exchange(edit clients, pieces) { replies[at].add(text) }
  }

  for at, talk in talks {
    if replies[at] != talk.replies { panic("a reply is wrong on connection {at}") }
  }
}

// The cuts are where each of the three parts begins, and where the last one ends.
data Talk { lines: Text, cuts: List<Int>, replies: Text }

fn draw_talk(edit rng: random.Rng) -> Talk {
  var lines = "", replies = ""
  for _ in 0..=rng.below(2000) {
    (line, reply) = draw_line(edit rng)
    lines.add(line + if rng.chance(0.5) { "\n" } else { "\r\n" })
    replies.add("{reply}\n")
  }

  if rng.chance(0.1) {
    lines.add("x".repeat(rng.between(257, 100_000)) + "\n")
    replies.add("REFUSED line-too-long a line has at most 256 bytes\n")
  }

  pauses = List.filled_by(2, _ => rng.below(lines.size)).sorted()
  Talk { cuts: [0] + pauses + [lines.size], lines, replies }
}

fn draw_line(edit rng: random.Rng) -> (Text, Text) {
  n = rng.below(100)
  match rng.below(4) {
    0 => ("ORDER S0 o{n}", "OK ORDER S0 o{n} BUY 1 10.00")
    1 => ("AMEND S0 o{100 + n} 2 {1 + rng.below(1000)}", "OK AMEND S0 o{100 + n}")
    2 => ("LIST S0 p{n}".pad_end(256), "OK LIST S0 count=0 more=0")
    else => ("UNWATCH S0", "OK UNWATCH S0")
  }
}
