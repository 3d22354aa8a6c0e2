// Starts the built server and talks to it, for the scripts in this folder. stet passes the
// program's path in PROGRAM.
import conns { Conns }
import exec
import net
import tasks

pub const three_brokers: List<Text> = ["ann", "bob", "cy"]

// The window begins after `delay`, and lasts a second.
pub fn with_server<E>(
  port: net.Port,
  listed: [Text],
  delay: Duration,
  memory: Setting,
  brokers: [Text] = three_brokers,
  body: fn() fails E,
) {
  if not with_server_if_it_starts(port, listed, delay, memory, brokers, body) {
    panic("the server refused its settings")
  }
}

// Returns false if the server refuses its settings.
pub fn with_server_if_it_starts<E>(
  port: net.Port,
  listed: [Text],
  delay: Duration,
  memory: Setting,
  brokers: [Text] = three_brokers,
  body: fn() fails E,
) -> Bool {
  program = Env.get("PROGRAM") else panic("PROGRAM isn't set")
  window_start = Clock.now() + delay
  command = exec.any_program(
    program,
    listed.map(symbol => "--symbol={symbol}=100") + [
      "--listen=127.0.0.1:{port}",
      "--window-start={window_start}",
      "--window-end={window_start + 1s}",
    ],
  )

  tokens = exec.any_env("BROKERS", brokers.map(broker => "{broker}:{token_for(broker)}").join(","))
  limit = exec.EnvVar { name: "STET_MEMORY", value: memory }
  start = exec.Start { output: :pipe, error: :inherit, settings: [tokens, limit] }
  :started(server) = exec.start(command, start) else panic("the server didn't start")
  if Exec.stream(server, :output)?.next() is none {
    if Exec.wait(server) is not :exited(2) { panic("the server didn't start") }
    return false
  }

  body()
  if exec.stop(server, :term, 10s) is not :exited(0) { panic("the server didn't stop cleanly") }
  true
}

fn token_for(broker: Str) -> Text { "token-for-{broker}-0123456789" }

pub fn log_in(broker: Str) -> Text { "LOGIN {token_for(broker)}\n" }

pub fn price_text(cents: Int) -> Text { "{cents / 100}.{(cents % 100).zero_pad(2)}" }

pub fn expect_line(replies: Str, start: Str) {
  if not replies.lines().any(line => line.starts_with(start)) { panic("no {start} in {replies}") }
}

// Sends each script on a connection of its own, all at once, and closes the sending side. Returns
// all that came back on each.
pub fn converse(port: net.Port, scripts: [Text]) -> List<Text> {
  converse_until(port, scripts, _ => true)
}

// The same, but each sending side stays open until what has come back is enough.
pub fn converse_until(port: net.Port, scripts: [Text], is_enough: fn(Str) -> Bool) -> List<Text> {
  var clients = connect(port, scripts.size)
  for at, script in scripts {
    send(edit clients, at, script)
    if is_enough("") { clients.shutdown(at) }
  }

  var replies = List.filled(scripts.size, Text(""))
  while not clients.is_empty() {
    for (at, text) in receive(edit clients) {
      replies[at].add(text)
      if is_enough(replies[at]) { clients.shutdown(at) }
    }
  }

  replies
}

// Has this many connections all send each round of lines, and get a reply to each line before any
// sends the next round. Returns all that came back on each.
pub fn converse_in_step(port: net.Port, count: Size, rounds: [Text]) -> List<Text> {
  var clients = connect(port, count)
  var replies = List.filled(count, Text(""))
  for round in rounds {
    for at, text in exchange(edit clients, List.filled(count, round)) { replies[at].add(text) }
  }

  replies
}

// Sends each connection its text, all at once, and returns the replies to the lines that ended.
pub fn exchange(edit clients: Conns<Int>, texts: [Text]) -> List<Text> {
  for at, text in texts { send(edit clients, at, text) }
  var replies = texts.map(_ => Text("")), lines_owed = texts.sum(text => text.count("\n"))
  while lines_owed > 0 {
    if clients.is_empty() { panic("a line got no reply") }
    for (at, text) in receive(edit clients) {
      replies[at].add(text)
      lines_owed -= text.count("\n")
    }
  }

  replies
}

// Lets what has been sent go out, and panics if the server says anything in this time.
pub fn pause(edit clients: Conns<Int>, time: Duration) {
  for (_, text) in tasks.limit_waits(time, () => receive(edit clients)) {
    panic("a quiet broker was sent {text}")
  }
}

// One broker after another enters up to 10,000 orders for each symbol, until one is refused.
// Returns the number that each has for the first symbol, whose ids count up from o0.
pub fn fill(port: net.Port, brokers: [Text], symbols: [Text]) -> List<Int> {
  batch_size = 50  // Each refusal is logged, so this keeps them few.
  var counts = brokers.map(_ => 0)
  for at, broker in brokers {
    var client = connect(port, 1)
    expect_line(ask(edit client, log_in(broker)), "OK LOGIN {broker}")
    for symbol in symbols {
      for first in 0..10_000 by batch_size {
        lines = List.filled_by(batch_size, n => "NEW {symbol} o{first + n} BUY 1 10.00\n")
        replies = exchange(edit client, [lines.join("")])[0]
        if symbol == symbols[0] { counts[at] += replies.count("OK NEW ") }
        if replies.count("OK NEW ") < batch_size {
          expect_line(replies, "REFUSED server-full ")
          hang_up(edit client)
          return counts
        }
      }
    }
  }

  panic("the server was never full")
}

// The connections are numbered from 0.
pub fn connect(port: net.Port, count: Size) -> Conns<Int> {
  var clients = Conns<Int>.new(conns.Limits {
    max_unsent_bytes: 1 << 20,
    max_connections: count,
    idle_timeout: 60s,
    write_timeout: 60s,
  })

  for at in 0..count {
    if not clients.add(at, net.connect("127.0.0.1", port)) { panic("too many connections") }
  }

  clients
}

pub fn send(edit clients: Conns<Int>, at: Int, lines: Str) {
  if clients.send(at, lines) is not :queued { panic("lines couldn't be sent") }
}

// Sends a line on a connection that's the only one in `client`, and returns the reply.
pub fn ask(edit client: Conns<Int>, line: Str) -> Text {
  send(edit client, 0, line)
  read_lines(edit client, 1)
}

pub fn read_lines(edit client: Conns<Int>, count: Size) -> Text {
  var replies = "", lines_owed: Int = count
  while lines_owed > 0 {
    if client.is_empty() { panic("a line got no reply") }
    for (_, text) in receive(edit client) {
      replies.add(text)
      lines_owed -= text.count("\n")
    }
  }

  replies
}

// Closes the sending side of the only connection in `client`, and waits for the server to close
// too.
pub fn hang_up(edit client: Conns<Int>) {
  client.shutdown(0)
  while not client.is_empty() { _ = receive(edit client) }
}

// Waits, and returns what has arrived on each connection.
fn receive(edit clients: Conns<Int>) -> List<(Int, Text)> {
  var arrived = List<(Int, Text)>()
  clients.wait()
  while clients.next() is some(event) {
    match event {
      :data(at, bytes) => arrived.push((at, bytes.utf8_lossy()))
      :closed(_, reason) => if reason is not :closed { panic("a connection ended with {reason}") }
      :accepted(_, _) | :read_closed(_) | :writable(_) => {}
    }
  }

  arrived
}
