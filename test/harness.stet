// Starts the built server and talks to it, for the scripts in this folder. stet passes the
// program's path in PROGRAM.
import conns { Conns }
import exec
import net
import tasks

pub const three_brokers: List<Text> = ["ann", "bob", "cy"]

// How long a connection waits for the server.
const patience = 60s

// The window begins after `delay`, and lasts a second.
pub fn with_server<E>(
  port: net.Port,
  listed: [Text],
  delay: Duration,
  memory: Setting,
  brokers: [Text] = three_brokers,
  body: fn() fails E,
) {
  if not with_server_if_it_starts(port, listed, delay, memory, brokers, body) {
    panic("the server refused its settings")
  }
}

// Returns false if the server refuses its settings.
pub fn with_server_if_it_starts<E>(
  port: net.Port,
  listed: [Text],
  delay: Duration,
  memory: Setting,
  brokers: [Text] = three_brokers,
  body: fn() fails E,
) -> Bool {
  program = Env.get("PROGRAM") else panic("PROGRAM isn't set")
  window_start = Clock.now() + delay
  command = exec.any_program(
    program,
    listed.map(symbol => "--symbol={symbol}=100") + [
      "--listen=127.0.0.1:{port}",
      "--window-start={window_start}",
      "--window-end={window_start + 1s}",
    ],
  )

  tokens = exec.any_env("BROKERS", brokers.map(broker => "{broker}:{token_for(broker)}").join(","))
  limit = exec.EnvVar { name: "STET_MEMORY", value: memory }
  start = exec.Start { output: :pipe, error: :inherit, settings: [tokens, limit] }
  :started(server) = exec.start(command, start) else panic("the server didn't start")
  if Exec.stream(server, :output)?.next() is none {
    if Exec.wait(server) is not :exited(2) { panic("the server didn't start") }
    return false
  }

  body()
  if exec.stop(server, :term, 10s) is not :exited(0) { panic("the server didn't stop cleanly") }
  true
}

fn token_for(broker: Str) -> Text { "token-for-{broker}-0123456789" }

pub fn login_line(broker: Str) -> Text { "LOGIN {token_for(broker)}\n" }

pub fn numbered_brokers(count: Size) -> List<Text> { List.filled_by(count, n => "broker-{n}") }

pub fn numbered_symbols(count: Size) -> List<Text> { List.filled_by(count, n => "S{n}") }

pub fn price_text(cents: Int) -> Text { "{cents / 100}.{(cents % 100).zero_pad(2)}" }

pub fn expect_line(replies: Str, start: Str) {
  if not replies.lines().any(line => line.starts_with(start)) { panic("no {start} in {replies}") }
}

// Opens a connection for each broker, and has them all log in at once. Each has to be let in, or
// to get `refusal` if that's given.
pub fn log_in(port: net.Port, brokers: [Text], refusal: Str? = none) -> Conns<Int> {
  group(log_in_sockets(port, brokers, refusal))
}

// The same, with plain sockets, which unlike a Conns can be closed with no wait for the server.
pub fn log_in_sockets(port: net.Port, brokers: [Text], refusal: Str? = none) -> List<net.Conn> {
  sockets = open_sockets(port, brokers.size)
  for at, broker in brokers { sockets[at].add(login_line(broker)) }
  for at, broker in brokers {
    reply = tasks.limit_waits(patience, () => sockets[at].next()) else []
    expect_line(reply.utf8_lossy(), refusal else "OK LOGIN {broker}")
  }

  sockets
}

// All that a broker sends on one connection, after its LOGIN.
pub data Script { broker: Text, lines: Text }

// Sends each script on a connection of its own, all at once and without waiting for the reply to
// LOGIN, and closes the sending side. Returns all that came back on each after that reply.
pub fn converse(port: net.Port, scripts: [Script]) -> List<Text> {
  converse_until(port, scripts, _ => true)
}

// The same, for just one script.
pub fn converse_as(port: net.Port, broker: Str, lines: Str) -> Text {
  converse(port, [Script { broker, lines }])[0]
}

// The same, and each line has to be acknowledged.
pub fn expect_accepted(port: net.Port, broker: Str, lines: [Text]) {
  text = converse_as(port, broker, lines.join(""))
  replies = text.lines()
  if replies.size != lines.size { panic("a line got no reply") }
  for reply in replies { expect_line(reply, "OK ") }
}

// As `converse`, but each sending side stays open until what has come back is enough.
pub fn converse_until(port: net.Port, scripts: [Script], is_enough: fn(Str) -> Bool) -> List<Text> {
  var clients = connect(port, scripts.size)
  for at, script in scripts {
    send(edit clients, at, login_line(script.broker) + script.lines)
    if is_enough("") { clients.shutdown(at) }
  }

  var replies = List.filled(scripts.size, Text(""))
  while not clients.is_empty() {
    for (at, text) in receive(edit clients) {
      replies[at].add(text)
      if is_enough(replies[at]) { clients.shutdown(at) }
    }
  }

  List.filled_by(scripts.size, at => {
    Text(
      replies[at].strip_prefix("OK LOGIN {scripts[at].broker}\n")
        else panic("a LOGIN got {replies[at]}")
    )
  })
}

// Sends each connection its text, all at once, and returns the replies to the lines that ended.
pub fn exchange(edit clients: Conns<Int>, texts: [Text]) -> List<Text> {
  for at, text in texts { send(edit clients, at, text) }
  read_lines(edit clients, texts.map(text => text.count("\n")))
}

// The same, for a connection that's the only one in `client`.
pub fn ask(edit client: Conns<Int>, line: Str) -> Text { exchange(edit client, [line])[0] }

// Waits for this many lines from each connection, and returns them.
pub fn read_lines(edit clients: Conns<Int>, counts: [Int]) -> List<Text> {
  var replies = counts.map(_ => Text("")), lines_owed = counts.sum()
  while lines_owed > 0 {
    if clients.is_empty() { panic("a line got no reply") }
    for (at, text) in receive(edit clients) {
      replies[at].add(text)
      lines_owed -= text.count("\n")
    }
  }

  replies
}

// Lets what has been sent go out, and panics if the server says anything in this time.
pub fn pause(edit clients: Conns<Int>, time: Duration) {
  for (_, text) in tasks.limit_waits(time, () => receive(edit clients)) {
    panic("a quiet broker was sent {text}")
  }
}

// Opens connections that haven't logged in.
pub fn connect(port: net.Port, count: Size) -> Conns<Int> { group(open_sockets(port, count)) }

fn open_sockets(port: net.Port, count: Size) -> List<net.Conn> {
  List.filled_by(count, _ => net.connect("127.0.0.1", port))
}

// The connections are numbered from 0.
fn group(take sockets: List<net.Conn>) -> Conns<Int> {
  var clients = Conns<Int>.new(conns.Limits {
    max_unsent_bytes: 1 << 20,
    max_connections: sockets.size,
    idle_timeout: patience,
    write_timeout: patience,
  })

  for at, socket in take sockets {
    if not clients.add(at, socket) { panic("too many connections") }
  }

  clients
}

pub fn send(edit clients: Conns<Int>, at: Int, lines: Str) {
  if clients.send(at, lines) is not :queued { panic("lines couldn't be sent") }
}

// Closes the sending side of the only connection in `client`, and waits for the server to close
// too.
pub fn hang_up(edit client: Conns<Int>) {
  client.shutdown(0)
  while not client.is_empty() { _ = receive(edit client) }
}

// Waits, and returns what has arrived on each connection.
fn receive(edit clients: Conns<Int>) -> List<(Int, Text)> {
  var arrived = List<(Int, Text)>()
  clients.wait()
  while clients.next() is some(event) {
    match event {
      :data(at, bytes) => arrived.push((at, bytes.utf8_lossy()))
      :closed(_, reason) => if reason is not :closed { panic("a connection ended with {reason}") }
      :accepted(_, _) | :read_closed(_) | :writable(_) => {}
    }
  }

  arrived
}
