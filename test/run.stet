// Runs a whole auction through the built server, on real sockets and the real clock. stet passes
// the program's path in PROGRAM, and a free port in PORT.
import conns { Conns }
import exec
import net
import settings
import tasks

const tokens: Setting = "ann:token-for-ann-0123456789,bob:token-for-bob-0123456789"
const connections_per_broker = 100
const orders_per_connection = 100  // which brings each broker to its limit of 10,000

fn main() {
  port = settings.port("PORT") else panic("PORT isn't set")
  with_server(port, 1h, () => fill_the_book(port))
  with_server(port, 5s, () => see_the_close(port))
}

// The window begins after `delay`, and lasts a second.
fn with_server<E>(port: net.Port, delay: Duration, body: fn() fails E) {
  program = Env.get("PROGRAM") else panic("PROGRAM isn't set")
  window_start = Clock.now() + delay
  command = exec.any_program(program, [
    "--listen=127.0.0.1:{port}",
    "--symbol=ACME=100",
    "--window-start={window_start}",
    "--window-end={window_start + 1s}",
  ])

  brokers = exec.EnvVar { name: "BROKERS", value: tokens }
  start = exec.Start { output: :pipe, error: :inherit, settings: [brokers] }
  :started(server) = exec.start(command, start) else panic("the server didn't start")
  if Exec.stream(server, :output)?.next() is none { panic("the server didn't start") }

  body()
  if exec.stop(server, :term, 10s) is not :exited(0) { panic("the server didn't stop cleanly") }
}

// Ann bids for one share at each price from 0.01 to 200.00 that's odd in cents, and Bob offers one
// at each that's even, so the book has as many levels as two brokers can give it.
fn fill_the_book(port: net.Port) {
  var scripts = List<Text>(), expected = List<Text>()
  for (broker, side, first_price) in [("ann", "BUY", 1), ("bob", "SELL", 2)] {
    for connection in 0..connections_per_broker {
      var script = log_in(broker), replies = "OK LOGIN {broker}\n"
      for n in connection * orders_per_connection..(connection + 1) * orders_per_connection {
        cents = first_price + 2 * n
        script.add("NEW ACME {n} {side} 1 {cents / 100}.{(cents % 100).zero_pad(2)}\n")
        replies.add("OK NEW ACME {n}\n")
      }

      scripts.push(script)
      expected.push(replies)
    }
  }

  if converse(port, scripts) != expected { panic("an acknowledgement is missing or out of order") }

  last = converse(port, [log_in("ann") + "NEW ACME extra BUY 1 1\nWATCH ACME\n"])[0]
  expect_line(last, "REFUSED too-many-orders ")
  expect_line(last, "INDICATIVE ACME phase=pre-open price=100.00 matched=5000 imbalance=0")
}

fn see_the_close(port: net.Port) {
  _ = converse(port, [log_in("ann") + "NEW ACME b BUY 9 101\nNEW ACME s SELL 5 99\n"])
  _ = tasks.sleep(6s)
  last = converse(port, [log_in("ann") + "CANCEL ACME b\nWATCH ACME\n"])[0]
  expect_line(last, "REFUSED closed ")
  expect_line(last, "INDICATIVE ACME phase=closed price=100.00 matched=5 imbalance=4")
}

fn log_in(broker: Str) -> Text { "LOGIN token-for-{broker}-0123456789\n" }

fn expect_line(replies: Str, start: Str) {
  if not replies.lines().any(line => line.starts_with(start)) { panic("no {start} in {replies}") }
}

// Sends each script on a connection of its own, all at once, and closes the sending side. Returns
// all that came back on each.
fn converse(port: net.Port, scripts: [Text]) -> List<Text> {
  var clients = Conns<Int>.new(conns.Limits {
    max_unsent_bytes: 1 << 20,
    max_connections: scripts.size,
    idle_timeout: 60s,
    write_timeout: 60s,
  })

  for at, script in scripts {
    if not clients.add(at, net.connect("127.0.0.1", port)) { panic("too many connections") }
    if clients.send(at, script) is not :queued { panic("a script couldn't be sent") }
    clients.shutdown(at)
  }

  var replies = List.filled(scripts.size, Text(""))
  while not clients.is_empty() {
    clients.wait()
    while clients.next() is some(event) {
      match event {
        :data(at, bytes) => replies[at].add(bytes.utf8_lossy())
        :closed(_, reason) => if reason is not :closed { panic("a connection ended with {reason}") }
        :accepted(_, _) | :read_closed(_) | :writable(_) => {}
      }
    }
  }

  replies
}
