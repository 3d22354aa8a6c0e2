// Fills the built server with orders, and checks what its brokers are then told.
import conns { Conns }
import net
import settings
import tasks
import ./harness { ask, connect, exchange, expect_line, fill, log_in, pause, send, with_server }

fn main() {
  port = settings.port("PORT") else panic("PORT isn't set")
  brokers = List.filled_by(12, n => "broker-{n}")
  with_server(port, ["ACME"], 1h, "16M", brokers, () => pause_after_a_batch(port, brokers))

  symbols: List<Text> = ["ACME"] + List.filled_by(29, n => "S{n}")
  with_server(port, symbols, 1h, "16M", () => pause_among_strangers(port, symbols))
}

// Returns a connection for each of these brokers.
fn log_all_in(port: net.Port, brokers: [Text]) -> Conns<Int> {
  var clients = connect(port, brokers.size)
  for greeting in exchange(edit clients, brokers.map(broker => log_in(broker))) {
    expect_line(greeting, "OK LOGIN ")
  }

  clients
}

fn pause_after_a_batch(port: net.Port, brokers: [Text]) {
  counts = fill(port, brokers, ["ACME"])
  var clients = log_all_in(port, brokers)
  _ = exchange(edit clients, counts.map(count => look_ups(count) + "CANCEL AC"))
  pause(edit clients, 2s)
  for at, reply in exchange(edit clients, brokers.map(_ => Text("ME o1\n"))) {
    expect_line(reply, if counts[at] > 1 { "OK CANCEL ACME o1" } else { "REFUSED unknown-order " })
  }
}

// Each refusal is logged, so a broker with no orders sends lines that need none.
fn look_ups(order_count: Int) -> Text {
  List
    .filled_by(3000, n => {
      if order_count > 0 { "ORDER ACME o{n % order_count}\n" } else { "LIST ACME o{n}\n" }
    })
    .join("")
}

fn pause_among_strangers(port: net.Port, symbols: [Text]) {
  _ = fill(port, ["ann"], symbols)
  var ann = log_all_in(port, ["ann"])
  send(edit ann, 0, "CANCEL AC")
  pause(edit ann, 100ms)

  var strangers = connect(port, 15)
  for at in 0..15 { send(edit strangers, at, "L") }
  tasks.limit_waits(100ms, () => strangers.wait())
  pause(edit ann, 2s)
  expect_line(ask(edit ann, "ME o1\n"), "OK CANCEL ACME o1")
  for at in 0..15 { strangers.abort(at) }
}
