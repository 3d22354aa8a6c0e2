// Checks that memory doesn't build up in a server that has few live orders: not from orders that
// have been canceled, from watchers, or from bursts of messages.
import net
import settings
import ./harness {
  Script, converse_as, converse_until, exchange, expect_accepted, expect_line, log_in,
  numbered_symbols, with_server,
}

const crowd = 38  // nearly all the connections that 32 MB allows

fn main() {
  port = settings.port("PORT") else panic("PORT isn't set")
  market = numbered_symbols(4000)
  with_server(port, market[..500], 1h, "16M", () => enter_and_cancel(port, market[..10]))

  // With only one broker, its share is every connection.
  with_server(port, market, 5s, "32M", ["ann"], () => watch_everything(port, market))
  with_server(port, market, 1h, "32M", ["ann"], () => look_up_in_bursts(port, market))
}

// In all, this enters far more orders than the server can hold at once.
fn enter_and_cancel(port: net.Port, market: [Text]) {
  for symbol in market {
    expect_accepted(port, "ann", List.filled_by(10_000, n => "NEW {symbol} {n} BUY 1 0.01\n"))
    expect_accepted(port, "ann", List.filled_by(10_000, n => "CANCEL {symbol} {n}\n"))
  }
}

// Many connections watch every symbol through the window and the close, and are each owed a line
// for all of them at the same moment.
fn watch_everything(port: net.Port, market: [Text]) {
  script = Script { broker: "ann", lines: market.map(symbol => "WATCH {symbol}\n").join("") }
  told =
    converse_until(port, List.filled(crowd, script), replies => has_seen_close(replies, market))
  for replies in told {
    if replies.count("OK WATCH") != market.size { panic("a WATCH got no reply") }
    if not has_seen_close(replies, market) { panic("a watcher wasn't told of the close") }
  }
}

fn has_seen_close(replies: Str, market: [Text]) -> Bool {
  replies.last_bytes(100).contains("phase=closed") and replies.count("phase=closed") == market.size
}

// Many connections go through the symbols together, so each owner in turn has them all waiting.
fn look_up_in_bursts(port: net.Port, market: [Text]) {
  entries = market.map(symbol => "NEW {symbol} x BUY 1 1\n").join("")
  if converse_as(port, "ann", entries).count("OK NEW") != market.size {
    panic("there was no room for an order in each book")
  }

  var clients = log_in(port, List.filled(crowd, "ann"))
  for symbol in market {
    for replies in exchange(edit clients, List.filled(crowd, "ORDER {symbol} x\n".repeat(6))) {
      if replies.count("OK ORDER") != 6 { panic("a look-up got no reply") }
    }
  }

  expect_line(converse_as(port, "ann", "NEW S0 y BUY 1 1\n"), "OK NEW S0 y")
}
