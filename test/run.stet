// Runs a whole auction through the built server, on real sockets and the real clock. stet passes
// a free port in PORT.
import net
import settings
import tasks
import ./harness { Script, converse, converse_as, expect_line, price_text, with_server }

const connections_per_broker = 100
const orders_per_connection = 100  // which brings each broker to its limit of 10,000

fn main() {
  port = settings.port("PORT") else panic("PORT isn't set")
  with_server(port, ["ACME"], 1h, "1G", () => fill_the_book(port))
  with_server(port, ["ACME"], 5s, "1G", () => see_the_close(port))
}

// Ann bids for one share at each price from 0.01 to 200.00 that's odd in cents, and Bob offers one
// at each that's even, so the book has as many levels as two brokers can give it.
fn fill_the_book(port: net.Port) {
  var scripts = List<Script>(), expected = List<Text>()
  for (broker, side, first_price) in [("ann", "BUY", 1), ("bob", "SELL", 2)] {
    for connection in 0..connections_per_broker {
      var lines = "", replies = ""
      for n in connection * orders_per_connection..(connection + 1) * orders_per_connection {
        lines.add("NEW ACME {n} {side} 1 {price_text(first_price + 2 * n)}\n")
        replies.add("OK NEW ACME {n}\n")
      }

      scripts.push(Script { broker, lines })
      expected.push(replies)
    }
  }

  if converse(port, scripts) != expected { panic("an acknowledgement is missing or out of order") }

  last = converse_as(port, "ann", "NEW ACME extra BUY 1 1\nWATCH ACME\n")
  expect_line(last, "REFUSED too-many-orders ")
  expect_line(last, "INDICATIVE ACME phase=pre-open price=100.00 matched=5000 imbalance=0")
}

fn see_the_close(port: net.Port) {
  _ = converse_as(port, "ann", "NEW ACME b BUY 9 101\nNEW ACME s SELL 5 99\n")
  _ = tasks.sleep(6s)
  last = converse_as(port, "ann", "CANCEL ACME b\nWATCH ACME\n")
  expect_line(last, "REFUSED closed ")
  expect_line(last, "INDICATIVE ACME phase=closed price=100.00 matched=5 imbalance=4")
}
