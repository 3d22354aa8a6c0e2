// Enters orders until the server is full, for the scripts in this folder.
import net
import ./harness { Script, converse, expect_line }

// Who enters orders, and how. Each broker's orders are numbered from 0.
pub data Load {
  brokers: List<Text>,
  orders_each: Size = 10_000,
  batch_size: Size = 50,     // Each refusal is logged, so small batches keep them few.
  is_at_once: Bool = false,  // Otherwise one broker enters all its orders before the next begins.
}

// The numbers of each broker's orders that were accepted, and the first line that wasn't.
pub data Entered { accepted: List<List<Int>>, first_refused: Script? = none }

// Enters the orders a batch at a time, and stops after the first batch that meets `server-full`.
// `line_for` is given a broker's position in the load, and an order's number.
pub fn enter_orders(port: net.Port, load: Load, line_for: fn(Int, Int) -> Text) -> Entered {
  everyone = List.filled_by(load.brokers.size, at => at)
  turns = everyone.chunks(if load.is_at_once { everyone.size } else { 1 })
  var entered = Entered { accepted: everyone.map(_ => List<Int>()) }
  for turn in turns {
    for first in 0..load.orders_each by load.batch_size {
      told = converse(port, turn.map(at => Script {
        broker: load.brokers[at],
        lines: List.filled_by(load.batch_size, n => line_for(at, first + n)).join(""),
      }))

      for connection, at in turn {
        replies = told[connection].lines()
        if replies.size != load.batch_size { panic("a line got no reply") }
        for n, reply in replies {
          if reply.starts_with("OK NEW ") {
            entered.accepted[at].push(first + n)
            continue
          }

          expect_line(reply, "REFUSED server-full ")
          if entered.first_refused is none {
            entered.first_refused = Script {
              broker: load.brokers[at],
              lines: line_for(at, first + n),
            }
          }
        }
      }

      if entered.first_refused is not none { return entered }
    }
  }

  entered
}

// The same, for a load that has to be more than the server can hold.
pub fn fill(port: net.Port, load: Load, line_for: fn(Int, Int) -> Text) -> Entered {
  entered = enter_orders(port, load, line_for)
  if entered.first_refused is none { panic("the server was never full") }
  entered
}

// One broker after another bids for a share at 10.00, up to 10,000 times for each symbol, with ids
// that count up from o0. Returns the number of orders that each has.
pub fn fill_with_bids(port: net.Port, brokers: [Text], symbols: [Text]) -> List<Size> {
  load = Load { brokers, orders_each: 10_000 * symbols.size }
  entered = fill(port, load, (_, n) => "NEW {symbols[n / 10_000]} o{n % 10_000} BUY 1 10.00\n")
  entered.accepted.map(own => own.size)
}
