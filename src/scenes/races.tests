// Brokers that act at once get the results that the plain model gives in some order.
import concurrency_check
import tasks
import server/scenarios
import ../model { Auction, Broker, Move, Slot, Step }
import ./helpers { broker_of, callers, published, replies, wait_until, with_callers }

// These two symbols' references are within the model's few prices.
table Stock | reference: model.Cents {
  penny     | 3
  tiny      | 7
}

data Trade { stock: Stock, slot: Slot, move: Move }
type Trades = List<Trade> where it.size <= 5

// With no step, a call asks for the figures.
data Asked { stock: Stock, step: Step? }

fn ask(connection: Str, asked: Asked) -> Text {
  symbol = asked.stock.name.upper_ascii()
  step = asked.step else return published(connection, symbol)
  line = match step.move {
    :buy(shares, limit) => "NEW {symbol} {step.slot} BUY {shares} 0.0{limit}"
    :sell(shares, limit) => "NEW {symbol} {step.slot} SELL {shares} 0.0{limit}"
    :amend(shares, limit) => "AMEND {symbol} {step.slot} {shares} 0.0{limit}"
    :cancel => "CANCEL {symbol} {step.slot}"
    :cancel_all => "CANCELALL {symbol}"
  }

  [reply] = replies(connection, [line]) else panic("a message gets exactly one reply")
  if not reply.starts_with("OK ") { return reply }
  if reply.strip_prefix("OK {line} ") is some(count) and step.move is :cancel_all { return count }
  if reply.ends_with(" firm") { "OK firm" } else { "OK" }
}

fn model_reply(edit auction: Auction, asked: Asked, is_in_window: Bool) -> Text {
  if asked.step is some(step) {
    count = auction.count(step.broker)
    if auction.play(step, is_in_window) is some(code) { return "REFUSED {code}" }
    if step.move is :cancel_all { return "canceled={count}" }
    return if auction.is_firm(step) { "OK firm" } else { "OK" }
  }

  figures = auction.figures() else return "price=none matched=0 imbalance=0"
  "price=0.0{figures.price} matched={figures.matched} imbalance={figures.imbalance}"
}

// Has each caller make its trades, all at once, and then look at both symbols. Fails the test
// unless, for each symbol, the model gives the same replies in some order.
fn check_race(trades: [Trades], is_in_window: Bool) {
  calls = concurrency_check.merge(tasks.map_index(callers.size, at => {
    connection = callers[at]
    broker =
      Broker.from_name(broker_of(connection)) else panic("the model has each caller's broker")
    moves = trades[at].map(trade => Asked {
      stock: trade.stock,
      step: Step { broker, slot: trade.slot, move: trade.move },
    })

    looks = Stock.all.map(stock => Asked { stock, step: none })
    pace = concurrency_check.Timing { gaps: [0s, 0s, 150ms] }
    (moves + looks).map(asked => concurrency_check.call(asked, pace, sent => ask(connection, sent)))
  }))

  for stock in Stock.all {
    violation = concurrency_check.find_violation(
      Auction { reference: stock.reference },
      calls.filter(call => call.request.stock == stock),
      (auction, call) => call.result == model_reply(edit auction, call.request, is_in_window),
    )
    expect violation is none
  }
}

test "brokers that act at once get the results of some order" (
  trades: [Trades; 3],
  is_in_window: Bool,
) with scenarios {
  with_callers(window_start => {
    if is_in_window { wait_until(window_start) }
    check_race(trades, is_in_window)
  })
}

// Checks one race with the server's tasks in many orders.
fn simulate_race(trades: [Trades], is_in_window: Bool) {
  with_callers(window_start => {
    if is_in_window { wait_until(window_start) }
    simulate(only: [], () => check_race(trades, is_in_window))
  })
}

fn penny(slot: Slot, move: Move) -> Trade { Trade { stock: :penny, slot, move } }

test "a race over the same orders has the results of some order" with scenarios {
  trades: List<Trades> = [
    [penny(0, :buy(4, 3)), penny(1, :sell(2, 3)), penny(0, :amend(3, 4)), penny(1, :cancel)],
    [penny(0, :sell(1, 2)), penny(1, :buy(2, 4)), penny(0, :cancel), penny(1, :amend(1, 3))],
    [penny(0, :sell(3, 3)), penny(1, :buy(1, 3)), penny(0, :amend(2, 3)), penny(1, :cancel)],
  ]

  simulate_race(trades, true)
}

test "a CANCELALL that races other changes has the results of some order" with scenarios {
  trades: List<Trades> = [
    [penny(0, :buy(4, 3)), penny(1, :sell(2, 3)), penny(0, :cancel_all), penny(1, :buy(1, 3))],
    [penny(2, :sell(1, 2)), penny(0, :cancel_all), penny(0, :buy(2, 4)), penny(1, :cancel)],
    [penny(0, :sell(3, 3)), penny(1, :buy(3, 3)), penny(0, :cancel_all), penny(1, :cancel_all)],
  ]

  simulate_race(trades, each(false, true))
}
