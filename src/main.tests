// These tests run the real main on a simulated network and clock, so a wait takes no time and a
// race can be repeated.
import concurrency_check
import tasks
import server/scenarios {
  checkpoint, close, move_clock, run_command, send_sigterm, wait, write_bytes,
}
import ./model { Auction, Broker, Move, Slot, Step }
import ./scenes/helpers {
  broker_of, brokers, callers, expect_accepted, expect_logged_refusal, in_own_run, instant_window,
  listed, log_in, long_window, published, race_the_close, replies, send, server_time,
  wait_for_the_close, wait_until, with_callers, with_server, with_three_brokers,
}

test "an order belongs to its broker, and outlives the connection" with scenarios {
  with_server(_ => {
    log_in("ann")
    expect send("ann", "NEW ACME a1 BUY 100 10.00\nAMEND ACME a1 5 1") == "OK NEW ACME a1\n"
    close("ann")  // The amendment had no line ending, so it may have been cut off.

    log_in("bob")
    refusals = replies("bob", ["ORDER ACME a1", "AMEND ACME a1 1 1", "CANCEL ACME a1"])
    expect refusals == List.filled(3, "REFUSED unknown-order")

    log_in("ann-2")
    expect send("ann-2", "ORDER ACME a1\n") == "OK ORDER ACME a1 BUY 100 10.00\n"
  })
}

test "a shutdown says goodbye, and doesn't wait for a quiet broker" with scenarios {
  with_server(_ => {
    log_in("ann")
    since = checkpoint()
    send_sigterm()
    expect since.exit_codes() == [0]
    expect checkpoint().at - since.at < 1000
    expect send("ann", "") == "BYE the server is stopping\n"
  })
}

test "a shutdown answers a line that had begun to arrive" with scenarios {
  with_server(_ => {
    log_in("ann")
    expect send("ann", "UNWATCH AC") == ""
    (_, told) = tasks.all(send_sigterm, () => {
      _ = tasks.sleep(1s)
      send("ann", "ME\n")
    })

    expect told == "OK UNWATCH ACME\nBYE the server is stopping\n"
  })
}

// The window is given as times from now.
fn expect_no_start(
  complaint: Str,
  symbols: Str = "--symbol A=1",
  from: Duration = 1h,
  to: Duration = 2h,
  tokens: Str = brokers,
) {
  scenarios.run(main, autostart: false, settings: [tokens], () => {
    window = "--window-start {server_time() + from} --window-end {server_time() + to}"
    ended = run_command("--listen 127.0.0.1:8090 {window} {symbols}")
    expect ended.exit_code == 2 and ended.stdout == ""
    expect ended.stderr.contains(complaint)
  })
}

test "the server won't start with a bad list of symbols" with scenarios {
  (symbols, complaint) = each(
    ("", "at least one"),
    ("--symbol A=1 --symbol A=2", "listed twice"),
    ("--symbol A/B=1", "can't be a symbol"),
    ("--symbol A=0", "reference price"),
  )

  expect_no_start(complaint, symbols: symbols)
}

test "the server won't start with a window that's empty or has begun" with scenarios {
  (from, to, complaint) = each((1h, 1h, "after"), (2h, 1h, "after"), (0s - 1s, 1h, "already begun"))
  expect_no_start(complaint, from: from, to: to)
}

test "a watcher is sent the figures at once, and again whenever they move" with scenarios {
  with_server(_ => {
    log_in("ann")
    log_in("bob")
    expect replies("bob", ["WATCH NOPE", "WATCH ACME"]) == [
      "REFUSED unknown-symbol",
      "OK WATCH ACME",
      "INDICATIVE ACME phase=pre-open price=none matched=0 imbalance=0",
    ]

    _ = replies("ann", ["NEW ACME a1 BUY 60 10.05", "NEW BOLT a1 BUY 1 2", "NEW BOLT a2 SELL 1 2"])
    expect send("bob", "") == ""
    expect replies("bob", ["NEW ACME b1 SELL 100 10.02"])
      == ["OK NEW ACME b1", "INDICATIVE ACME phase=pre-open price=10.02 matched=60 imbalance=-40"]

    _ = send("ann", "AMEND ACME a1 130 10.05\n")
    expect send("bob", "")
      == "INDICATIVE ACME phase=pre-open price=10.02 matched=100 imbalance=30\n"

    expect send("bob", "UNWATCH ACME\n") == "OK UNWATCH ACME\n"
    _ = send("ann", "CANCEL ACME a1\n")
    expect send("bob", "") == ""
  })
}

test "a quiet watcher is told of the window, and then of the opening figures" with scenarios {
  with_server(_ => {
    log_in("ann")
    _ = replies("ann", ["NEW BOLT b BUY 5 2.60", "NEW BOLT s SELL 5 2.40", "WATCH BOLT"])
    wait(13m)
    expect send("ann", "").lines() == [
      "INDICATIVE BOLT phase=random-window price=2.50 matched=5 imbalance=0",
      "INDICATIVE BOLT phase=closed price=2.50 matched=5 imbalance=0",
    ]
  })
}

test "a watcher that's quiet for days sees the close, even if the clock jumps" with scenarios {
  Random.below.answer_next(100h.micros())
  with_server(long_window, _ => {
    log_in("ann")
    _ = send("ann", "WATCH BOLT\n")
    wait(72h)
    expect send("ann", "")
      == "INDICATIVE BOLT phase=random-window price=none matched=0 imbalance=0\n"

    move_clock(30h)
    wait(1s)
    expect send("ann", "") == "INDICATIVE BOLT phase=closed price=none matched=0 imbalance=0\n"
  })
}

test "a watcher that stops reading delays nobody, and then skips to the latest" with scenarios {
  with_server(_ => {
    log_in("ann")
    log_in("bob")
    _ = replies("bob", ["NEW ACME s SELL 5000 10", "WATCH ACME"])
    for round in 0..20 {
      orders = List.filled_by(100, n => "NEW ACME {round}-{n} BUY 1 10\n")
      expect send("ann", orders.join("")).count("OK NEW") == 100
    }

    updates = send("bob", "").lines()
    expect updates.size < 2000
    expect updates.last()
      == "INDICATIVE ACME phase=pre-open price=10.00 matched=2000 imbalance=-3000"
  })
}

// These two symbols' references are within the model's few prices.
table Stock | reference: model.Cents {
  penny     | 3
  tiny      | 7
}

data Trade { stock: Stock, slot: Slot, move: Move }
type Trades = List<Trade> where it.size <= 5

// With no step, a call asks for the figures.
data Asked { stock: Stock, step: Step? }

fn ask(connection: Str, asked: Asked) -> Text {
  symbol = asked.stock.name.upper_ascii()
  step = asked.step else return published(connection, symbol)
  line = match step.move {
    :buy(shares, limit) => "NEW {symbol} {step.slot} BUY {shares} 0.0{limit}"
    :sell(shares, limit) => "NEW {symbol} {step.slot} SELL {shares} 0.0{limit}"
    :amend(shares, limit) => "AMEND {symbol} {step.slot} {shares} 0.0{limit}"
    :cancel => "CANCEL {symbol} {step.slot}"
    :cancel_all => "CANCELALL {symbol}"
  }

  [reply] = replies(connection, [line]) else panic("a message gets exactly one reply")
  if not reply.starts_with("OK ") { return reply }
  if reply.strip_prefix("OK {line} ") is some(count) and step.move is :cancel_all { return count }
  if reply.ends_with(" firm") { "OK firm" } else { "OK" }
}

fn model_reply(edit auction: Auction, asked: Asked, is_in_window: Bool) -> Text {
  if asked.step is some(step) {
    count = auction.count(step.broker)
    if auction.play(step, is_in_window) is some(code) { return "REFUSED {code}" }
    if step.move is :cancel_all { return "canceled={count}" }
    return if auction.is_firm(step) { "OK firm" } else { "OK" }
  }

  figures = auction.figures() else return "price=none matched=0 imbalance=0"
  "price=0.0{figures.price} matched={figures.matched} imbalance={figures.imbalance}"
}

// Has each caller make its trades, all at once, and then look at both symbols. Fails the test
// unless, for each symbol, the model gives the same replies in some order.
fn check_race(trades: [Trades], is_in_window: Bool) {
  calls = concurrency_check.merge(tasks.map_index(callers.size, at => {
    connection = callers[at]
    broker =
      Broker.from_name(broker_of(connection)) else panic("the model has each caller's broker")
    moves = trades[at].map(trade => Asked {
      stock: trade.stock,
      step: Step { broker, slot: trade.slot, move: trade.move },
    })

    looks = Stock.all.map(stock => Asked { stock, step: none })
    pace = concurrency_check.Timing { gaps: [0s, 0s, 150ms] }
    (moves + looks).map(asked => concurrency_check.call(asked, pace, sent => ask(connection, sent)))
  }))

  for stock in Stock.all {
    violation = concurrency_check.find_violation(
      Auction { reference: stock.reference },
      calls.filter(call => call.request.stock == stock),
      (auction, call) => call.result == model_reply(edit auction, call.request, is_in_window),
    )
    expect violation is none
  }
}

test "brokers that act at once get the results of some order" (
  trades: [Trades; 3],
  is_in_window: Bool,
) with scenarios {
  with_callers(window_start => {
    if is_in_window { wait_until(window_start) }
    check_race(trades, is_in_window)
  })
}

// Checks one race with the server's tasks in many orders.
fn simulate_race(trades: [Trades], is_in_window: Bool) {
  with_callers(window_start => {
    if is_in_window { wait_until(window_start) }
    simulate(only: [], () => check_race(trades, is_in_window))
  })
}

fn penny(slot: Slot, move: Move) -> Trade { Trade { stock: :penny, slot, move } }

test "a race over the same orders has the results of some order" with scenarios {
  trades: List<Trades> = [
    [penny(0, :buy(4, 3)), penny(1, :sell(2, 3)), penny(0, :amend(3, 4)), penny(1, :cancel)],
    [penny(0, :sell(1, 2)), penny(1, :buy(2, 4)), penny(0, :cancel), penny(1, :amend(1, 3))],
    [penny(0, :sell(3, 3)), penny(1, :buy(1, 3)), penny(0, :amend(2, 3)), penny(1, :cancel)],
  ]

  simulate_race(trades, true)
}

// Returns all that Bob is sent when he tries Ann's ids in each phase, after she has entered these.
fn bob_is_told(anns_orders: [Str]) -> Text {
  var told = ""
  Random.below.answer_next(1m.micros())
  with_server(window_start => {
    log_in("ann")
    expect replies("ann", anns_orders).all(reply => reply.starts_with("OK NEW"))
    log_in("bob")
    told.add(send("bob", "WATCH ACME\n"))
    for time_in_window in [0s - 1m, 0s, 1m] {
      wait_until(window_start + time_in_window)
      for id in ["x", "y"] {
        told.add(send("bob", "ORDER ACME {id}\nAMEND ACME {id} 1 10\nCANCEL ACME {id}\n"))
        told.add(send("bob", "NEW ACME {id} SELL 7 10\nCANCEL ACME {id}\n"))
        told.add(send("bob", "FILL ACME {id}\nLIST ACME\nTRADED ACME\n"))
      }

      told.add(send("bob", "CANCELALL ACME\n"))
    }
  })

  told
}

test "a broker is told the same however another's shares are split into orders" with scenarios {
  told = in_own_run(() => bob_is_told(["NEW ACME x BUY 100 10"]))
  expect bob_is_told(["NEW ACME y BUY 30 10", "NEW ACME z BUY 70 10"]) == told
  for part in ["OK CANCEL", "REFUSED unknown-order", "REFUSED widens", "firm", "REFUSED closed"] {
    expect told.contains(part)
  }
}

test "brokers that look up the same id at once each get their own order" with scenarios {
  with_callers(_ => {
    _ = replies("ann", ["NEW ACME x BUY 1 10", "NEW BOLT x BUY 2 10"])
    _ = replies("bob", ["NEW ACME x BUY 3 10", "NEW BOLT x BUY 4 10"])
    answers = simulate(only: [], () => tasks.map(callers, name => replies(name, [
      "ORDER ACME x", "ORDER BOLT x",
    ])))
    anns: List<Text> = ["OK ORDER ACME x BUY 1 10.00", "OK ORDER BOLT x BUY 2 10.00"]
    expect answers == [anns, anns, ["OK ORDER ACME x BUY 3 10.00", "OK ORDER BOLT x BUY 4 10.00"]]
  })
}

// A scene's limit on connections is fixed, so a small share takes many brokers. Ann has a second
// token, which mustn't bring her a second share.
fn tokens_for_share(share: Int) -> Text {
  others = talk.options(4).effective_max_connections() / share - 3
  "{brokers},ann:spare-token-0123456789"
    + List.filled_by(others, n => ",{n}:token-for-{n}-0123456789").join("")
}

const small_share = 3

const too_many = "REFUSED too-many-connections you have as many connections as one broker may\n"

type Ending = hang_up | hang_up_mid_line | hang_up_before_replies | stall_mid_line | stop_reading
type Visit = arrive(Broker) | arrive_and_hang_up(Broker) | leave(Broker, Ending)
type Visits = List<Visit> where it.size <= 8

fn end_connection(connection: Str, ending: Ending) {
  match ending {
    :hang_up => {}
    :hang_up_mid_line | :stall_mid_line => expect send(connection, "CANCEL AC") == ""
    :hang_up_before_replies => _ = write_bytes(connection, "WATCH ACME\nORDER ACME x\n", 0s)
    :stop_reading => _ = write_bytes(connection, "WATCH ACME\n".repeat(4000), 0s)
  }

  if ending is :stall_mid_line | :stop_reading { wait(70s) } else { close(connection) }
  wait(1s)
}

// Each broker begins one short of its share, and ends by trying for more than all of it.
fn check_visits(visits: [Visit]) {
  arrivals = Broker.all.map(broker => Visit.arrive(broker))
  first = List.filled(small_share - 1, arrivals).join([])
  last = List.filled(small_share + 1, arrivals).join([])
  var logged_in = Broker.all.map(_ => List<Text>())
  for at, visit in first + visits + last {
    match visit {
      :arrive(broker) => if logged_in[Int(broker)].size < small_share {
        log_in("{broker.name}-{at}")
        logged_in[Int(broker)].push("{broker.name}-{at}")
      } else {
        reply = write_bytes("{broker.name}-{at}", "LOGIN token-for-{broker.name}-0123456789\n", 1s)
        expect reply.bytes() == too_many and reply.is_closed()
      }
      :arrive_and_hang_up(broker) => {
        _ = write_bytes("{broker.name}-{at}", "LOGIN token-for-{broker.name}-0123456789\n", 0s)
        end_connection("{broker.name}-{at}", :hang_up)
      }
      :leave(broker, ending) => if logged_in[Int(broker)].pop() is some(connection) {
        end_connection(connection, ending)
      }
    }
  }

  for connection in logged_in.join([]) {
    expect send(connection, "UNWATCH ACME\n") == "OK UNWATCH ACME\n"
  }
}

test "a LOGIN is refused just when its broker has its share, however the others ended" (
  visits: Visits,
) with scenarios {
  with_server(tokens: tokens_for_share(small_share), _ => check_visits(visits))
}

// What a connection has just sent as it's closed, with none of it answered yet.
data Leftovers { lines: FewLines, ends_mid_line: Bool }
type FewLines = Int where 0 <= it <= 8
type Departures = List<Leftovers> where it.size <= 3

// A simulation resumes tasks late, as a busy server does.
test "a broker that closes a connection can open another at once, whatever few lines it left" (
  departures: Departures,
) with scenarios {
  set_time_limit(120s)
  with_server(tokens: tokens_for_share(1), _ => {
    log_in("ann")
    simulate(only: [], () => {
      for left in departures {
        text = "LIST ACME\n".repeat(left.lines) + if left.ends_mid_line { "CANCEL AC" } else { "" }
        _ = write_bytes("ann", text, 0s)
        close("ann")
        log_in("ann")
      }
    })
  })
}

// The last has sent more than the server has read, and is never going to read its replies.
test "a broker that has its share open is refused within a second" with scenarios {
  (sent, longest_wait) =
    each((Text(""), 200ms), ("CANCEL AC", 200ms), ("WATCH ACME\n".repeat(10_000), 1s))
  with_server(tokens: tokens_for_share(1), _ => {
    log_in("ann")
    _ = write_bytes("ann", sent, 0s)
    wait(1s)
    asked_at = server_time()
    expect send("ann-2", "LOGIN token-for-ann-0123456789\n") == too_many
    expect server_time() - asked_at < longest_wait
  })
}

test "the share is logged at the start, and so is a LOGIN beyond it, by name" with scenarios {
  with_server(tokens: tokens_for_share(1), _ => {
    since_start = scenarios.Checkpoint {}
    expect since_start.log_lines().any(line => line.trim().ends_with(" share=1"))
    log_in("ann")
    for n in 0..50 {
      expect send("ann-{n}", "LOGIN token-for-ann-0123456789\n") == too_many
    }

    expect since_start.log_lines().count(
      line => line.contains(`refused broker="ann"`) and line.contains(`"too-many-connections"`)
    ) == 50
    expect not since_start.was_logged("token-for-ann")

    // A short token isn't even tried from an address that has sent many bad ones.
    expect replies("stranger", ["LOGIN x"]) == ["REFUSED bad-token"]
  })
}

test "a server with no brokers still starts" with scenarios {
  with_server(tokens: `BROKERS={}`, _ => {
    expect replies("ann", ["LOGIN token-for-ann-0123456789"]) == ["REFUSED bad-token"]
  })
}

test "the server won't start with more brokers than connections" with scenarios {
  tokens = tokens_for_share(1) + ",extra:token-for-extra-0123456789"
  expect_no_start("raise STET_MEMORY", tokens: tokens)
}

test "logins that race for a broker's places get just its share" with scenarios {
  with_server(tokens: tokens_for_share(small_share), _ => {
    answers = simulate(only: [], () => tasks.map_index(small_share + 2, at => {
      token = if at % 2 == 0 { "token-for-ann" } else { "spare-token" }
      send("ann-{at}", "LOGIN {token}-0123456789\n")
    }))

    expect answers.count(answer => answer == "OK LOGIN ann\n") == small_share
    expect answers.count(answer => answer == too_many) == 2
  })
}

fn enter_250_orders(connection: Str) {
  lines = List.filled_by(250, n => "NEW ACME o{n + 1} BUY 1 1.00\n")
  expect send(connection, lines.join("")).count("OK NEW") == 250
}

test "LIST gives a broker's own orders, 100 at a time, in the byte order of their ids"
    with scenarios {
  with_server(_ => {
    log_in("ann")
    log_in("bob")
    enter_250_orders("ann")
    expect send("bob", "NEW ACME o11 SELL 7 1.5\n") == "OK NEW ACME o11\n"

    ids = List.filled_by(250, n => "o{n + 1}").sorted()
    expect ids[..3] == ["o1", "o10", "o100"]
    expect ids[99] == "o189" and ids[100] == "o19" and ids[199] == "o53"
    expect listed("ann", "LIST ACME") == ("OK LIST ACME count=100 more=150", copy ids[..100])
    expect listed("ann", "LIST ACME o189") == ("OK LIST ACME count=100 more=50", copy ids[100..200])
    expect listed("ann", "LIST ACME o53") == ("OK LIST ACME count=50 more=0", copy ids[200..])
    expect send("ann", "LIST ACME o97x\n")
      == "OK LIST ACME count=2 more=0\nITEM ACME o98 BUY 1 1.00\nITEM ACME o99 BUY 1 1.00\n"

    expect send("bob", "LIST ACME\n") == "OK LIST ACME count=1 more=0\nITEM ACME o11 SELL 7 1.50\n"
    expect replies("bob", ["LIST ACME o11", "LIST BOLT", "LIST NOPE", "LIST NOPE a/b", "LIST"]) == [
      "OK LIST ACME count=0 more=0",
      "OK LIST BOLT count=0 more=0",
      "REFUSED unknown-symbol",
      "REFUSED bad-id",
      "REFUSED bad-message",
    ]
  })
}

// As Ann lists, her other connection moves an order from the first page to the last and back, and
// Bob moves the figures that she's watching.
test "a LIST shows one moment, and no update comes inside it" with scenarios {
  with_callers(_ => {
    enter_250_orders("ann")
    _ = replies("ann", ["WATCH ACME"])
    moves = "CANCEL ACME o1\nNEW ACME z BUY 1 1\nCANCEL ACME z\nNEW ACME o1 BUY 1 1\n"
    scripts: List<Text> = [
      "LIST ACME\n".repeat(4),
      moves.repeat(2),
      List.filled_by(8, n => "NEW ACME {n} SELL 1 1\n").join(""),
    ]

    told = simulate(only: [], () => tasks.map_index(3, at => send(callers[at], scripts[at])))
    lines = told[0].lines()
    expect lines.any(line => line.starts_with("INDICATIVE "))
    expect lines.count(line => line.starts_with("OK LIST ")) == 4
    for at, line in lines {
      if not line.starts_with("OK LIST ") { continue }
      expect lines[at + 1..at + 101].all(item => item.starts_with("ITEM ACME "))
      has_o1 = lines[at + 1] == "ITEM ACME o1 BUY 1 1.00"
      expect line == "OK LIST ACME count=100 more=150"
        or (line == "OK LIST ACME count=100 more=149" and not has_o1)
      expect lines[at + 100] == "ITEM ACME {if has_o1 { "o189" } else { "o19" }} BUY 1 1.00"
    }
  })
}

test "the better limit is filled first, and then the earlier order" with scenarios {
  with_three_brokers(window_start => {
    expect_accepted("ann", ["NEW ACME b1 BUY 100 10.00"])
    expect_accepted("bob", ["NEW ACME b1 BUY 100 10.00"])
    expect_accepted("cat", ["NEW ACME b1 BUY 50 10.05", "NEW ACME s1 SELL 180 9.95"])
    expect_accepted("ann", ["NEW ACME s2 SELL 40 10.10"])
    wait_for_the_close(window_start)

    expect published("ann", "ACME") == "price=10.00 matched=180 imbalance=70"
    expect replies("bob", ["FILL ACME b1", "FILL ACME s1", "ORDER ACME b1"]) == [
      "OK FILL ACME b1 BUY filled=30 left=70 price=10.00",
      "REFUSED unknown-order",
      "OK ORDER ACME b1 BUY 100 10.00",
    ]
    expect replies("ann", ["FILL ACME b1", "FILL ACME s2"]) == [
      "OK FILL ACME b1 BUY filled=100 left=0 price=10.00",
      "OK FILL ACME s2 SELL filled=0 left=40 price=10.00",
    ]
    expect send("cat", "TRADED ACME\n") == "OK TRADED ACME bought=50 sold=180 price=10.00\n"
  })
}

test "an amendment loses its place only by a new price or more shares" with scenarios {
  with_three_brokers(window_start => {
    for id in ["a", "b", "c", "d"] { expect_accepted("ann", ["NEW ACME {id} BUY 100 10.00"]) }
    expect_accepted("ann", [
      "AMEND ACME a 150 10.00",
      "AMEND ACME b 100 10.01",
      "AMEND ACME b 100 10.00",
      "AMEND ACME c 80 10.00",
      "AMEND ACME d 100 10.00",
    ])
    expect_accepted("bob", ["NEW ACME s1 SELL 200 10.00"])
    wait_for_the_close(window_start)

    expect replies("ann", ["FILL ACME c", "FILL ACME d", "FILL ACME a", "FILL ACME b"]) == [
      "OK FILL ACME c BUY filled=80 left=0 price=10.00",
      "OK FILL ACME d BUY filled=100 left=0 price=10.00",
      "OK FILL ACME a BUY filled=20 left=130 price=10.00",
      "OK FILL ACME b BUY filled=0 left=100 price=10.00",
    ]
  })
}

test "an id that's used again is a new order, and a broker can trade on both sides" with scenarios {
  with_three_brokers(window_start => {
    expect_accepted("bob", ["NEW ACME s1 SELL 100 9.90"])
    expect_accepted("cat", ["NEW ACME s1 SELL 100 9.90"])
    expect_accepted("bob", ["CANCEL ACME s1", "NEW ACME s1 SELL 100 9.90"])
    expect_accepted("ann", ["NEW ACME s1 SELL 20 9.80", "NEW ACME b1 BUY 150 10.00"])
    wait_for_the_close(window_start)

    expect send("cat", "FILL ACME s1\n") == "OK FILL ACME s1 SELL filled=100 left=0 price=10.00\n"
    expect send("bob", "FILL ACME s1\n") == "OK FILL ACME s1 SELL filled=30 left=70 price=10.00\n"
    expect send("ann", "TRADED ACME\n") == "OK TRADED ACME bought=150 sold=20 price=10.00\n"
  })
}

test "neither a refused amendment nor being firm changes an order's place" with scenarios {
  with_three_brokers(window_start => {
    expect_accepted("ann", ["NEW ACME b1 BUY 100 10.00"])
    expect_accepted("bob", ["NEW ACME b1 BUY 100 10.00"])
    expect_accepted("cat", ["NEW ACME s1 SELL 150 10.00"])
    wait_until(window_start)

    expect replies("ann", ["AMEND ACME b1 120 10.00"]) == ["REFUSED widens-imbalance"]
    expect replies("bob", ["NEW ACME b2 BUY 10 10.00"]) == ["OK NEW ACME b2 firm"]
    expect replies("cat", ["NEW ACME b9 BUY 30 10.02"]) == ["OK NEW ACME b9 firm"]
    expect replies("bob", ["LIST ACME"]) == [
      "OK LIST ACME count=2 more=0",
      "ITEM ACME b1 BUY 100 10.00",
      "ITEM ACME b2 BUY 10 10.00 firm",
    ]

    wait_for_the_close(window_start)
    expect replies("bob", ["LIST ACME"]) == [
      "OK LIST ACME count=2 more=0",
      "ITEM ACME b1 BUY 100 10.00 filled=20",
      "ITEM ACME b2 BUY 10 10.00 filled=0 firm",
    ]
    expect send("cat", "FILL ACME b9\n") == "OK FILL ACME b9 BUY filled=30 left=0 price=10.00\n"
    expect send("ann", "FILL ACME b1\n") == "OK FILL ACME b1 BUY filled=100 left=0 price=10.00\n"
  })
}

test "fills are refused until the close, and given from then on, even with no match"
    with scenarios {
  with_three_brokers(window_start => {
    expect_accepted("ann", ["NEW ACME b1 BUY 100 9.00"])
    for time_in_window in [0s - 1m, 0s] {
      wait_until(window_start + time_in_window)
      since = checkpoint()
      for line in ["FILL ACME b1", "FILL ACME zz", "TRADED ACME"] {
        expect send("ann", "{line}\n") == "REFUSED not-closed the auction hasn't closed yet\n"
        expect since.was_logged(`message="` + line + `"`)
      }

      expect replies("ann", ["FILL NOPE b1", "TRADED NOPE", "FILL ACME a/b", "LIST ACME a/b"])
        == ["REFUSED unknown-symbol", "REFUSED unknown-symbol", "REFUSED bad-id", "REFUSED bad-id"]
      expect since.was_logged(`message="LIST ACME a/b"`)
    }

    _ = send("cat", "WATCH ACME\n")
    wait_for_the_close(window_start)
    expect send("cat", "").contains("phase=closed")
    move_clock(each(0s, 0s - 1h))
    expect send("ann", "FILL ACME b1\n") == "OK FILL ACME b1 BUY filled=0 left=100 price=none\n"
    expect replies("bob", ["TRADED ACME", "LIST ACME"])
      == ["OK TRADED ACME bought=0 sold=0 price=none", "OK LIST ACME count=0 more=0"]
  })
}

// Bob bids for 50 shares between Ann's earlier and later bids, and Cat offers 120. Returns all that
// Bob is told of his order in the window, and then all that he's told after the close.
fn bob_is_told_behind(earlier: [Str], later: [Str]) -> Text {
  var told = ""
  with_three_brokers(window_start => {
    expect_accepted("ann", earlier)
    expect_accepted("bob", ["NEW ACME b BUY 50 10"])
    expect_accepted("ann", later)
    expect_accepted("cat", ["NEW ACME s SELL 120 10"])
    for time_in_window in [0s, 1m] {
      wait_until(window_start + time_in_window)
      told.add(
        send("bob", "ORDER ACME b\nLIST ACME\nFILL ACME b\nFILL ACME x\nTRADED ACME\n") + "|"
      )
    }
  })

  told
}

test "only a fill shows the shares that stood ahead, and not how they were split" with scenarios {
  whole = in_own_run(() => bob_is_told_behind(["NEW ACME x BUY 100 10"], ["NEW ACME y BUY 9 10"]))
  split = in_own_run(() => {
    earlier = ["NEW ACME b BUY 30 10", "NEW ACME z BUY 70 10"]
    bob_is_told_behind(earlier, ["NEW ACME v BUY 4 10", "NEW ACME w BUY 5 10"])
  })

  expect whole == split and whole.contains("filled=20 left=30")

  nearer = bob_is_told_behind(["NEW ACME y BUY 9 10"], ["NEW ACME x BUY 100 10"])
  expect nearer.cut('|').0 == whole.cut('|').0 and nearer.contains("filled=50 left=0")
}

// Each caller bids for a share, and at once asks for its fill. The offer is enough for them all.
test "a fill that races the close is refused or final, and agrees with the figures" with scenarios {
  with_callers(instant_window, window_start => {
    expect_accepted("bob", ["NEW ACME s SELL 100 10", "NEW ACME b BUY 1 10"])
    answers =
      race_the_close(window_start, callers, at => ["NEW ACME {at} BUY 1 10", "FILL ACME {at}"])

    for at, answer in answers {
      final = replies(callers[at], ["FILL ACME {at}"])[0]
      if answer[0] == "REFUSED closed" {
        expect answer[1] == "REFUSED unknown-order" and final == answer[1]
      } else {
        expect final == "OK FILL ACME {at} BUY filled=1 left=0 price=10.00"
        expect answer[1] == final or answer[1] == "REFUSED not-closed"
      }
    }

    matched = 1 + answers.count(answer => answer[0] != "REFUSED closed")
    expect published("bob", "ACME").contains(" matched={matched} ")
    expect replies("bob", ["FILL ACME s"])
      == ["OK FILL ACME s SELL filled={matched} left={100 - matched} price=10.00"]
  })
}

test "CANCELALL takes both sides in one update, and leaves other brokers and symbols alone"
    with scenarios {
  with_three_brokers(_ => {
    expect_accepted("ann", [
      "NEW ACME b1 BUY 100 10.00",
      "NEW ACME s1 SELL 30 9.95",
      "NEW BOLT b1 BUY 10 2.50",
    ])
    expect_accepted("bob", ["NEW ACME b1 BUY 40 10.00", "NEW ACME s1 SELL 50 10.00"])
    expect replies("cat", ["WATCH ACME"])
      == ["OK WATCH ACME", "INDICATIVE ACME phase=pre-open price=10.00 matched=80 imbalance=60"]

    expect send("ann", "CANCELALL ACME\n") == "OK CANCELALL ACME canceled=2\n"
    expect send("cat", "")
      == "INDICATIVE ACME phase=pre-open price=10.00 matched=40 imbalance=-10\n"
    expect replies("ann", ["LIST ACME", "ORDER BOLT b1"])
      == ["OK LIST ACME count=0 more=0", "OK ORDER BOLT b1 BUY 10 2.50"]
    expect replies("bob", ["LIST ACME"])
      == ["OK LIST ACME count=2 more=0", "ITEM ACME b1 BUY 40 10.00", "ITEM ACME s1 SELL 50 10.00"]
  })
}

test "CANCELALL with no orders is acknowledged, and watchers are sent nothing" with scenarios {
  with_three_brokers(window_start => {
    expect_accepted("bob", ["NEW ACME b1 BUY 40 10.00"])
    if each(false, true) { wait_until(window_start) }
    _ = replies("cat", ["WATCH ACME"])
    expect send("ann", "CANCELALL ACME\n") == "OK CANCELALL ACME canceled=0\n"
    expect send("cat", "") == ""
  })
}

test "CANCELALL takes another connection's orders, and an id that's used again goes last"
    with scenarios {
  with_three_brokers(window_start => {
    for broker in ["ann", "bob"] { expect_accepted(broker, ["NEW ACME b1 BUY 100 10.00"]) }
    expect_accepted("cat", ["NEW ACME s1 SELL 150 10.00"])
    log_in("ann-2")
    expect send("ann-2", "CANCELALL ACME\n") == "OK CANCELALL ACME canceled=1\n"
    expect_accepted("ann", ["NEW ACME b1 BUY 100 10.00"])
    wait_for_the_close(window_start)

    expect send("bob", "FILL ACME b1\n") == "OK FILL ACME b1 BUY filled=100 left=0 price=10.00\n"
    expect send("ann", "FILL ACME b1\n") == "OK FILL ACME b1 BUY filled=50 left=50 price=10.00\n"
  })
}

test "a CANCELALL that's malformed or late is refused and logged" with scenarios {
  with_three_brokers(window_start => {
    expect_accepted("ann", ["NEW ACME b1 BUY 100 10.00"])
    expect_accepted("bob", ["NEW ACME s1 SELL 60 10.00"])
    expect_logged_refusal("ann", "CANCELALL", "bad-message")
    expect_logged_refusal("ann", "CANCELALL ACME b1", "bad-message")
    expect_logged_refusal("ann", "CANCELALL NOPE", "unknown-symbol")

    wait_for_the_close(window_start)
    for broker in ["ann", "cat"] { expect_logged_refusal(broker, "CANCELALL ACME", "closed") }
    expect send("ann", "FILL ACME b1\n") == "OK FILL ACME b1 BUY filled=60 left=40 price=10.00\n"
  })
}

test "a CANCELALL that races other changes has the results of some order" with scenarios {
  trades: List<Trades> = [
    [penny(0, :buy(4, 3)), penny(1, :sell(2, 3)), penny(0, :cancel_all), penny(1, :buy(1, 3))],
    [penny(2, :sell(1, 2)), penny(0, :cancel_all), penny(0, :buy(2, 4)), penny(1, :cancel)],
    [penny(0, :sell(3, 3)), penny(1, :buy(3, 3)), penny(0, :cancel_all), penny(1, :cancel_all)],
  ]

  simulate_race(trades, each(false, true))
}

// Ann's 40 orders balance, so the window lets them go. Both of her connections cancel them, while
// Bob watches.
test "CANCELALLs that race each other and the close take all the orders once, or none"
    with scenarios {
  with_callers(instant_window, window_start => {
    orders = List.filled_by(20, n => "NEW ACME b{n} BUY 1 10\nNEW ACME s{n} SELL 1 10\n")
    expect send("ann", orders.join("")).count("OK NEW") == 40
    _ = replies("bob", ["NEW ACME b BUY 5 10", "NEW ACME s SELL 5 10", "WATCH ACME"])

    answers = race_the_close(window_start, ["ann", "ann-2"], _ => ["CANCELALL ACME"])
      .map(lines => lines.join("\n"))
    have_gone = answers != ["REFUSED closed", "REFUSED closed"]
    if have_gone {
      expect answers.sorted() == ["OK CANCELALL ACME canceled=0", "OK CANCELALL ACME canceled=40"]
        or answers.sorted() == ["OK CANCELALL ACME canceled=40", "REFUSED closed"]
    }

    expect listed("ann", "LIST ACME").1.size == if have_gone { 0 } else { 40 }
    updates = send("bob", "").lines()
    figures = "price=10.00 matched={if have_gone { 5 } else { 25 }} imbalance=0"
    expect updates.last() == "INDICATIVE ACME phase=closed {figures}"
    expect updates.all(
      update => update.ends_with(figures) or update.ends_with("matched=25 imbalance=0")
    )
  })
}
