// WATCH, UNWATCH and the INDICATIVE lines.
import server/scenarios { move_clock, wait }
import ./helpers {
  expect_accepted, log_in, long_window, replies, send, with_server, with_three_brokers,
}

test "a watcher is sent the figures at once, and again whenever they move" with scenarios {
  with_server(_ => {
    log_in("ann")
    log_in("bob")
    expect replies("bob", ["WATCH NOPE", "WATCH ACME"]) == [
      "REFUSED unknown-symbol",
      "OK WATCH ACME",
      "INDICATIVE ACME phase=pre-open price=none matched=0 imbalance=0",
    ]

    _ = replies("ann", ["NEW ACME a1 BUY 60 10.05", "NEW BOLT a1 BUY 1 2", "NEW BOLT a2 SELL 1 2"])
    expect send("bob", "") == ""
    expect replies("bob", ["NEW ACME b1 SELL 100 10.02"])
      == ["OK NEW ACME b1", "INDICATIVE ACME phase=pre-open price=10.02 matched=60 imbalance=-40"]

    _ = send("ann", "AMEND ACME a1 130 10.05\n")
    expect send("bob", "")
      == "INDICATIVE ACME phase=pre-open price=10.02 matched=100 imbalance=30\n"

    expect send("bob", "UNWATCH ACME\n") == "OK UNWATCH ACME\n"
    _ = send("ann", "CANCEL ACME a1\n")
    expect send("bob", "") == ""
  })
}

test "a second WATCH repeats the figures, but doesn't watch them twice" with scenarios {
  with_three_brokers(_ => {
    for _ in 0..2 {
      expect replies("cat", ["WATCH ACME"])
        == ["OK WATCH ACME", "INDICATIVE ACME phase=pre-open price=none matched=0 imbalance=0"]
    }

    expect_accepted("ann", ["NEW ACME b BUY 5 10", "NEW ACME s SELL 5 10"])
    expect send("cat", "") == "INDICATIVE ACME phase=pre-open price=10.00 matched=5 imbalance=0\n"

    expect send("cat", "UNWATCH ACME\n") == "OK UNWATCH ACME\n"
    expect_accepted("ann", ["CANCEL ACME s"])
    expect send("cat", "") == ""
  })
}

test "a quiet watcher is told of the window, and then of the opening figures" with scenarios {
  with_server(_ => {
    log_in("ann")
    _ = replies("ann", ["NEW BOLT b BUY 5 2.60", "NEW BOLT s SELL 5 2.40", "WATCH BOLT"])
    wait(13m)
    expect send("ann", "").lines() == [
      "INDICATIVE BOLT phase=random-window price=2.50 matched=5 imbalance=0",
      "INDICATIVE BOLT phase=closed price=2.50 matched=5 imbalance=0",
    ]
  })
}

test "a watcher that's quiet for days sees the close, even if the clock jumps" with scenarios {
  Random.below.answer_next(100h.micros())
  with_server(long_window, _ => {
    log_in("ann")
    _ = send("ann", "WATCH BOLT\n")
    wait(72h)
    expect send("ann", "")
      == "INDICATIVE BOLT phase=random-window price=none matched=0 imbalance=0\n"

    move_clock(30h)
    wait(1s)
    expect send("ann", "") == "INDICATIVE BOLT phase=closed price=none matched=0 imbalance=0\n"
  })
}

test "a watcher that stops reading delays nobody, and then skips to the latest" with scenarios {
  with_server(_ => {
    log_in("ann")
    log_in("bob")
    _ = replies("bob", ["NEW ACME s SELL 5000 10", "WATCH ACME"])
    for round in 0..20 {
      orders = List.filled_by(100, n => "NEW ACME {round}-{n} BUY 1 10\n")
      expect send("ann", orders.join("")).count("OK NEW") == 100
    }

    updates = send("bob", "").lines()
    expect updates.size < 2000
    expect updates.last()
      == "INDICATIVE ACME phase=pre-open price=10.00 matched=2000 imbalance=-3000"
  })
}
