// CANCELALL. How the window judges it is in window.tests.
import server/scenarios
import ./helpers {
  expect_accepted, expect_logged_refusal, instant_window, listed, log_in, race_the_close, replies,
  send, wait_for_the_close, wait_until, with_callers, with_three_brokers,
}

test "CANCELALL takes both sides in one update, and leaves other brokers and symbols alone"
    with scenarios {
  with_three_brokers(_ => {
    expect_accepted("ann", [
      "NEW ACME b1 BUY 100 10.00",
      "NEW ACME s1 SELL 30 9.95",
      "NEW BOLT b1 BUY 10 2.50",
    ])
    expect_accepted("bob", ["NEW ACME b1 BUY 40 10.00", "NEW ACME s1 SELL 50 10.00"])
    expect replies("cat", ["WATCH ACME"])
      == ["OK WATCH ACME", "INDICATIVE ACME phase=pre-open price=10.00 matched=80 imbalance=60"]

    expect send("ann", "CANCELALL ACME\n") == "OK CANCELALL ACME canceled=2\n"
    expect send("cat", "")
      == "INDICATIVE ACME phase=pre-open price=10.00 matched=40 imbalance=-10\n"
    expect replies("ann", ["LIST ACME", "ORDER BOLT b1"])
      == ["OK LIST ACME count=0 more=0", "OK ORDER BOLT b1 BUY 10 2.50"]
    expect replies("bob", ["LIST ACME"])
      == ["OK LIST ACME count=2 more=0", "ITEM ACME b1 BUY 40 10.00", "ITEM ACME s1 SELL 50 10.00"]
  })
}

test "CANCELALL with no orders is acknowledged, and watchers are sent nothing" with scenarios {
  with_three_brokers(window_start => {
    expect_accepted("bob", ["NEW ACME b1 BUY 40 10.00"])
    if each(false, true) { wait_until(window_start) }
    _ = replies("cat", ["WATCH ACME"])
    expect send("ann", "CANCELALL ACME\n") == "OK CANCELALL ACME canceled=0\n"
    expect send("cat", "") == ""
  })
}

test "CANCELALL takes another connection's orders, and an id that's used again goes last"
    with scenarios {
  with_three_brokers(window_start => {
    for broker in ["ann", "bob"] { expect_accepted(broker, ["NEW ACME b1 BUY 100 10.00"]) }
    expect_accepted("cat", ["NEW ACME s1 SELL 150 10.00"])
    log_in("ann-2")
    expect send("ann-2", "CANCELALL ACME\n") == "OK CANCELALL ACME canceled=1\n"
    expect_accepted("ann", ["NEW ACME b1 BUY 100 10.00"])
    wait_for_the_close(window_start)

    expect send("bob", "FILL ACME b1\n") == "OK FILL ACME b1 BUY filled=100 left=0 price=10.00\n"
    expect send("ann", "FILL ACME b1\n") == "OK FILL ACME b1 BUY filled=50 left=50 price=10.00\n"
  })
}

test "a CANCELALL that's malformed or late is refused and logged" with scenarios {
  with_three_brokers(window_start => {
    expect_accepted("ann", ["NEW ACME b1 BUY 100 10.00"])
    expect_accepted("bob", ["NEW ACME s1 SELL 60 10.00"])
    expect_logged_refusal("ann", "CANCELALL", "bad-message")
    expect_logged_refusal("ann", "CANCELALL ACME b1", "bad-message")
    expect_logged_refusal("ann", "CANCELALL NOPE", "unknown-symbol")

    wait_for_the_close(window_start)
    for broker in ["ann", "cat"] { expect_logged_refusal(broker, "CANCELALL ACME", "closed") }
    expect send("ann", "FILL ACME b1\n") == "OK FILL ACME b1 BUY filled=60 left=40 price=10.00\n"
  })
}

// Ann's 40 orders balance, so the window lets them go. Both of her connections cancel them, while
// Bob watches.
test "CANCELALLs that race each other and the close take all the orders once, or none"
    with scenarios {
  with_callers(instant_window, window_start => {
    orders = List.filled_by(20, n => "NEW ACME b{n} BUY 1 10\nNEW ACME s{n} SELL 1 10\n")
    expect send("ann", orders.join("")).count("OK NEW") == 40
    _ = replies("bob", ["NEW ACME b BUY 5 10", "NEW ACME s SELL 5 10", "WATCH ACME"])

    answers = race_the_close(window_start, ["ann", "ann-2"], _ => ["CANCELALL ACME"])
      .map(lines => lines.join("\n"))
    have_gone = answers != ["REFUSED closed", "REFUSED closed"]
    if have_gone {
      expect answers.sorted() == ["OK CANCELALL ACME canceled=0", "OK CANCELALL ACME canceled=40"]
        or answers.sorted() == ["OK CANCELALL ACME canceled=40", "REFUSED closed"]
    }

    expect listed("ann", "LIST ACME").1.size == if have_gone { 0 } else { 40 }
    updates = send("bob", "").lines()
    figures = "price=10.00 matched={if have_gone { 5 } else { 25 }} imbalance=0"
    expect updates.last() == "INDICATIVE ACME phase=closed {figures}"
    expect updates.all(
      update => update.ends_with(figures) or update.ends_with("matched=25 imbalance=0")
    )
  })
}
