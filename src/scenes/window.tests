// The window's rules: the imbalance, firm orders and the last match.
import tasks
import server/scenarios { checkpoint, move_clock, wait }
import ./helpers {
  callers, expect_accepted, expect_logged_refusal, in_window_with_bid, listed, log_in, long_window,
  published, replies, send, wait_for_the_close, wait_until, with_callers, with_server,
  with_three_brokers,
}

test "from the start of the window, a cancel that widens the imbalance is refused" with scenarios {
  with_server(long_window, window_start => {
    log_in("ann")
    _ = replies("ann", [
      "NEW ACME b BUY 100 10",
      "NEW ACME s1 SELL 60 10",
      "NEW ACME s2 SELL 10 10",
    ])
    wait_until(window_start - 1s)
    expect replies("ann", ["CANCEL ACME s2", "NEW ACME s2 SELL 10 10"])
      == ["OK CANCEL ACME s2", "OK NEW ACME s2"]

    wait_until(window_start)
    since = checkpoint()
    expect send("ann", "CANCEL ACME s2\n")
      == "REFUSED widens-imbalance the imbalance would grow from 30 to 40 shares\n"
    expect since.was_logged("from 30 to 40 shares")
    expect send("ann", "AMEND ACME b 80 10\n") == "OK AMEND ACME b\n"
  })
}

test "a refused amendment gives the imbalance at the price that it would have led to"
    with scenarios {
  with_three_brokers(window_start => {
    expect_accepted("ann", ["NEW ACME b1 BUY 100 10.00"])
    expect_accepted("bob", ["NEW ACME s1 SELL 60 10.00"])
    expect_accepted("cat", ["NEW ACME s1 SELL 7777 12.00"])
    wait_until(window_start)

    expect send("ann", "AMEND ACME b1 100 12.00\n")
      == "REFUSED widens-imbalance the imbalance would grow from 40 to 7737 shares\n"
    expect send("ann", "ORDER ACME b1\n") == "OK ORDER ACME b1 BUY 100 10.00\n"
  })
}

test "a broker can move the price in the window and back, if no step leaves more over"
    with scenarios {
  in_window_with_bid(["NEW ACME s1 SELL 100 10.00"], _ => {
    expect_accepted("bob", ["NEW ACME s2 SELL 1000 20.00", "NEW ACME b2 BUY 1100 20.00"])
    expect published("cat", "ACME") == "price=20.00 matched=1100 imbalance=0"
    expect_accepted("bob", ["CANCEL ACME b2"])
    expect published("cat", "ACME") == "price=10.00 matched=100 imbalance=0"
  })
}

// 40 shares are bid and 60 offered, so each cancel is harmless alone, but not after another.
test "cancels that race in the window can't widen the imbalance together" with scenarios {
  with_callers(_ => {
    _ = replies("bob", ["NEW ACME bid BUY 40 10"])
    for name in callers { _ = replies(name, ["NEW ACME {name} SELL 20 10"]) }
    wait(10m)  // Entered in the window, two of the offers would be firm.
    answers =
      simulate(only: [], () => tasks.map(callers, name => send(name, "CANCEL ACME {name}\n")))
    refusal = "REFUSED widens-imbalance the imbalance would grow from 0 to 20 shares\n"
    expect answers.count(answer => answer.starts_with("OK CANCEL")) == 1
    expect answers.count(answer => answer == refusal) == 2
  })
}

test "an order is firm only if it's entered in the window and leaves more over" with scenarios {
  in_window_with_bid(["NEW ACME s1 SELL 70 10.00"], _ => {
    expect send("bob", "NEW ACME s2 SELL 60 10.00\n") == "OK NEW ACME s2\n"
    expect published("ann", "ACME") == "price=10.00 matched=100 imbalance=-30"
    expect send("bob", "CANCEL ACME s1\n")
      == "REFUSED widens-imbalance the imbalance would grow from 30 to 40 shares\n"
    expect replies("bob", ["CANCEL ACME s2", "NEW ACME s2 SELL 61 10.00", "ORDER ACME s1"])
      == ["OK CANCEL ACME s2", "OK NEW ACME s2 firm", "OK ORDER ACME s1 SELL 70 10.00"]
  })
}

test "an order that makes the first match is firm, even once it wouldn't trade" with scenarios {
  in_window_with_bid([], _ => {
    expect replies("bob", ["NEW ACME s1 SELL 500 10.50", "CANCEL ACME s1"])
      == ["OK NEW ACME s1", "OK CANCEL ACME s1"]
    expect replies("bob", ["NEW ACME s1 SELL 60 10.00", "NEW ACME s1 SELL 1 10.00"])
      == ["OK NEW ACME s1 firm", "REFUSED duplicate-order"]

    expect send("cat", "NEW ACME c1 SELL 100 9.90\n") == "OK NEW ACME c1\n"
    expect published("ann", "ACME") == "price=9.99 matched=100 imbalance=0"
    expect replies("bob", ["CANCEL ACME s1"]) == ["REFUSED firm-order"]

    move_clock(1m)  // past the close
    expect replies("bob", ["CANCEL ACME s1", "ORDER ACME s1"])
      == ["REFUSED closed", "OK ORDER ACME s1 SELL 60 10.00 firm"]
  })
}

test "a seller can't withdraw in the window by offering more first" with scenarios {
  in_window_with_bid(["NEW ACME s1 SELL 100 10.00"], _ => {
    expect replies("bob", ["CANCEL ACME s1", "NEW ACME s2 SELL 1000 10.00", "CANCEL ACME s1"])
      == ["REFUSED last-match", "OK NEW ACME s2 firm", "OK CANCEL ACME s1"]

    refusal = "REFUSED firm-order "
      + "that order widened the imbalance in the window, so it can't be changed\n"
    expect send("bob", "CANCEL ACME s2\n") == refusal
    expect send("bob", "AMEND ACME s2 100 10.00\n") == refusal
    expect send("bob", "AMEND ACME s2 1000 10.00\n") == refusal
    expect send("bob", "ORDER ACME s2\n") == "OK ORDER ACME s2 SELL 1000 10.00 firm\n"
    expect replies("ann", ["CANCEL ACME s2"]) == ["REFUSED unknown-order"]
    expect published("ann", "ACME") == "price=10.00 matched=100 imbalance=-900"
  })
}

test "the only seller can't leave in the window, even by outbidding the buyer" with scenarios {
  in_window_with_bid(["NEW ACME s1 SELL 100 10.00"], window_start => {
    for line in ["CANCEL ACME s1", "AMEND ACME s1 100 10.01", "CANCELALL ACME"] {
      expect_logged_refusal("bob", line, "last-match")
    }

    expect send("bob", "NEW ACME x BUY 100 10.01\n") == "OK NEW ACME x\n"
    expect send("bob", "CANCELALL ACME\n")
      == "REFUSED last-match that would leave no shares matched\n"
    expect_accepted("bob", ["CANCEL ACME x"])

    wait_for_the_close(window_start)
    expect send("ann", "FILL ACME b1\n") == "OK FILL ACME b1 BUY filled=100 left=0 price=10.00\n"
    expect replies("bob", ["CANCEL ACME s1"]) == ["REFUSED closed"]
  })
}

test "the only seller can't leave in the window by moving the price first" with scenarios {
  in_window_with_bid(["NEW ACME s1 SELL 60 10.00"], _ => {
    expect_accepted("bob", [
      "NEW ACME x BUY 100 10.01",
      "AMEND ACME s1 60 10.01",
      "AMEND ACME x 20 10.01",
    ])
    expect replies("bob", ["CANCEL ACME s1", "CANCEL ACME x"])
      == List.filled(2, "REFUSED last-match")
    expect published("ann", "ACME") == "price=10.01 matched=20 imbalance=-40"
  })
}

test "a seller with shares to spare can leave in the window only once there's another"
    with scenarios {
  offer = "NEW ACME s1 SELL 200 10.00"
  in_window_with_bid([offer, "CANCEL ACME s1", offer], _ => {
    expect replies("bob", ["CANCEL ACME s1"]) == ["REFUSED last-match"]
    expect send("cat", "NEW ACME c1 SELL 100 10.00\n") == "OK NEW ACME c1 firm\n"
    expect_accepted("bob", ["CANCEL ACME s1"])
    expect replies("cat", ["CANCEL ACME c1", "CANCELALL ACME"])
      == List.filled(2, "REFUSED firm-order")
    expect send("ann", "AMEND ACME b1 50 10.00\n")
      == "REFUSED widens-imbalance the imbalance would grow from 0 to 50 shares\n"
    expect replies("ann", ["CANCEL ACME b1"]) == ["REFUSED last-match"]
  })
}

test "in the window, CANCELALL takes orders that wouldn't trade" with scenarios {
  with_three_brokers(window_start => {
    expect_accepted("bob", ["NEW ACME b1 BUY 100 10.00"])
    expect_accepted("cat", ["NEW ACME s1 SELL 60 10.00"])
    expect_accepted("ann", ["NEW ACME b1 BUY 10 9.00", "NEW ACME s1 SELL 10 11.00"])
    wait_until(window_start)
    expect send("ann", "CANCELALL ACME\n") == "OK CANCELALL ACME canceled=2\n"

    wait_for_the_close(window_start)
    expect published("ann", "ACME") == "price=10.00 matched=60 imbalance=40"
  })
}

test "CANCELALL is no way around the window's rules, and a refused one cancels nothing"
    with scenarios {
  in_window_with_bid(["NEW ACME s1 SELL 60 10.00"], _ => {
    expect replies("bob", ["NEW ACME far SELL 5 11.00"]) == ["OK NEW ACME far"]
    expect replies("bob", ["CANCELALL ACME"]) == ["REFUSED last-match"]
    expect replies("ann", ["NEW ACME b2 BUY 10 10.00"]) == ["OK NEW ACME b2 firm"]
    expect_logged_refusal("ann", "CANCELALL ACME", "firm-order")

    expect listed("ann", "LIST ACME").1 == ["b1", "b2"]
    expect listed("bob", "LIST ACME").1 == ["far", "s1"]
    expect published("ann", "ACME") == "price=10.00 matched=60 imbalance=50"

    expect_accepted("ann", ["NEW ACME s1 SELL 1 10.00"])
    expect send("bob", "CANCELALL ACME\n")
      == "REFUSED widens-imbalance the imbalance would grow from 49 to 109 shares\n"

    move_clock(1m)  // past the close
    expect replies("ann", ["CANCELALL ACME"]) == ["REFUSED closed"]
  })
}
