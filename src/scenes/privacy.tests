// A broker can't reach another's orders, or learn more of them than their totals.
import tasks
import server/scenarios { close }
import ./helpers {
  callers, expect_accepted, in_own_run, log_in, replies, send, wait_until, with_callers,
  with_server, with_three_brokers,
}

test "an order belongs to its broker, and outlives the connection" with scenarios {
  with_server(_ => {
    log_in("ann")
    expect send("ann", "NEW ACME a1 BUY 100 10.00\nAMEND ACME a1 5 1") == "OK NEW ACME a1\n"
    close("ann")  // The amendment had no line ending, so it may have been cut off.

    log_in("bob")
    refusals = replies("bob", ["ORDER ACME a1", "AMEND ACME a1 1 1", "CANCEL ACME a1"])
    expect refusals == List.filled(3, "REFUSED unknown-order")

    log_in("ann-2")
    expect send("ann-2", "ORDER ACME a1\n") == "OK ORDER ACME a1 BUY 100 10.00\n"
  })
}

test "brokers that look up the same id at once each get their own order" with scenarios {
  with_callers(_ => {
    _ = replies("ann", ["NEW ACME x BUY 1 10", "NEW BOLT x BUY 2 10"])
    _ = replies("bob", ["NEW ACME x BUY 3 10", "NEW BOLT x BUY 4 10"])
    answers = simulate(only: [], () => tasks.map(callers, name => replies(name, [
      "ORDER ACME x", "ORDER BOLT x",
    ])))
    anns: List<Text> = ["OK ORDER ACME x BUY 1 10.00", "OK ORDER BOLT x BUY 2 10.00"]
    expect answers == [anns, anns, ["OK ORDER ACME x BUY 3 10.00", "OK ORDER BOLT x BUY 4 10.00"]]
  })
}

// Returns all that Bob is sent when he tries Ann's ids in each phase, after she has entered these.
fn bob_is_told(anns_orders: [Str]) -> Text {
  var told = ""
  Random.below.answer_next(1m.micros())
  with_server(window_start => {
    log_in("ann")
    expect replies("ann", anns_orders).all(reply => reply.starts_with("OK NEW"))
    log_in("bob")
    told.add(send("bob", "WATCH ACME\n"))
    for time_in_window in [0s - 1m, 0s, 1m] {
      wait_until(window_start + time_in_window)
      for id in ["x", "y"] {
        told.add(send("bob", "ORDER ACME {id}\nAMEND ACME {id} 1 10\nCANCEL ACME {id}\n"))
        told.add(send("bob", "NEW ACME {id} SELL 7 10\nCANCEL ACME {id}\n"))
        told.add(send("bob", "FILL ACME {id}\nLIST ACME\nTRADED ACME\n"))
      }

      told.add(send("bob", "CANCELALL ACME\n"))
    }
  })

  told
}

test "a broker is told the same however another's shares are split into orders" with scenarios {
  told = in_own_run(() => bob_is_told(["NEW ACME x BUY 100 10"]))
  expect bob_is_told(["NEW ACME y BUY 30 10", "NEW ACME z BUY 70 10"]) == told
  for part in ["OK CANCEL", "REFUSED unknown-order", "REFUSED widens", "firm", "REFUSED closed"] {
    expect told.contains(part)
  }
}

// Bob bids for 50 shares between Ann's earlier and later bids, and Cat offers 120. Returns all that
// Bob is told of his order in the window, and then all that he's told after the close.
fn bob_is_told_behind(earlier: [Str], later: [Str]) -> Text {
  var told = ""
  with_three_brokers(window_start => {
    expect_accepted("ann", earlier)
    expect_accepted("bob", ["NEW ACME b BUY 50 10"])
    expect_accepted("ann", later)
    expect_accepted("cat", ["NEW ACME s SELL 120 10"])
    for time_in_window in [0s, 1m] {
      wait_until(window_start + time_in_window)
      told.add(
        send("bob", "ORDER ACME b\nLIST ACME\nFILL ACME b\nFILL ACME x\nTRADED ACME\n") + "|"
      )
    }
  })

  told
}

test "only a fill shows the shares that stood ahead, and not how they were split" with scenarios {
  whole = in_own_run(() => bob_is_told_behind(["NEW ACME x BUY 100 10"], ["NEW ACME y BUY 9 10"]))
  split = in_own_run(() => {
    earlier = ["NEW ACME b BUY 30 10", "NEW ACME z BUY 70 10"]
    bob_is_told_behind(earlier, ["NEW ACME v BUY 4 10", "NEW ACME w BUY 5 10"])
  })

  expect whole == split and whole.contains("filled=20 left=30")

  nearer = bob_is_told_behind(["NEW ACME y BUY 9 10"], ["NEW ACME x BUY 100 10"])
  expect nearer.cut('|').0 == whole.cut('|').0 and nearer.contains("filled=50 left=0")
}
