// Which orders trade at the close, and what FILL and TRADED say of them.
import server/scenarios { checkpoint, move_clock }
import ./helpers {
  callers, expect_accepted, instant_window, published, race_the_close, replies, send,
  wait_for_the_close, wait_until, with_callers, with_three_brokers,
}

test "the better limit is filled first, and then the earlier order" with scenarios {
  with_three_brokers(window_start => {
    expect_accepted("ann", ["NEW ACME b1 BUY 100 10.00"])
    expect_accepted("bob", ["NEW ACME b1 BUY 100 10.00"])
    expect_accepted("cat", ["NEW ACME b1 BUY 50 10.05", "NEW ACME s1 SELL 180 9.95"])
    expect_accepted("ann", ["NEW ACME s2 SELL 40 10.10"])
    wait_for_the_close(window_start)

    expect published("ann", "ACME") == "price=10.00 matched=180 imbalance=70"
    expect replies("bob", ["FILL ACME b1", "FILL ACME s1", "ORDER ACME b1"]) == [
      "OK FILL ACME b1 BUY filled=30 left=70 price=10.00",
      "REFUSED unknown-order",
      "OK ORDER ACME b1 BUY 100 10.00",
    ]
    expect replies("ann", ["FILL ACME b1", "FILL ACME s2"]) == [
      "OK FILL ACME b1 BUY filled=100 left=0 price=10.00",
      "OK FILL ACME s2 SELL filled=0 left=40 price=10.00",
    ]
    expect send("cat", "TRADED ACME\n") == "OK TRADED ACME bought=50 sold=180 price=10.00\n"
  })
}

test "an amendment loses its place only by a new price or more shares" with scenarios {
  with_three_brokers(window_start => {
    for id in ["a", "b", "c", "d"] { expect_accepted("ann", ["NEW ACME {id} BUY 100 10.00"]) }
    expect_accepted("ann", [
      "AMEND ACME a 150 10.00",
      "AMEND ACME b 100 10.01",
      "AMEND ACME b 100 10.00",
      "AMEND ACME c 80 10.00",
      "AMEND ACME d 100 10.00",
    ])
    expect_accepted("bob", ["NEW ACME s1 SELL 200 10.00"])
    wait_for_the_close(window_start)

    expect replies("ann", ["FILL ACME c", "FILL ACME d", "FILL ACME a", "FILL ACME b"]) == [
      "OK FILL ACME c BUY filled=80 left=0 price=10.00",
      "OK FILL ACME d BUY filled=100 left=0 price=10.00",
      "OK FILL ACME a BUY filled=20 left=130 price=10.00",
      "OK FILL ACME b BUY filled=0 left=100 price=10.00",
    ]
  })
}

test "an id that's used again is a new order, and a broker can trade on both sides" with scenarios {
  with_three_brokers(window_start => {
    expect_accepted("bob", ["NEW ACME s1 SELL 100 9.90"])
    expect_accepted("cat", ["NEW ACME s1 SELL 100 9.90"])
    expect_accepted("bob", ["CANCEL ACME s1", "NEW ACME s1 SELL 100 9.90"])
    expect_accepted("ann", ["NEW ACME s1 SELL 20 9.80", "NEW ACME b1 BUY 150 10.00"])
    wait_for_the_close(window_start)

    expect send("cat", "FILL ACME s1\n") == "OK FILL ACME s1 SELL filled=100 left=0 price=10.00\n"
    expect send("bob", "FILL ACME s1\n") == "OK FILL ACME s1 SELL filled=30 left=70 price=10.00\n"
    expect send("ann", "TRADED ACME\n") == "OK TRADED ACME bought=150 sold=20 price=10.00\n"
  })
}

test "neither a refused amendment nor being firm changes an order's place" with scenarios {
  with_three_brokers(window_start => {
    expect_accepted("ann", ["NEW ACME b1 BUY 100 10.00"])
    expect_accepted("bob", ["NEW ACME b1 BUY 100 10.00"])
    expect_accepted("cat", ["NEW ACME s1 SELL 150 10.00"])
    wait_until(window_start)

    expect replies("ann", ["AMEND ACME b1 120 10.00"]) == ["REFUSED widens-imbalance"]
    expect replies("bob", ["NEW ACME b2 BUY 10 10.00"]) == ["OK NEW ACME b2 firm"]
    expect replies("cat", ["NEW ACME b9 BUY 30 10.02"]) == ["OK NEW ACME b9 firm"]
    expect replies("bob", ["LIST ACME"]) == [
      "OK LIST ACME count=2 more=0",
      "ITEM ACME b1 BUY 100 10.00",
      "ITEM ACME b2 BUY 10 10.00 firm",
    ]

    wait_for_the_close(window_start)
    expect replies("bob", ["LIST ACME"]) == [
      "OK LIST ACME count=2 more=0",
      "ITEM ACME b1 BUY 100 10.00 filled=20",
      "ITEM ACME b2 BUY 10 10.00 filled=0 firm",
    ]
    expect send("cat", "FILL ACME b9\n") == "OK FILL ACME b9 BUY filled=30 left=0 price=10.00\n"
    expect send("ann", "FILL ACME b1\n") == "OK FILL ACME b1 BUY filled=100 left=0 price=10.00\n"
  })
}

test "fills are refused until the close, and given from then on, even with no match"
    with scenarios {
  with_three_brokers(window_start => {
    expect_accepted("ann", ["NEW ACME b1 BUY 100 9.00"])
    for time_in_window in [0s - 1m, 0s] {
      wait_until(window_start + time_in_window)
      since = checkpoint()
      for line in ["FILL ACME b1", "FILL ACME zz", "TRADED ACME"] {
        expect send("ann", "{line}\n") == "REFUSED not-closed the auction hasn't closed yet\n"
        expect since.was_logged(`message="` + line + `"`)
      }

      expect replies("ann", ["FILL NOPE b1", "TRADED NOPE", "FILL ACME a/b", "LIST ACME a/b"])
        == ["REFUSED unknown-symbol", "REFUSED unknown-symbol", "REFUSED bad-id", "REFUSED bad-id"]
      expect since.was_logged(`message="LIST ACME a/b"`)
    }

    _ = send("cat", "WATCH ACME\n")
    wait_for_the_close(window_start)
    expect send("cat", "").contains("phase=closed")
    move_clock(each(0s, 0s - 1h))
    expect send("ann", "FILL ACME b1\n") == "OK FILL ACME b1 BUY filled=0 left=100 price=none\n"
    expect replies("bob", ["TRADED ACME", "LIST ACME"])
      == ["OK TRADED ACME bought=0 sold=0 price=none", "OK LIST ACME count=0 more=0"]
  })
}

// Each caller bids for a share, and at once asks for its fill. The offer is enough for them all.
test "a fill that races the close is refused or final, and agrees with the figures" with scenarios {
  with_callers(instant_window, window_start => {
    expect_accepted("bob", ["NEW ACME s SELL 100 10", "NEW ACME b BUY 1 10"])
    answers =
      race_the_close(window_start, callers, at => ["NEW ACME {at} BUY 1 10", "FILL ACME {at}"])

    for at, answer in answers {
      final = replies(callers[at], ["FILL ACME {at}"])[0]
      if answer[0] == "REFUSED closed" {
        expect answer[1] == "REFUSED unknown-order" and final == answer[1]
      } else {
        expect final == "OK FILL ACME {at} BUY filled=1 left=0 price=10.00"
        expect answer[1] == final or answer[1] == "REFUSED not-closed"
      }
    }

    matched = 1 + answers.count(answer => answer[0] != "REFUSED closed")
    expect published("bob", "ACME").contains(" matched={matched} ")
    expect replies("bob", ["FILL ACME s"])
      == ["OK FILL ACME s SELL filled={matched} left={100 - matched} price=10.00"]
  })
}
