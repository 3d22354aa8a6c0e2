// Finding a logged-in broker's lines, and giving each one reply.
import server/scenarios { write_bytes }
import ./helpers {
  expect_accepted, expect_logged_refusal, log_in, replies, send, server_time, wait_for_the_close,
  wait_until, with_server, with_three_brokers, without_explanation,
}

test "each line gets one reply, in order, whichever symbol it's for" with scenarios {
  with_server(_ => {
    log_in("ann")
    exchange: List<(Text, Text)> = [
      ("NEW ACME a1 BUY 100 10.00", "OK NEW ACME a1"),
      ("NEW BOLT a1 SELL 7 2.5", "OK NEW BOLT a1"),
      ("NEW ACME a1 BUY 100 10.00", "REFUSED duplicate-order"),
      ("NEW NOPE a2 BUY 100 10.00", "REFUSED unknown-symbol"),
      ("", "REFUSED bad-message"),
      ("CANCEL ACME a/1", "REFUSED bad-id"),
      ("NEW ACME a2 SHORT 1 1", "REFUSED bad-side"),
      ("AMEND ACME a1 0 1", "REFUSED bad-quantity"),
      ("AMEND ACME a1 1 0", "REFUSED bad-price"),
      ("UNWATCH NOPE", "REFUSED unknown-symbol"),
      ("AMEND ACME a1 50 10.01", "OK AMEND ACME a1"),
      ("NEW ACME {"x".repeat(100_000)}", "REFUSED line-too-long"),
      ("CANCEL BOLT a1", "OK CANCEL BOLT a1"),
      ("ORDER BOLT a1", "REFUSED unknown-order"),
      ("ORDER ACME a1", "OK ORDER ACME a1 BUY 50 10.01"),
    ]

    answers = simulate(only: [], () => replies("ann", exchange.map(pair => pair.0[..])))
    expect answers == exchange.map(pair => pair.1)
  })
}

test "a number may have spare zeros or a bare point, and tabs may part the words" with scenarios {
  with_three_brokers(_ => {
    expect_accepted("ann", [
      "NEW ACME a BUY 007 .5",
      "NEW ACME b SELL 1 5.",
      "NEW\tACME\tc\tSELL\t1\t6.500",
    ])
    expect replies("ann", ["NEW ACME d BUY +1 1", "LIST ACME"]) == [
      "REFUSED bad-quantity",
      "OK LIST ACME count=3 more=0",
      "ITEM ACME a BUY 7 0.50",
      "ITEM ACME b SELL 1 5.00",
      "ITEM ACME c SELL 1 6.50",
    ]
  })
}

test "a line with several faults gets the same refusal before the close and after" with scenarios {
  with_three_brokers(window_start => {
    if each(false, true) { wait_for_the_close(window_start) }
    for (line, code) in [
      ("NEW NOPE a/b SHORT 0 0", "bad-id"),
      ("NEW NOPE a SHORT 0 0", "bad-side"),
      ("NEW NOPE a BUY 0 0", "bad-quantity"),
      ("NEW NOPE a BUY 1 0", "bad-price"),
      ("NEW NOPE a BUY 1 1", "unknown-symbol"),
    ] {
      expect_logged_refusal("ann", line, code)
    }
  })
}

test "a line gets one reply even if an update is sent between its pieces" with scenarios {
  (first_piece, reply) = each(
    ("CANCEL ACME s", "OK CANCEL ACME s1"),
    ("CANCEL ACME s" + " ".repeat(242), "REFUSED bad-message"),  // 256 bytes in all
    ("CANCEL ACME s" + " ".repeat(243), "REFUSED line-too-long"),
    ("CANCEL ACME s" + " ".repeat(1000), "REFUSED line-too-long"),
  )

  with_server(_ => {
    log_in("ann")
    log_in("bob")
    _ = replies("ann", ["NEW ACME s1 SELL 1 99", "WATCH BOLT"])
    expect send("ann", first_piece) == ""
    _ = replies("bob", ["NEW BOLT s SELL 1 2", "NEW BOLT b BUY 1 2"])

    lines = replies("ann", ["1", "ORDER BOLT s"])
    update = "INDICATIVE BOLT phase=pre-open price=2.00 matched=1 imbalance=0"
    expect lines.count(line => line == update) == 1
    expect lines.filter(line => line != update) == [reply, "REFUSED unknown-order"]
  })
}

type LineSize = Int where 254 <= it <= 259
data Padded { size: LineSize, has_crlf: Bool }
type PaddedLines = List<Padded> where it.size <= 3
type PieceSize = Int where 1 <= it <= 300
type PieceSizes = List<PieceSize> where it.size <= 6

test "only a line's size decides whether it's too long, however it's split" (
  padded: PaddedLines,
  piece_sizes: PieceSizes,
) with scenarios {
  with_server(_ => {
    log_in("ann")
    var unsent = padded
      .map(line => "UNWATCH ACME".pad_end(line.size) + if line.has_crlf { "\r\n" } else { "\n" })
      .join("")
    var told = ""
    for size in piece_sizes {
      told.add(send("ann", unsent.first_bytes(size)))
      unsent = unsent[min(size, unsent.size)..]
    }

    told.add(send("ann", unsent))
    expect told.lines().map(reply => without_explanation(reply)) == padded.map(
      line => Text(if line.size > 256 { "REFUSED line-too-long" } else { "OK UNWATCH ACME" })
    )
  })
}

test "a line's ending can be split, even at the longest" with scenarios {
  (size, reply) = each((256, "OK UNWATCH ACME"), (257, "REFUSED line-too-long"))
  with_server(_ => {
    log_in("ann")
    expect send("ann", "UNWATCH ACME".pad_end(size) + "\r") == ""
    expect replies("ann", ["", "UNWATCH BOLT"]) == [reply, "OK UNWATCH BOLT"]
  })
}

// Bob moves the figures that Ann is watching, all through each of her pauses.
test "each pause in a line may last a minute, whatever is sent meanwhile" with scenarios {
  last_pause = each(59s, 61s)
  with_server(_ => {
    log_in("ann")
    log_in("bob")
    _ = replies("ann", ["NEW ACME s SELL 100 10", "WATCH ACME"])
    for at, (piece, pause) in [("CAN", 59s), ("CEL AC", last_pause)] {
      sent_at = server_time()
      _ = send("ann", piece)
      for n in 1..=5 {
        wait_until(sent_at + 10s * n)
        expect_accepted("bob", ["NEW ACME {at}-{n} BUY 1 10"])
      }

      wait_until(sent_at + pause)
    }

    told = write_bytes("ann", "ME s\n", 1s)
    expect told.bytes().contains("OK CANCEL ACME s\n") == (last_pause < 60s)
    expect told.is_closed() == (last_pause > 60s)
  })
}
