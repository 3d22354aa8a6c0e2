// LIST, which gives a broker its orders a page at a time.
import tasks
import server/scenarios
import ./helpers {
  callers, expect_accepted, listed, log_in, replies, send, with_callers, with_server,
  with_three_brokers,
}

fn enter_250_orders(connection: Str) {
  lines = List.filled_by(250, n => "NEW ACME o{n + 1} BUY 1 1.00\n")
  expect send(connection, lines.join("")).count("OK NEW") == 250
}

test "LIST gives a broker's own orders, 100 at a time, in the byte order of their ids"
    with scenarios {
  with_server(_ => {
    log_in("ann")
    log_in("bob")
    enter_250_orders("ann")
    expect send("bob", "NEW ACME o11 SELL 7 1.5\n") == "OK NEW ACME o11\n"

    ids = List.filled_by(250, n => "o{n + 1}").sorted()
    expect ids[..3] == ["o1", "o10", "o100"]
    expect ids[99] == "o189" and ids[100] == "o19" and ids[199] == "o53"
    expect listed("ann", "LIST ACME") == ("OK LIST ACME count=100 more=150", copy ids[..100])
    expect listed("ann", "LIST ACME o189") == ("OK LIST ACME count=100 more=50", copy ids[100..200])
    expect listed("ann", "LIST ACME o53") == ("OK LIST ACME count=50 more=0", copy ids[200..])
    expect send("ann", "LIST ACME o97x\n")
      == "OK LIST ACME count=2 more=0\nITEM ACME o98 BUY 1 1.00\nITEM ACME o99 BUY 1 1.00\n"

    expect send("bob", "LIST ACME\n") == "OK LIST ACME count=1 more=0\nITEM ACME o11 SELL 7 1.50\n"
    expect replies("bob", ["LIST ACME o11", "LIST BOLT", "LIST NOPE", "LIST NOPE a/b", "LIST"]) == [
      "OK LIST ACME count=0 more=0",
      "OK LIST BOLT count=0 more=0",
      "REFUSED unknown-symbol",
      "REFUSED bad-id",
      "REFUSED bad-message",
    ]
  })
}

test "LIST sorts every kind of character in an id by its byte" with scenarios {
  with_three_brokers(_ => {
    for id in ["a", "_", "A", "9", ".", "-"] { expect_accepted("ann", ["NEW ACME {id} BUY 1 1"]) }
    expect listed("ann", "LIST ACME").1 == ["-", ".", "9", "A", "_", "a"]
    expect listed("ann", "LIST ACME Z").1 == ["_", "a"]
  })
}

// As Ann lists, her other connection moves an order from the first page to the last and back, and
// Bob moves the figures that she's watching.
test "a LIST shows one moment, and no update comes inside it" with scenarios {
  with_callers(_ => {
    enter_250_orders("ann")
    _ = replies("ann", ["WATCH ACME"])
    moves = "CANCEL ACME o1\nNEW ACME z BUY 1 1\nCANCEL ACME z\nNEW ACME o1 BUY 1 1\n"
    scripts: List<Text> = [
      "LIST ACME\n".repeat(4),
      moves.repeat(2),
      List.filled_by(8, n => "NEW ACME {n} SELL 1 1\n").join(""),
    ]

    told = simulate(only: [], () => tasks.map_index(3, at => send(callers[at], scripts[at])))
    lines = told[0].lines()
    expect lines.any(line => line.starts_with("INDICATIVE "))
    expect lines.count(line => line.starts_with("OK LIST ")) == 4
    for at, line in lines {
      if not line.starts_with("OK LIST ") { continue }
      expect lines[at + 1..at + 101].all(item => item.starts_with("ITEM ACME "))
      has_o1 = lines[at + 1] == "ITEM ACME o1 BUY 1 1.00"
      expect line == "OK LIST ACME count=100 more=150"
        or (line == "OK LIST ACME count=100 more=149" and not has_o1)
      expect lines[at + 100] == "ITEM ACME {if has_o1 { "o189" } else { "o19" }} BUY 1 1.00"
    }
  })
}
