// These tests run the real main on a simulated network and clock, so a wait takes no time and a
// race can be repeated.
import tasks
import server/scenarios {
  checkpoint, close, move_clock, run_command, send_sigterm, wait, write_bytes,
}
import ./model { Broker }
import ./scenes/helpers {
  brokers, callers, expect_accepted, expect_logged_refusal, instant_window, listed, log_in,
  published, race_the_close, replies, send, server_time, wait_for_the_close, wait_until,
  with_callers, with_server, with_three_brokers,
}

test "a shutdown says goodbye, and doesn't wait for a quiet broker" with scenarios {
  with_server(_ => {
    log_in("ann")
    since = checkpoint()
    send_sigterm()
    expect since.exit_codes() == [0]
    expect checkpoint().at - since.at < 1000
    expect send("ann", "") == "BYE the server is stopping\n"
  })
}

test "a shutdown answers a line that had begun to arrive" with scenarios {
  with_server(_ => {
    log_in("ann")
    expect send("ann", "UNWATCH AC") == ""
    (_, told) = tasks.all(send_sigterm, () => {
      _ = tasks.sleep(1s)
      send("ann", "ME\n")
    })

    expect told == "OK UNWATCH ACME\nBYE the server is stopping\n"
  })
}

// The window is given as times from now.
fn expect_no_start(
  complaint: Str,
  symbols: Str = "--symbol A=1",
  from: Duration = 1h,
  to: Duration = 2h,
  tokens: Str = brokers,
) {
  scenarios.run(main, autostart: false, settings: [tokens], () => {
    window = "--window-start {server_time() + from} --window-end {server_time() + to}"
    ended = run_command("--listen 127.0.0.1:8090 {window} {symbols}")
    expect ended.exit_code == 2 and ended.stdout == ""
    expect ended.stderr.contains(complaint)
  })
}

test "the server won't start with a bad list of symbols" with scenarios {
  (symbols, complaint) = each(
    ("", "at least one"),
    ("--symbol A=1 --symbol A=2", "listed twice"),
    ("--symbol A/B=1", "can't be a symbol"),
    ("--symbol A=0", "reference price"),
  )

  expect_no_start(complaint, symbols: symbols)
}

test "the server won't start with a window that's empty or has begun" with scenarios {
  (from, to, complaint) = each((1h, 1h, "after"), (2h, 1h, "after"), (0s - 1s, 1h, "already begun"))
  expect_no_start(complaint, from: from, to: to)
}

// A scene's limit on connections is fixed, so a small share takes many brokers. Ann has a second
// token, which mustn't bring her a second share.
fn tokens_for_share(share: Int) -> Text {
  others = talk.options(4).effective_max_connections() / share - 3
  "{brokers},ann:spare-token-0123456789"
    + List.filled_by(others, n => ",{n}:token-for-{n}-0123456789").join("")
}

const small_share = 3

const too_many = "REFUSED too-many-connections you have as many connections as one broker may\n"

type Ending = hang_up | hang_up_mid_line | hang_up_before_replies | stall_mid_line | stop_reading
type Visit = arrive(Broker) | arrive_and_hang_up(Broker) | leave(Broker, Ending)
type Visits = List<Visit> where it.size <= 8

fn end_connection(connection: Str, ending: Ending) {
  match ending {
    :hang_up => {}
    :hang_up_mid_line | :stall_mid_line => expect send(connection, "CANCEL AC") == ""
    :hang_up_before_replies => _ = write_bytes(connection, "WATCH ACME\nORDER ACME x\n", 0s)
    :stop_reading => _ = write_bytes(connection, "WATCH ACME\n".repeat(4000), 0s)
  }

  if ending is :stall_mid_line | :stop_reading { wait(70s) } else { close(connection) }
  wait(1s)
}

// Each broker begins one short of its share, and ends by trying for more than all of it.
fn check_visits(visits: [Visit]) {
  arrivals = Broker.all.map(broker => Visit.arrive(broker))
  first = List.filled(small_share - 1, arrivals).join([])
  last = List.filled(small_share + 1, arrivals).join([])
  var logged_in = Broker.all.map(_ => List<Text>())
  for at, visit in first + visits + last {
    match visit {
      :arrive(broker) => if logged_in[Int(broker)].size < small_share {
        log_in("{broker.name}-{at}")
        logged_in[Int(broker)].push("{broker.name}-{at}")
      } else {
        reply = write_bytes("{broker.name}-{at}", "LOGIN token-for-{broker.name}-0123456789\n", 1s)
        expect reply.bytes() == too_many and reply.is_closed()
      }
      :arrive_and_hang_up(broker) => {
        _ = write_bytes("{broker.name}-{at}", "LOGIN token-for-{broker.name}-0123456789\n", 0s)
        end_connection("{broker.name}-{at}", :hang_up)
      }
      :leave(broker, ending) => if logged_in[Int(broker)].pop() is some(connection) {
        end_connection(connection, ending)
      }
    }
  }

  for connection in logged_in.join([]) {
    expect send(connection, "UNWATCH ACME\n") == "OK UNWATCH ACME\n"
  }
}

test "a LOGIN is refused just when its broker has its share, however the others ended" (
  visits: Visits,
) with scenarios {
  with_server(tokens: tokens_for_share(small_share), _ => check_visits(visits))
}

// What a connection has just sent as it's closed, with none of it answered yet.
data Leftovers { lines: FewLines, ends_mid_line: Bool }
type FewLines = Int where 0 <= it <= 8
type Departures = List<Leftovers> where it.size <= 3

// A simulation resumes tasks late, as a busy server does.
test "a broker that closes a connection can open another at once, whatever few lines it left" (
  departures: Departures,
) with scenarios {
  set_time_limit(120s)
  with_server(tokens: tokens_for_share(1), _ => {
    log_in("ann")
    simulate(only: [], () => {
      for left in departures {
        text = "LIST ACME\n".repeat(left.lines) + if left.ends_mid_line { "CANCEL AC" } else { "" }
        _ = write_bytes("ann", text, 0s)
        close("ann")
        log_in("ann")
      }
    })
  })
}

// The last has sent more than the server has read, and is never going to read its replies.
test "a broker that has its share open is refused within a second" with scenarios {
  (sent, longest_wait) =
    each((Text(""), 200ms), ("CANCEL AC", 200ms), ("WATCH ACME\n".repeat(10_000), 1s))
  with_server(tokens: tokens_for_share(1), _ => {
    log_in("ann")
    _ = write_bytes("ann", sent, 0s)
    wait(1s)
    asked_at = server_time()
    expect send("ann-2", "LOGIN token-for-ann-0123456789\n") == too_many
    expect server_time() - asked_at < longest_wait
  })
}

test "the share is logged at the start, and so is a LOGIN beyond it, by name" with scenarios {
  with_server(tokens: tokens_for_share(1), _ => {
    since_start = scenarios.Checkpoint {}
    expect since_start.log_lines().any(line => line.trim().ends_with(" share=1"))
    log_in("ann")
    for n in 0..50 {
      expect send("ann-{n}", "LOGIN token-for-ann-0123456789\n") == too_many
    }

    expect since_start.log_lines().count(
      line => line.contains(`refused broker="ann"`) and line.contains(`"too-many-connections"`)
    ) == 50
    expect not since_start.was_logged("token-for-ann")

    // A short token isn't even tried from an address that has sent many bad ones.
    expect replies("stranger", ["LOGIN x"]) == ["REFUSED bad-token"]
  })
}

test "a server with no brokers still starts" with scenarios {
  with_server(tokens: `BROKERS={}`, _ => {
    expect replies("ann", ["LOGIN token-for-ann-0123456789"]) == ["REFUSED bad-token"]
  })
}

test "the server won't start with more brokers than connections" with scenarios {
  tokens = tokens_for_share(1) + ",extra:token-for-extra-0123456789"
  expect_no_start("raise STET_MEMORY", tokens: tokens)
}

test "logins that race for a broker's places get just its share" with scenarios {
  with_server(tokens: tokens_for_share(small_share), _ => {
    answers = simulate(only: [], () => tasks.map_index(small_share + 2, at => {
      token = if at % 2 == 0 { "token-for-ann" } else { "spare-token" }
      send("ann-{at}", "LOGIN {token}-0123456789\n")
    }))

    expect answers.count(answer => answer == "OK LOGIN ann\n") == small_share
    expect answers.count(answer => answer == too_many) == 2
  })
}

fn enter_250_orders(connection: Str) {
  lines = List.filled_by(250, n => "NEW ACME o{n + 1} BUY 1 1.00\n")
  expect send(connection, lines.join("")).count("OK NEW") == 250
}

test "LIST gives a broker's own orders, 100 at a time, in the byte order of their ids"
    with scenarios {
  with_server(_ => {
    log_in("ann")
    log_in("bob")
    enter_250_orders("ann")
    expect send("bob", "NEW ACME o11 SELL 7 1.5\n") == "OK NEW ACME o11\n"

    ids = List.filled_by(250, n => "o{n + 1}").sorted()
    expect ids[..3] == ["o1", "o10", "o100"]
    expect ids[99] == "o189" and ids[100] == "o19" and ids[199] == "o53"
    expect listed("ann", "LIST ACME") == ("OK LIST ACME count=100 more=150", copy ids[..100])
    expect listed("ann", "LIST ACME o189") == ("OK LIST ACME count=100 more=50", copy ids[100..200])
    expect listed("ann", "LIST ACME o53") == ("OK LIST ACME count=50 more=0", copy ids[200..])
    expect send("ann", "LIST ACME o97x\n")
      == "OK LIST ACME count=2 more=0\nITEM ACME o98 BUY 1 1.00\nITEM ACME o99 BUY 1 1.00\n"

    expect send("bob", "LIST ACME\n") == "OK LIST ACME count=1 more=0\nITEM ACME o11 SELL 7 1.50\n"
    expect replies("bob", ["LIST ACME o11", "LIST BOLT", "LIST NOPE", "LIST NOPE a/b", "LIST"]) == [
      "OK LIST ACME count=0 more=0",
      "OK LIST BOLT count=0 more=0",
      "REFUSED unknown-symbol",
      "REFUSED bad-id",
      "REFUSED bad-message",
    ]
  })
}

// As Ann lists, her other connection moves an order from the first page to the last and back, and
// Bob moves the figures that she's watching.
test "a LIST shows one moment, and no update comes inside it" with scenarios {
  with_callers(_ => {
    enter_250_orders("ann")
    _ = replies("ann", ["WATCH ACME"])
    moves = "CANCEL ACME o1\nNEW ACME z BUY 1 1\nCANCEL ACME z\nNEW ACME o1 BUY 1 1\n"
    scripts: List<Text> = [
      "LIST ACME\n".repeat(4),
      moves.repeat(2),
      List.filled_by(8, n => "NEW ACME {n} SELL 1 1\n").join(""),
    ]

    told = simulate(only: [], () => tasks.map_index(3, at => send(callers[at], scripts[at])))
    lines = told[0].lines()
    expect lines.any(line => line.starts_with("INDICATIVE "))
    expect lines.count(line => line.starts_with("OK LIST ")) == 4
    for at, line in lines {
      if not line.starts_with("OK LIST ") { continue }
      expect lines[at + 1..at + 101].all(item => item.starts_with("ITEM ACME "))
      has_o1 = lines[at + 1] == "ITEM ACME o1 BUY 1 1.00"
      expect line == "OK LIST ACME count=100 more=150"
        or (line == "OK LIST ACME count=100 more=149" and not has_o1)
      expect lines[at + 100] == "ITEM ACME {if has_o1 { "o189" } else { "o19" }} BUY 1 1.00"
    }
  })
}

test "the better limit is filled first, and then the earlier order" with scenarios {
  with_three_brokers(window_start => {
    expect_accepted("ann", ["NEW ACME b1 BUY 100 10.00"])
    expect_accepted("bob", ["NEW ACME b1 BUY 100 10.00"])
    expect_accepted("cat", ["NEW ACME b1 BUY 50 10.05", "NEW ACME s1 SELL 180 9.95"])
    expect_accepted("ann", ["NEW ACME s2 SELL 40 10.10"])
    wait_for_the_close(window_start)

    expect published("ann", "ACME") == "price=10.00 matched=180 imbalance=70"
    expect replies("bob", ["FILL ACME b1", "FILL ACME s1", "ORDER ACME b1"]) == [
      "OK FILL ACME b1 BUY filled=30 left=70 price=10.00",
      "REFUSED unknown-order",
      "OK ORDER ACME b1 BUY 100 10.00",
    ]
    expect replies("ann", ["FILL ACME b1", "FILL ACME s2"]) == [
      "OK FILL ACME b1 BUY filled=100 left=0 price=10.00",
      "OK FILL ACME s2 SELL filled=0 left=40 price=10.00",
    ]
    expect send("cat", "TRADED ACME\n") == "OK TRADED ACME bought=50 sold=180 price=10.00\n"
  })
}

test "an amendment loses its place only by a new price or more shares" with scenarios {
  with_three_brokers(window_start => {
    for id in ["a", "b", "c", "d"] { expect_accepted("ann", ["NEW ACME {id} BUY 100 10.00"]) }
    expect_accepted("ann", [
      "AMEND ACME a 150 10.00",
      "AMEND ACME b 100 10.01",
      "AMEND ACME b 100 10.00",
      "AMEND ACME c 80 10.00",
      "AMEND ACME d 100 10.00",
    ])
    expect_accepted("bob", ["NEW ACME s1 SELL 200 10.00"])
    wait_for_the_close(window_start)

    expect replies("ann", ["FILL ACME c", "FILL ACME d", "FILL ACME a", "FILL ACME b"]) == [
      "OK FILL ACME c BUY filled=80 left=0 price=10.00",
      "OK FILL ACME d BUY filled=100 left=0 price=10.00",
      "OK FILL ACME a BUY filled=20 left=130 price=10.00",
      "OK FILL ACME b BUY filled=0 left=100 price=10.00",
    ]
  })
}

test "an id that's used again is a new order, and a broker can trade on both sides" with scenarios {
  with_three_brokers(window_start => {
    expect_accepted("bob", ["NEW ACME s1 SELL 100 9.90"])
    expect_accepted("cat", ["NEW ACME s1 SELL 100 9.90"])
    expect_accepted("bob", ["CANCEL ACME s1", "NEW ACME s1 SELL 100 9.90"])
    expect_accepted("ann", ["NEW ACME s1 SELL 20 9.80", "NEW ACME b1 BUY 150 10.00"])
    wait_for_the_close(window_start)

    expect send("cat", "FILL ACME s1\n") == "OK FILL ACME s1 SELL filled=100 left=0 price=10.00\n"
    expect send("bob", "FILL ACME s1\n") == "OK FILL ACME s1 SELL filled=30 left=70 price=10.00\n"
    expect send("ann", "TRADED ACME\n") == "OK TRADED ACME bought=150 sold=20 price=10.00\n"
  })
}

test "neither a refused amendment nor being firm changes an order's place" with scenarios {
  with_three_brokers(window_start => {
    expect_accepted("ann", ["NEW ACME b1 BUY 100 10.00"])
    expect_accepted("bob", ["NEW ACME b1 BUY 100 10.00"])
    expect_accepted("cat", ["NEW ACME s1 SELL 150 10.00"])
    wait_until(window_start)

    expect replies("ann", ["AMEND ACME b1 120 10.00"]) == ["REFUSED widens-imbalance"]
    expect replies("bob", ["NEW ACME b2 BUY 10 10.00"]) == ["OK NEW ACME b2 firm"]
    expect replies("cat", ["NEW ACME b9 BUY 30 10.02"]) == ["OK NEW ACME b9 firm"]
    expect replies("bob", ["LIST ACME"]) == [
      "OK LIST ACME count=2 more=0",
      "ITEM ACME b1 BUY 100 10.00",
      "ITEM ACME b2 BUY 10 10.00 firm",
    ]

    wait_for_the_close(window_start)
    expect replies("bob", ["LIST ACME"]) == [
      "OK LIST ACME count=2 more=0",
      "ITEM ACME b1 BUY 100 10.00 filled=20",
      "ITEM ACME b2 BUY 10 10.00 filled=0 firm",
    ]
    expect send("cat", "FILL ACME b9\n") == "OK FILL ACME b9 BUY filled=30 left=0 price=10.00\n"
    expect send("ann", "FILL ACME b1\n") == "OK FILL ACME b1 BUY filled=100 left=0 price=10.00\n"
  })
}

test "fills are refused until the close, and given from then on, even with no match"
    with scenarios {
  with_three_brokers(window_start => {
    expect_accepted("ann", ["NEW ACME b1 BUY 100 9.00"])
    for time_in_window in [0s - 1m, 0s] {
      wait_until(window_start + time_in_window)
      since = checkpoint()
      for line in ["FILL ACME b1", "FILL ACME zz", "TRADED ACME"] {
        expect send("ann", "{line}\n") == "REFUSED not-closed the auction hasn't closed yet\n"
        expect since.was_logged(`message="` + line + `"`)
      }

      expect replies("ann", ["FILL NOPE b1", "TRADED NOPE", "FILL ACME a/b", "LIST ACME a/b"])
        == ["REFUSED unknown-symbol", "REFUSED unknown-symbol", "REFUSED bad-id", "REFUSED bad-id"]
      expect since.was_logged(`message="LIST ACME a/b"`)
    }

    _ = send("cat", "WATCH ACME\n")
    wait_for_the_close(window_start)
    expect send("cat", "").contains("phase=closed")
    move_clock(each(0s, 0s - 1h))
    expect send("ann", "FILL ACME b1\n") == "OK FILL ACME b1 BUY filled=0 left=100 price=none\n"
    expect replies("bob", ["TRADED ACME", "LIST ACME"])
      == ["OK TRADED ACME bought=0 sold=0 price=none", "OK LIST ACME count=0 more=0"]
  })
}

// Each caller bids for a share, and at once asks for its fill. The offer is enough for them all.
test "a fill that races the close is refused or final, and agrees with the figures" with scenarios {
  with_callers(instant_window, window_start => {
    expect_accepted("bob", ["NEW ACME s SELL 100 10", "NEW ACME b BUY 1 10"])
    answers =
      race_the_close(window_start, callers, at => ["NEW ACME {at} BUY 1 10", "FILL ACME {at}"])

    for at, answer in answers {
      final = replies(callers[at], ["FILL ACME {at}"])[0]
      if answer[0] == "REFUSED closed" {
        expect answer[1] == "REFUSED unknown-order" and final == answer[1]
      } else {
        expect final == "OK FILL ACME {at} BUY filled=1 left=0 price=10.00"
        expect answer[1] == final or answer[1] == "REFUSED not-closed"
      }
    }

    matched = 1 + answers.count(answer => answer[0] != "REFUSED closed")
    expect published("bob", "ACME").contains(" matched={matched} ")
    expect replies("bob", ["FILL ACME s"])
      == ["OK FILL ACME s SELL filled={matched} left={100 - matched} price=10.00"]
  })
}

test "CANCELALL takes both sides in one update, and leaves other brokers and symbols alone"
    with scenarios {
  with_three_brokers(_ => {
    expect_accepted("ann", [
      "NEW ACME b1 BUY 100 10.00",
      "NEW ACME s1 SELL 30 9.95",
      "NEW BOLT b1 BUY 10 2.50",
    ])
    expect_accepted("bob", ["NEW ACME b1 BUY 40 10.00", "NEW ACME s1 SELL 50 10.00"])
    expect replies("cat", ["WATCH ACME"])
      == ["OK WATCH ACME", "INDICATIVE ACME phase=pre-open price=10.00 matched=80 imbalance=60"]

    expect send("ann", "CANCELALL ACME\n") == "OK CANCELALL ACME canceled=2\n"
    expect send("cat", "")
      == "INDICATIVE ACME phase=pre-open price=10.00 matched=40 imbalance=-10\n"
    expect replies("ann", ["LIST ACME", "ORDER BOLT b1"])
      == ["OK LIST ACME count=0 more=0", "OK ORDER BOLT b1 BUY 10 2.50"]
    expect replies("bob", ["LIST ACME"])
      == ["OK LIST ACME count=2 more=0", "ITEM ACME b1 BUY 40 10.00", "ITEM ACME s1 SELL 50 10.00"]
  })
}

test "CANCELALL with no orders is acknowledged, and watchers are sent nothing" with scenarios {
  with_three_brokers(window_start => {
    expect_accepted("bob", ["NEW ACME b1 BUY 40 10.00"])
    if each(false, true) { wait_until(window_start) }
    _ = replies("cat", ["WATCH ACME"])
    expect send("ann", "CANCELALL ACME\n") == "OK CANCELALL ACME canceled=0\n"
    expect send("cat", "") == ""
  })
}

test "CANCELALL takes another connection's orders, and an id that's used again goes last"
    with scenarios {
  with_three_brokers(window_start => {
    for broker in ["ann", "bob"] { expect_accepted(broker, ["NEW ACME b1 BUY 100 10.00"]) }
    expect_accepted("cat", ["NEW ACME s1 SELL 150 10.00"])
    log_in("ann-2")
    expect send("ann-2", "CANCELALL ACME\n") == "OK CANCELALL ACME canceled=1\n"
    expect_accepted("ann", ["NEW ACME b1 BUY 100 10.00"])
    wait_for_the_close(window_start)

    expect send("bob", "FILL ACME b1\n") == "OK FILL ACME b1 BUY filled=100 left=0 price=10.00\n"
    expect send("ann", "FILL ACME b1\n") == "OK FILL ACME b1 BUY filled=50 left=50 price=10.00\n"
  })
}

test "a CANCELALL that's malformed or late is refused and logged" with scenarios {
  with_three_brokers(window_start => {
    expect_accepted("ann", ["NEW ACME b1 BUY 100 10.00"])
    expect_accepted("bob", ["NEW ACME s1 SELL 60 10.00"])
    expect_logged_refusal("ann", "CANCELALL", "bad-message")
    expect_logged_refusal("ann", "CANCELALL ACME b1", "bad-message")
    expect_logged_refusal("ann", "CANCELALL NOPE", "unknown-symbol")

    wait_for_the_close(window_start)
    for broker in ["ann", "cat"] { expect_logged_refusal(broker, "CANCELALL ACME", "closed") }
    expect send("ann", "FILL ACME b1\n") == "OK FILL ACME b1 BUY filled=60 left=40 price=10.00\n"
  })
}

// Ann's 40 orders balance, so the window lets them go. Both of her connections cancel them, while
// Bob watches.
test "CANCELALLs that race each other and the close take all the orders once, or none"
    with scenarios {
  with_callers(instant_window, window_start => {
    orders = List.filled_by(20, n => "NEW ACME b{n} BUY 1 10\nNEW ACME s{n} SELL 1 10\n")
    expect send("ann", orders.join("")).count("OK NEW") == 40
    _ = replies("bob", ["NEW ACME b BUY 5 10", "NEW ACME s SELL 5 10", "WATCH ACME"])

    answers = race_the_close(window_start, ["ann", "ann-2"], _ => ["CANCELALL ACME"])
      .map(lines => lines.join("\n"))
    have_gone = answers != ["REFUSED closed", "REFUSED closed"]
    if have_gone {
      expect answers.sorted() == ["OK CANCELALL ACME canceled=0", "OK CANCELALL ACME canceled=40"]
        or answers.sorted() == ["OK CANCELALL ACME canceled=40", "REFUSED closed"]
    }

    expect listed("ann", "LIST ACME").1.size == if have_gone { 0 } else { 40 }
    updates = send("bob", "").lines()
    figures = "price=10.00 matched={if have_gone { 5 } else { 25 }} imbalance=0"
    expect updates.last() == "INDICATIVE ACME phase=closed {figures}"
    expect updates.all(
      update => update.ends_with(figures) or update.ends_with("matched=25 imbalance=0")
    )
  })
}
