// These tests run the real main on a simulated network and clock, so a wait takes no time and a
// race can be repeated.
import tasks
import server/scenarios { checkpoint, close, run_command, send_sigterm, wait, write_bytes }
import ./model { Broker }
import ./scenes/helpers { brokers, log_in, replies, send, server_time, with_server }

test "a shutdown says goodbye, and doesn't wait for a quiet broker" with scenarios {
  with_server(_ => {
    log_in("ann")
    since = checkpoint()
    send_sigterm()
    expect since.exit_codes() == [0]
    expect checkpoint().at - since.at < 1000
    expect send("ann", "") == "BYE the server is stopping\n"
  })
}

test "a shutdown answers a line that had begun to arrive" with scenarios {
  with_server(_ => {
    log_in("ann")
    expect send("ann", "UNWATCH AC") == ""
    (_, told) = tasks.all(send_sigterm, () => {
      _ = tasks.sleep(1s)
      send("ann", "ME\n")
    })

    expect told == "OK UNWATCH ACME\nBYE the server is stopping\n"
  })
}

// The window is given as times from now.
fn expect_no_start(
  complaint: Str,
  symbols: Str = "--symbol A=1",
  from: Duration = 1h,
  to: Duration = 2h,
  tokens: Str = brokers,
) {
  scenarios.run(main, autostart: false, settings: [tokens], () => {
    window = "--window-start {server_time() + from} --window-end {server_time() + to}"
    ended = run_command("--listen 127.0.0.1:8090 {window} {symbols}")
    expect ended.exit_code == 2 and ended.stdout == ""
    expect ended.stderr.contains(complaint)
  })
}

test "the server won't start with a bad list of symbols" with scenarios {
  (symbols, complaint) = each(
    ("", "at least one"),
    ("--symbol A=1 --symbol A=2", "listed twice"),
    ("--symbol A/B=1", "can't be a symbol"),
    ("--symbol A=0", "reference price"),
  )

  expect_no_start(complaint, symbols: symbols)
}

test "the server won't start with a window that's empty or has begun" with scenarios {
  (from, to, complaint) = each((1h, 1h, "after"), (2h, 1h, "after"), (0s - 1s, 1h, "already begun"))
  expect_no_start(complaint, from: from, to: to)
}

// A scene's limit on connections is fixed, so a small share takes many brokers. Ann has a second
// token, which mustn't bring her a second share.
fn tokens_for_share(share: Int) -> Text {
  others = talk.options(4).effective_max_connections() / share - 3
  "{brokers},ann:spare-token-0123456789"
    + List.filled_by(others, n => ",{n}:token-for-{n}-0123456789").join("")
}

const small_share = 3

const too_many = "REFUSED too-many-connections you have as many connections as one broker may\n"

type Ending = hang_up | hang_up_mid_line | hang_up_before_replies | stall_mid_line | stop_reading
type Visit = arrive(Broker) | arrive_and_hang_up(Broker) | leave(Broker, Ending)
type Visits = List<Visit> where it.size <= 8

fn end_connection(connection: Str, ending: Ending) {
  match ending {
    :hang_up => {}
    :hang_up_mid_line | :stall_mid_line => expect send(connection, "CANCEL AC") == ""
    :hang_up_before_replies => _ = write_bytes(connection, "WATCH ACME\nORDER ACME x\n", 0s)
    :stop_reading => _ = write_bytes(connection, "WATCH ACME\n".repeat(4000), 0s)
  }

  if ending is :stall_mid_line | :stop_reading { wait(70s) } else { close(connection) }
  wait(1s)
}

// Each broker begins one short of its share, and ends by trying for more than all of it.
fn check_visits(visits: [Visit]) {
  arrivals = Broker.all.map(broker => Visit.arrive(broker))
  first = List.filled(small_share - 1, arrivals).join([])
  last = List.filled(small_share + 1, arrivals).join([])
  var logged_in = Broker.all.map(_ => List<Text>())
  for at, visit in first + visits + last {
    match visit {
      :arrive(broker) => if logged_in[Int(broker)].size < small_share {
        log_in("{broker.name}-{at}")
        logged_in[Int(broker)].push("{broker.name}-{at}")
      } else {
        reply = write_bytes("{broker.name}-{at}", "LOGIN token-for-{broker.name}-0123456789\n", 1s)
        expect reply.bytes() == too_many and reply.is_closed()
      }
      :arrive_and_hang_up(broker) => {
        _ = write_bytes("{broker.name}-{at}", "LOGIN token-for-{broker.name}-0123456789\n", 0s)
        end_connection("{broker.name}-{at}", :hang_up)
      }
      :leave(broker, ending) => if logged_in[Int(broker)].pop() is some(connection) {
        end_connection(connection, ending)
      }
    }
  }

  for connection in logged_in.join([]) {
    expect send(connection, "UNWATCH ACME\n") == "OK UNWATCH ACME\n"
  }
}

test "a LOGIN is refused just when its broker has its share, however the others ended" (
  visits: Visits,
) with scenarios {
  with_server(tokens: tokens_for_share(small_share), _ => check_visits(visits))
}

// What a connection has just sent as it's closed, with none of it answered yet.
data Leftovers { lines: FewLines, ends_mid_line: Bool }
type FewLines = Int where 0 <= it <= 8
type Departures = List<Leftovers> where it.size <= 3

// A simulation resumes tasks late, as a busy server does.
test "a broker that closes a connection can open another at once, whatever few lines it left" (
  departures: Departures,
) with scenarios {
  set_time_limit(120s)
  with_server(tokens: tokens_for_share(1), _ => {
    log_in("ann")
    simulate(only: [], () => {
      for left in departures {
        text = "LIST ACME\n".repeat(left.lines) + if left.ends_mid_line { "CANCEL AC" } else { "" }
        _ = write_bytes("ann", text, 0s)
        close("ann")
        log_in("ann")
      }
    })
  })
}

// The last has sent more than the server has read, and is never going to read its replies.
test "a broker that has its share open is refused within a second" with scenarios {
  (sent, longest_wait) =
    each((Text(""), 200ms), ("CANCEL AC", 200ms), ("WATCH ACME\n".repeat(10_000), 1s))
  with_server(tokens: tokens_for_share(1), _ => {
    log_in("ann")
    _ = write_bytes("ann", sent, 0s)
    wait(1s)
    asked_at = server_time()
    expect send("ann-2", "LOGIN token-for-ann-0123456789\n") == too_many
    expect server_time() - asked_at < longest_wait
  })
}

test "the share is logged at the start, and so is a LOGIN beyond it, by name" with scenarios {
  with_server(tokens: tokens_for_share(1), _ => {
    since_start = scenarios.Checkpoint {}
    expect since_start.log_lines().any(line => line.trim().ends_with(" share=1"))
    log_in("ann")
    for n in 0..50 {
      expect send("ann-{n}", "LOGIN token-for-ann-0123456789\n") == too_many
    }

    expect since_start.log_lines().count(
      line => line.contains(`refused broker="ann"`) and line.contains(`"too-many-connections"`)
    ) == 50
    expect not since_start.was_logged("token-for-ann")

    // A short token isn't even tried from an address that has sent many bad ones.
    expect replies("stranger", ["LOGIN x"]) == ["REFUSED bad-token"]
  })
}

test "a server with no brokers still starts" with scenarios {
  with_server(tokens: `BROKERS={}`, _ => {
    expect replies("ann", ["LOGIN token-for-ann-0123456789"]) == ["REFUSED bad-token"]
  })
}

test "the server won't start with more brokers than connections" with scenarios {
  tokens = tokens_for_share(1) + ",extra:token-for-extra-0123456789"
  expect_no_start("raise STET_MEMORY", tokens: tokens)
}

test "logins that race for a broker's places get just its share" with scenarios {
  with_server(tokens: tokens_for_share(small_share), _ => {
    answers = simulate(only: [], () => tasks.map_index(small_share + 2, at => {
      token = if at % 2 == 0 { "token-for-ann" } else { "spare-token" }
      send("ann-{at}", "LOGIN {token}-0123456789\n")
    }))

    expect answers.count(answer => answer == "OK LOGIN ann\n") == small_share
    expect answers.count(answer => answer == too_many) == 2
  })
}
