// Starting and stopping the server. What it does in between is tested in scenes/, by subject.
import tasks
import server/scenarios { checkpoint, run_command, send_sigterm }
import ./scenes/helpers {
  brokers, log_in, replies, send, server_time, tokens_for_share, with_server,
}

// The window is given as times from now.
fn expect_no_start(
  complaint: Str,
  symbols: Str = "--symbol A=1",
  from: Duration = 1h,
  to: Duration = 2h,
  tokens: Str = brokers,
) {
  scenarios.run(main, autostart: false, settings: [tokens], () => {
    window = "--window-start {server_time() + from} --window-end {server_time() + to}"
    ended = run_command("--listen 127.0.0.1:8090 {window} {symbols}")
    expect ended.exit_code == 2 and ended.stdout == ""
    expect ended.stderr.contains(complaint)
  })
}

test "the server won't start with a bad list of symbols" with scenarios {
  (symbols, complaint) = each(
    ("", "at least one"),
    ("--symbol A=1 --symbol A=2", "listed twice"),
    ("--symbol A/B=1", "can't be a symbol"),
    ("--symbol A=0", "reference price"),
  )

  expect_no_start(complaint, symbols: symbols)
}

test "the server won't start with a window that's empty or has begun" with scenarios {
  (from, to, complaint) = each((1h, 1h, "after"), (2h, 1h, "after"), (0s - 1s, 1h, "already begun"))
  expect_no_start(complaint, from: from, to: to)
}

test "a server with no brokers still starts" with scenarios {
  with_server(tokens: `BROKERS={}`, _ => {
    expect replies("ann", ["LOGIN token-for-ann-0123456789"]) == ["REFUSED bad-token"]
  })
}

test "the server won't start with more brokers than connections" with scenarios {
  tokens = tokens_for_share(1) + ",extra:token-for-extra-0123456789"
  expect_no_start("raise STET_MEMORY", tokens: tokens)
}

test "a shutdown says goodbye, and doesn't wait for a quiet broker" with scenarios {
  with_server(_ => {
    log_in("ann")
    since = checkpoint()
    send_sigterm()
    expect since.exit_codes() == [0]
    expect checkpoint().at - since.at < 1000
    expect send("ann", "") == "BYE the server is stopping\n"
  })
}

test "a shutdown answers a line that had begun to arrive" with scenarios {
  with_server(_ => {
    log_in("ann")
    expect send("ann", "UNWATCH AC") == ""
    (_, told) = tasks.all(send_sigterm, () => {
      _ = tasks.sleep(1s)
      send("ann", "ME\n")
    })

    expect told == "OK UNWATCH ACME\nBYE the server is stopping\n"
  })
}
