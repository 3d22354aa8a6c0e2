// The closing moment: when it comes, that it's secret until then, and that it freezes the books.
import runtime
import time
import server/scenarios { checkpoint, move_clock, send_sigterm, wait }
import ./helpers {
  callers, expect_logged_refusal, in_own_run, instant_window, log_in, race_the_close, replies, send,
  server_time, wait_for_the_close, wait_until, with_callers, with_server, with_three_brokers,
}

fn logged_closing_moment(since: scenarios.Checkpoint) -> Moment? {
  moments = since.log_lines().filter_map(line => time.parse(try line.cut_text("closing_moment=").1))
  moments.first()
}

test "the draw decides the closing moment, which is told as soon as it comes" with scenarios {
  closes_after = each(0s, 45.5s, 2m)
  Random.below.answer_next(closes_after.micros())
  with_server(window_start => {
    since = checkpoint()
    log_in("ann")
    _ = send("ann", "WATCH ACME\n")
    wait_until(window_start + closes_after - 200ms)
    expect not send("ann", "UNWATCH BOLT\n").contains("phase=closed")
    expect logged_closing_moment(since) is none

    wait_until(window_start + closes_after + 1ms)
    expect logged_closing_moment(since) == window_start + closes_after
    expect send("ann", "") == "INDICATIVE ACME phase=closed price=none matched=0 imbalance=0\n"
  })
}

test "orders are taken until the drawn moment, which is only logged afterward" with scenarios {
  with_server(window_start => {
    since = checkpoint()
    log_in("ann")
    wait_until(window_start - 1s)

    var last_accepted = server_time(), count = 0
    while logged_closing_moment(since) is none {
      sent_at = server_time()
      expect sent_at < window_start + 2m + 1s
      reply = send("ann", "NEW ACME a{count} BUY 1 10.00\n")
      if reply == "OK NEW ACME a{count}\n" { last_accepted = sent_at }
      count += 1
    }

    closed_at = logged_closing_moment(since) else panic("the loop saw it")
    expect window_start <= closed_at <= window_start + 2m
    expect closed_at - 500ms < last_accepted <= closed_at <= server_time()
  })
}

// Runs a server that closes this long into its window, and stops it after 60.7 seconds of that.
// Returns all that a broker and the operator were told, and when.
fn all_that_is_told(closes_after: Duration) -> Text {
  var told = ""
  Random.below.answer_next(closes_after.micros())
  with_server(window_start => {
    log_in("ann")
    told.add(send("ann", "WATCH ACME\nNEW ACME b BUY 100 10\nNEW ACME s SELL 60 10\n"))
    for id, time_in_window in [0s - 1m, 0s, 30s, 59s, 60.6s] {
      wait_until(window_start + time_in_window)
      lines = [
        "NEW ACME {id} SELL 1 10",
        "AMEND ACME {id} 2 10",
        "ORDER ACME {id}",
        "LIST ACME",
        "FILL ACME {id}",
        "TRADED ACME",
        "CANCEL ACME {id}",
        "CANCELALL BOLT",
        "WATCH BOLT",
        "UNWATCH BOLT",
        "HELLO",
      ]
      told.add(send("ann", lines.join("\n") + "\n"))
      told.add("at {server_time()}\n")
    }

    send_sigterm()
    since_start = scenarios.Checkpoint {}
    told.add(send("ann", "") + since_start.output() + since_start.log_lines().join("\n"))
  })

  told
}

// One moment is just after the server stops, and the other is the end of the window.
test "nothing that's sent or logged depends on the closing moment until it comes" with scenarios {
  told = in_own_run(() => all_that_is_told(2m))
  expect all_that_is_told(60.9s) == told
  for part in ["phase=random-window", "REFUSED widens", "BYE", "listening", "drew the closing"] {
    expect told.contains(part)
  }
}

test "every book is frozen after the close, even if the clock is set back" with scenarios {
  with_server(_ => {
    log_in("ann")
    expect send("ann", "NEW ACME a1 BUY 100 10.00\n") == "OK NEW ACME a1\n"
    wait(13m)
    move_clock(each(0s, 0s - 1h))
    late = replies("ann", ["NEW BOLT a2 BUY 1 1", "AMEND ACME a1 1 1", "CANCEL ACME a1"])
    expect late == List.filled(3, "REFUSED closed")
    expect send("ann", "ORDER ACME a1\n") == "OK ORDER ACME a1 BUY 100 10.00\n"
  })
}

test "a broker that retries on a full server is told when the auction has closed" with scenarios {
  with_three_brokers(window_start => {
    runtime.simulate_memory_shortage(true)
    for time_in_window in [0s - 1m, 0s, 59s] {
      wait_until(window_start + time_in_window)
      expect_logged_refusal("ann", "NEW ACME b1 BUY 1 10.00", "server-full")
    }

    wait_for_the_close(window_start)
    expect_logged_refusal("ann", "NEW ACME b1 BUY 1 10.00", "closed")
  })
}

// Each caller bids for one share.
test "orders that race the close are either in the opening figures or refused" with scenarios {
  with_callers(instant_window, window_start => {
    log_in("bob-2")
    _ = replies("bob-2", ["NEW ACME s SELL 100 10", "NEW ACME b BUY 1 10", "WATCH ACME"])

    answers = race_the_close(window_start, callers, at => ["NEW ACME {at} BUY 1 10"])
    accepted = answers.count(answer => answer != ["REFUSED closed"])
    for at, answer in answers {
      is_live = replies(callers[at], ["ORDER ACME {at}"]) != ["REFUSED unknown-order"]
      expect answer == [if is_live { "OK NEW ACME {at}" } else { "REFUSED closed" }]
    }

    updates = send("bob-2", "").lines()
    expect updates.count(update => update.contains("phase=closed")) == 1
    expect updates.last()
      == "INDICATIVE ACME phase=closed price=10.00 matched={1 + accepted} imbalance={accepted - 99}"
  })
}
