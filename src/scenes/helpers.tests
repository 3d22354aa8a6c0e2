// What the scenes share. A scene runs the real main on a simulated network and clock, so a wait
// takes no time and a race can be repeated. Each other file in this folder has one subject's.
import sim
import tasks
import server/scenarios { checkpoint, start, wait, write_bytes }
import ../listening
import ../main

pub const brokers =
  "BROKERS=ann:token-for-ann-0123456789,bob:token-for-bob-0123456789,cat:token-for-cat-0123456789"

// For tests that act inside the window, so that the draw has no real chance of ending it first.
pub const long_window = 24h * 36_500

// This leaves no doubt about when the auction closes.
pub const instant_window = 1us

// Ann has two connections, which can race for the same order.
pub const callers: List<Text> = ["ann", "ann-2", "bob"]

// A scene's limit on connections is fixed, so a small share takes many brokers. Ann has a second
// token, which mustn't bring her a second share.
pub fn tokens_for_share(share: Int) -> Text {
  others = listening.options(4).effective_max_connections() / share - 3
  "{brokers},ann:spare-token-0123456789"
    + List.filled_by(others, n => ",{n}:token-for-{n}-0123456789").join("")
}

// Starts the server, with a window that begins in ten minutes. The scenario is given that moment.
pub fn with_server(window: Duration = 2m, tokens: Str = brokers, scenario: fn(Moment)) {
  scenarios.run(main.main, autostart: false, settings: [tokens], () => {
    window_start = server_time() + 10m
    start([
      "--listen=127.0.0.1:8090",
      "--symbol=ACME=10.00",
      "--symbol=BOLT=2.50",
      "--symbol=PENNY=0.03",
      "--symbol=TINY=0.07",
      "--window-start={window_start}",
      "--window-end={window_start + window}",
    ])

    scenario(window_start)
  })
}

// The same, with `callers` logged in.
pub fn with_callers(window: Duration = long_window, scenario: fn(Moment)) {
  with_server(window, window_start => {
    for connection in callers { log_in(connection) }
    scenario(window_start)
  })
}

// Ann, Bob and Cat are each logged in. The auction closes a minute into its window.
pub fn with_three_brokers(scenario: fn(Moment)) {
  Random.below.answer_next(1m.micros())
  with_server(window_start => {
    for connection in ["ann", "bob", "cat"] { log_in(connection) }
    scenario(window_start)
  })
}

// The same, but Ann bids for 100 shares at 10.00 and Bob sends these lines, and then the window
// begins.
pub fn in_window_with_bid(bobs_lines: [Str], scenario: fn(Moment)) {
  with_three_brokers(window_start => {
    expect_accepted("ann", ["NEW ACME b1 BUY 100 10.00"])
    expect_accepted("bob", bobs_lines)
    wait_until(window_start)
    scenario(window_start)
  })
}

// Waits until the auction of `with_three_brokers` closes.
pub fn wait_for_the_close(window_start: Moment) { wait_until(window_start + 1m) }

pub fn server_time() -> Moment { Moment.from_ms(checkpoint().at) }

pub fn wait_until(moment: Moment) { wait(moment - server_time()) }

// A connection is named for its broker, so Ann's first is "ann" and her second is "ann-2".
pub fn broker_of(connection: Str) -> Str { connection.cut('-').0 }

pub fn log_in(connection: Str) {
  broker = broker_of(connection)
  expect send(connection, "LOGIN token-for-{broker}-0123456789\n") == "OK LOGIN {broker}\n"
}

// Sends text on the named connection, which stays open, and returns what arrives within a second.
pub fn send(connection: Str, text: Str) -> Text {
  write_bytes(connection, text, 1s).bytes().utf8_lossy()
}

// Sends the lines all at once, and returns the replies, with each refusal cut down to its code.
pub fn replies(connection: Str, lines: [Str]) -> List<Text> {
  text = lines.map(line => "{line}\n").join("")
  send(connection, text).lines().map(reply => without_explanation(reply))
}

pub fn without_explanation(reply: Str) -> Text {
  if reply.words().list() is ["REFUSED", code, ..] { "REFUSED {code}" } else { reply }
}

// Each NEW, AMEND or CANCEL has to be acknowledged, and not as firm.
pub fn expect_accepted(connection: Str, lines: [Str]) {
  expect replies(connection, lines) == lines.map(line => "OK {line.words().list()[..3].join(" ")}")
}

// The log has to show the whole line, unless `shown` says otherwise.
pub fn expect_logged_refusal(connection: Str, line: Str, code: Str, shown: Str? = none) {
  since = checkpoint()
  expect replies(connection, [line]) == ["REFUSED {code}"]
  message = shown else line
  expect since.log_lines()
    .any(logged => logged.contains("code=\"{code}\"") and logged.contains("message=\"{message}\""))
}

// Returns a symbol's figures, as in "price=10.00 matched=60 imbalance=40".
pub fn published(connection: Str, symbol: Str) -> Text {
  update = replies(connection, ["WATCH {symbol}", "UNWATCH {symbol}"])[1]
  update[update.find_bytes("price=") else panic("no figures")..]
}

// Returns the first line of a LIST's reply, and the ids in the rest.
pub fn listed(connection: Str, line: Str) -> (Text, List<Text>) {
  lines = replies(connection, [line])
  (lines[0], lines[1..].map(item => Text(item.words().list()[2])))
}

// Has each connection send its lines just before an `instant_window` closes, on the moment or just
// after. Returns each one's replies.
pub fn race_the_close(
  window_start: Moment,
  connections: [Text],
  lines_for: concurrent fn(Int) -> List<Text>,
) -> List<List<Text>> {
  wait_until(window_start - 2ms)
  simulate(only: [], () => tasks.map_index(connections.size, at => {
    _ = tasks.sleep(1ms * Sim.below(4))
    replies(connections[at], lines_for(at))
  }))
}

// Lets a test run a second server, and compare what it says with the first.
pub fn in_own_run(transcript: fn() -> Text) -> Text {
  sim.in_own_run(() => transcript().into_bytes()).utf8_lossy()
}
