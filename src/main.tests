// These tests run the real main on a simulated network and clock, so a wait takes no time and a
// race can be repeated.
import server/scenarios { write_bytes }

const brokers = "BROKERS=ann:token-for-ann-0123456789,bob:token-for-bob-0123456789"

fn with_server(scenario: fn()) {
  scenarios.run(main, settings: [brokers, "--listen", "127.0.0.1:8090"], scenario)
}

// Sends text on the named connection, which stays open, and returns what arrives within a second.
fn send(connection: Str, text: Str) -> Text {
  write_bytes(connection, text, 1s).bytes().utf8_lossy()
}

test "a token says which broker is calling" with scenarios {
  with_server(() => {
    expect send("a", "LOGIN token-for-ann-0123456789\n") == "OK LOGIN ann\n"
    expect send("b", "LOGIN token-for-bob-0123456789\r\n") == "OK LOGIN bob\n"
  })
}

test "a connection that doesn't begin with a good token is closed" with scenarios {
  with_server(() => {
    guess = write_bytes("a", "LOGIN ann\nLOGIN token-for-ann-0123456789\n", 1s)
    expect guess.bytes() == "REFUSED bad-token no broker has that token\n"
    expect guess.is_closed()

    order = write_bytes("b", "NEW ACME b1 BUY 100 10.00\n", 1s)
    expect order.bytes() == "REFUSED login-required send LOGIN and your token first\n"
    expect order.is_closed()
  })
}
