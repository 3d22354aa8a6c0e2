// A connection's first line.
import server/scenarios { checkpoint, write_bytes }
import ./helpers { replies, send, with_server }

test "a token says which broker is calling" with scenarios {
  with_server(_ => {
    expect send("ann", "LOGIN token-for-ann-0123456789\n") == "OK LOGIN ann\n"
    expect send("bob", "LOGIN token-for-bob-0123456789\r\n") == "OK LOGIN bob\n"
  })
}

test "a connection that doesn't begin with a good token is closed" with scenarios {
  with_server(_ => {
    guess = write_bytes("guesser", "LOGIN ann\nLOGIN token-for-ann-0123456789\n", 1s)
    expect guess.bytes() == "REFUSED bad-token no broker has that token\n"
    expect guess.is_closed()

    order = write_bytes("stranger", "NEW ACME b1 BUY 100 10.00\n", 1s)
    expect order.bytes() == "REFUSED login-required send LOGIN and your token first\n"
    expect order.is_closed()
  })
}

test "a refused login is logged, without what was sent" with scenarios {
  (line, code) = each(
    ("LOGIN token-for-ann-012345678", "bad-token"),
    ("login token-for-ann-0123456789", "login-required"),
  )

  with_server(_ => {
    since = checkpoint()
    expect replies("stranger", [line]) == ["REFUSED {code}"]
    expect since.log_lines().any(logged => logged.contains("refused") and logged.contains(code))
    expect since.was_logged("address=")
    expect not since.was_logged("token-for-ann")
  })
}

test "a first line that's too long is refused and logged, without what was sent" with scenarios {
  too_long = "REFUSED line-too-long a line has at most 256 bytes\n"
  (token, reply) = each(
    ("x".repeat(250), Text("REFUSED bad-token no broker has that token\n")),
    ("x".repeat(251), too_long),
    ("token-for-ann-0123456789" + "x".repeat(5000), too_long),
  )

  with_server(_ => {
    since = checkpoint()
    told = write_bytes("stranger", "LOGIN {token}\n", 1s)
    expect told.bytes() == reply and told.is_closed()
    expect since.log_lines().count(logged => logged.contains("refused address=")) == 1
    expect not since.was_logged("token-for-ann") and not since.was_logged("xxx")
  })
}

test "a first line that's too long is refused without waiting for its ending" with scenarios {
  with_server(_ => {
    expect send("stranger", "LOGIN " + "x".repeat(300))
      == "REFUSED line-too-long a line has at most 256 bytes\n"
  })
}

// The last three begin as a browser's protocols do: HTTP, TLS and STUN.
const greetings: List<List<u8>> = [
  [],
  copy "LOGIN ".bytes,
  copy "GET / HTTP/1.1\r\n".bytes,
  [0x16, 3, 1, 2, 0, 1, 0, 1, 0xfc, 3, 3],
  [0, 1, 0, 0, 0x21, 0x12, 0xa4, 0x42],
]

type Padding = Int where 0 <= it <= 600

test "whatever a first line holds, it's refused with one reply and one line in the log" (
  bytes: List<u8>,
  padding: Padding,
) with scenarios {
  line = concat([each(greetings), bytes, "x".repeat(padding), "\n"])
  with_server(_ => {
    since = checkpoint()
    told = write_bytes("stranger", line, 1s)
    expect told.bytes().starts_with("REFUSED ") and told.is_closed()
    expect told.bytes().count(byte => byte == '\n') == 1
    expect since.log_lines().count(logged => logged.contains("refused address=")) == 1
  })
}
