// What the log shows of a refused line, which is never a token.
import server/scenarios { checkpoint, write_bytes }
import ./helpers { expect_logged_refusal, log_in, replies, send, with_server, with_three_brokers }

test "refusals are logged, and tokens aren't" with scenarios {
  with_server(_ => {
    since = checkpoint()
    log_in("ann")
    _ = replies("ann", ["CANCEL ACME a1", "LOGIN token-for-ann-0123456789"])
    expect since.was_logged(`refused broker="ann" code="unknown-order"`)
    expect since.was_logged(`message="CANCEL ACME a1"`)
    expect since.was_logged(`code="bad-message"`)
    expect not since.was_logged("token-for-ann")
  })
}

test "a LOGIN that's run into an order line isn't logged" with scenarios {
  with_server(_ => {
    since = checkpoint()
    log_in("ann")
    expect replies("ann", [
      "NEW ACME x BUY 1 1.00LOGIN token-for-ann-0123456789",
      "CANCEL ACMELOGIN token-for-ann-0123456789",
    ]) == ["REFUSED bad-message", "REFUSED unknown-symbol"]
    expect not since.was_logged("token-for-ann")
    expect since.was_logged(`message="NEW ACME x BUY 1 1.00"`)
    expect since.was_logged(`message="CANCEL ACME"`)
  })
}

test "the log shows nothing of a WATCH, and cuts an id short at the word LOGIN" with scenarios {
  with_three_brokers(_ => {
    expect_logged_refusal("ann", "WATCH NOPE", "unknown-symbol", shown: "")
    expect_logged_refusal("ann", "NEW ACME xLOGINy BUY 0 1", "bad-quantity", shown: "NEW ACME x")
    expect send("ann", "NEW ACME xLOGINy BUY 1 1\n") == "OK NEW ACME xLOGINy\n"
  })
}

// What's left of a line that has lost its ending, and perhaps more, or has picked up stray bytes.
table Opening | line: Str {
  new         | "NEW ACME x BUY 1 1.00"
  amend       | "AMEND ACME x 1 1.00"
  cancel      | "CANCEL ACME x"
  cancel_all  | "CANCELALL ACME"
  order       | "ORDER ACME x"
  list        | "LIST ACME x"
  fill        | "FILL ACME x"
  traded      | "TRADED ACME"
  watch       | "WATCH ACME"
  login       | "LOGIN token-for-bob-0123456789"
}

type Cut = Int where 0 <= it <= 30
type Stray = List<u8> where it.size <= 3 and not it.has('\n')
data Fragment { opening: Opening, bytes_lost: Cut, stray: Stray }
type Fragments = List<Fragment> where it.size <= 3

fn run_together(fragments: [Fragment]) -> List<u8> {
  fragments.flat_map(fragment => {
    line = fragment.opening.line
    concat([line[..max(line.size - fragment.bytes_lost, 0)], fragment.stray])
  })
}

test "no token is logged, whatever its LOGIN is run into" (
  before: Fragments,
  after: Fragments,
  is_logged_in: Bool,
) with scenarios {
  line = concat([run_together(before), "LOGIN token-for-ann-0123456789", run_together(after), "\n"])
  with_server(_ => {
    if is_logged_in { log_in("ann") }
    since = checkpoint()
    reply = write_bytes("ann", line, 1s).bytes()
    expect since.was_logged("refused") == reply.starts_with("REFUSED ")
    expect not since.was_logged("token-for-")
  })
}
