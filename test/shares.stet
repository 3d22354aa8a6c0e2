// Runs the built server with few connections, and has one broker try to take them all.
import net
import settings
import tasks
import ./harness {
  ask, converse_as, expect_line, hang_up, log_in, log_in_sockets, numbered_brokers, price_text,
  with_server, with_server_if_it_starts,
}

const share = 28  // of the 85 connections that 64 MB allows, for each of three brokers

const too_many = "REFUSED too-many-connections you have as many connections as one broker may"

fn main() {
  port = settings.port("PORT") else panic("PORT isn't set")
  with_server(port, ["ACME"], 1h, "64M", () => take_more_than_a_share(port))
  with_server(port, ["ACME"], 1h, "64M", () => reconnect_at_once(port))

  // 16 MB allows 21 connections.
  twelve = numbered_brokers(12)
  with_server(port, ["ACME"], 1h, "16M", twelve, () => reconnect_when_busy(port, twelve))
  for (count, should_start) in [(21, true), (22, false), (30, false)] {
    brokers = numbered_brokers(count)
    has_started = with_server_if_it_starts(port, ["ACME"], 1h, "16M", brokers, () => {
      _clients = brokers.map(broker => log_in(port, [broker]))
    })

    if has_started != should_start { panic("the server was wrong about {count} brokers") }
  }
}

fn take_more_than_a_share(port: net.Port) {
  var anns = List.filled_by(share, _ => log_in(port, ["ann"]))

  // She keeps her end of these open, and they're more than the server has room for.
  _refused = List.filled_by(100, _ => log_in(port, ["ann"], too_many))
  _bobs = List.filled_by(share, _ => log_in(port, ["bob"]))
  expect_line(ask(edit anns[0], "NEW ACME a BUY 1 1\n"), "OK NEW ACME a")

  hang_up(edit anns[1])
  anns[1] = log_in(port, ["ann"])
  _ = log_in(port, ["ann"], too_many)

  anns[2].abort(0)
  anns[2] = log_in(port, ["ann"])
  _ = log_in(port, ["ann"], too_many)
}

// The server can find a reset and the next LOGIN both waiting. That's rare, so this tries often.
fn reconnect_at_once(port: net.Port) {
  var anns = List.filled_by(share, _ => log_in(port, ["ann"]))
  for round in 0..10_000 {
    anns[round % share].abort(0)
    anns[round % share] = log_in(port, ["ann"])
  }
}

// Each broker's share is 1. With so many prices in the book, the last broker's line has to wait for
// milliseconds behind the others' amendments.
fn reconnect_when_busy(port: net.Port, brokers: [Text]) {
  for at, broker in brokers[..11] {
    lines = List.filled_by(4000, n => "NEW ACME o{n} BUY 1 {price_text(at * 4000 + n + 1)}\n")
    _ = converse_as(port, broker, lines.join(""))
  }

  tasks.cancel_when(
    () => leave_lines_behind(port, brokers[11]),
    () => tasks.each_index(11, at => amend_until_canceled(port, brokers[at])),
  )
}

fn amend_until_canceled(port: net.Port, broker: Str) {
  socket = log_in_sockets(port, [broker]).remove(0) catch e {
    panic("{broker} couldn't connect: {e}")
  }

  var reply = List<u8>()
  while Net.write(socket, "AMEND ACME o0 1 1.00\n") is :sent
      and Net.read(socket, edit reply, 256) is :ok(_) {
    reply.clear()
  }
}

fn leave_lines_behind(port: net.Port, broker: Str) {
  for _ in 0..1500 {
    socket = log_in_sockets(port, [broker]).remove(0)
    socket.add("ORDER ACME o1\n")
    Net.close(socket)
  }

  kept = log_in_sockets(port, [broker]).remove(0)
  started = Clock.monotonic()
  _ = log_in(port, [broker], too_many)
  if Clock.monotonic() - started > 1s { panic("a refusal took over a second") }
  Net.close(kept)
}
