// Each broker's share of the connections.
import tasks
import server/scenarios { close, wait, write_bytes }
import ../model { Broker }
import ./helpers { log_in, replies, send, server_time, tokens_for_share, with_server }

const small_share = 3

const too_many = "REFUSED too-many-connections you have as many connections as one broker may\n"

type Ending = hang_up | hang_up_mid_line | hang_up_before_replies | stall_mid_line | stop_reading
type Visit = arrive(Broker) | arrive_and_hang_up(Broker) | leave(Broker, Ending)
type Visits = List<Visit> where it.size <= 8

fn end_connection(connection: Str, ending: Ending) {
  match ending {
    :hang_up => {}
    :hang_up_mid_line | :stall_mid_line => expect send(connection, "CANCEL AC") == ""
    :hang_up_before_replies => _ = write_bytes(connection, "WATCH ACME\nORDER ACME x\n", 0s)
    :stop_reading => _ = write_bytes(connection, "WATCH ACME\n".repeat(4000), 0s)
  }

  if ending is :stall_mid_line | :stop_reading { wait(70s) } else { close(connection) }
  wait(1s)
}

// Each broker begins one short of its share, and ends by trying for more than all of it.
fn check_visits(visits: [Visit]) {
  arrivals = Broker.all.map(broker => Visit.arrive(broker))
  first = List.filled(small_share - 1, arrivals).join([])
  last = List.filled(small_share + 1, arrivals).join([])
  var logged_in = Broker.all.map(_ => List<Text>())
  for at, visit in first + visits + last {
    match visit {
      :arrive(broker) => if logged_in[Int(broker)].size < small_share {
        log_in("{broker.name}-{at}")
        logged_in[Int(broker)].push("{broker.name}-{at}")
      } else {
        reply = write_bytes("{broker.name}-{at}", "LOGIN token-for-{broker.name}-0123456789\n", 1s)
        expect reply.bytes() == too_many and reply.is_closed()
      }
      :arrive_and_hang_up(broker) => {
        _ = write_bytes("{broker.name}-{at}", "LOGIN token-for-{broker.name}-0123456789\n", 0s)
        end_connection("{broker.name}-{at}", :hang_up)
      }
      :leave(broker, ending) => if logged_in[Int(broker)].pop() is some(connection) {
        end_connection(connection, ending)
      }
    }
  }

  for connection in logged_in.join([]) {
    expect send(connection, "UNWATCH ACME\n") == "OK UNWATCH ACME\n"
  }
}

test "a LOGIN is refused just when its broker has its share, however the others ended" (
  visits: Visits,
) with scenarios {
  with_server(tokens: tokens_for_share(small_share), _ => check_visits(visits))
}

// What a connection has just sent as it's closed, with none of it answered yet.
data Leftovers { lines: FewLines, ends_mid_line: Bool }
type FewLines = Int where 0 <= it <= 8
type Departures = List<Leftovers> where it.size <= 3

// A simulation resumes tasks late, as a busy server does.
test "a broker that closes a connection can open another at once, whatever few lines it left" (
  departures: Departures,
) with scenarios {
  set_time_limit(120s)
  with_server(tokens: tokens_for_share(1), _ => {
    log_in("ann")
    simulate(only: [], () => {
      for left in departures {
        text = "LIST ACME\n".repeat(left.lines) + if left.ends_mid_line { "CANCEL AC" } else { "" }
        _ = write_bytes("ann", text, 0s)
        close("ann")
        log_in("ann")
      }
    })
  })
}

// The last has sent more than the server has read, and is never going to read its replies.
test "a broker that has its share open is refused within a second" with scenarios {
  (sent, longest_wait) =
    each((Text(""), 200ms), ("CANCEL AC", 200ms), ("WATCH ACME\n".repeat(10_000), 1s))
  with_server(tokens: tokens_for_share(1), _ => {
    log_in("ann")
    _ = write_bytes("ann", sent, 0s)
    wait(1s)
    asked_at = server_time()
    expect send("ann-2", "LOGIN token-for-ann-0123456789\n") == too_many
    expect server_time() - asked_at < longest_wait
  })
}

test "the share is logged at the start, and so is a LOGIN beyond it, by name" with scenarios {
  with_server(tokens: tokens_for_share(1), _ => {
    since_start = scenarios.Checkpoint {}
    expect since_start.log_lines().any(line => line.trim().ends_with(" share=1"))
    log_in("ann")
    for n in 0..50 {
      expect send("ann-{n}", "LOGIN token-for-ann-0123456789\n") == too_many
    }

    expect since_start.log_lines().count(
      line => line.contains(`refused broker="ann"`) and line.contains(`"too-many-connections"`)
    ) == 50
    expect not since_start.was_logged("token-for-ann")

    // A short token isn't even tried from an address that has sent many bad ones.
    expect replies("stranger", ["LOGIN x"]) == ["REFUSED bad-token"]
  })
}

test "logins that race for a broker's places get just its share" with scenarios {
  with_server(tokens: tokens_for_share(small_share), _ => {
    answers = simulate(only: [], () => tasks.map_index(small_share + 2, at => {
      token = if at % 2 == 0 { "token-for-ann" } else { "spare-token" }
      send("ann-{at}", "LOGIN {token}-0123456789\n")
    }))

    expect answers.count(answer => answer == "OK LOGIN ann\n") == small_share
    expect answers.count(answer => answer == too_many) == 2
  })
}
