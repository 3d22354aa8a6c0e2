// The listener's settings, and what a client is told when the listener ends its connection.
import logging
import net
import sockets { Sockets }
import tasks
import server/listener
import ./lines
import ./protocol
import ./room

pub fn options(symbol_count: Size) -> listener.Options {
  listener.Options {
    // How long lines that are under way have to finish after SIGTERM. SPEC.md gives no figure, so
    // this is the one in Stet's starter.
    shutdown_timeout: 4s,
    // A LOGIN may pause for as long as any other line.
    read_timeout: lines.longest_pause,
    // Otherwise a browser's request is dropped with no reply. It's safe to read one, since any
    // first line but a LOGIN with a good token ends the connection.
    http: true,
    // These two decide how many connections fit. A connection opens no file besides its socket.
    files_per_connection: 0,
    memory_per_connection: room.bytes_budgeted_per_connection(symbol_count),
    // These only end a connection whose task has gone wrong. The time is the listener's default,
    // and the memory is a round figure, far above what room.stet expects a connection to take.
    limits: tasks.Limits { cpu: :per_slice(10s), memory: 32 << 20 },
  }
}

// The listener calls this whenever a connection ends, unless handle_connection returned normally.
pub fn send_goodbye(socket: net.Conn, reason: listener.EndReason) {
  // A first line that there's no room to read also gets a reply and a line in the log.
  claim if reason is :full { logging.info called and Net.write called }

  match reason {
    :full => {
      address = Sockets.peer_address(socket)?.endpoint()?.address.text() else "unknown"
      logging.info("turned away", [("address", "{address}")])
      _ = Net.write(socket, protocol.bye_when_full)
    }
    :draining => _ = Net.write(socket, protocol.bye_when_stopping)
    :idle | :too_long | :stopped(_) | :closed | :aborted => {}
  }
}
