// Handles one connection. Only its own task writes to it, and that task answers each line before it
// reads the next, which is what keeps the replies in order.
import net
import tasks
import server/auth_throttle
import server/config
import server/listener

const max_line_size = 256

pub const options: listener.Options = listener.Options {
  shutdown_timeout: 4s,
  read_timeout: 60s,
  files_per_connection: 0,
  limits: tasks.Limits { cpu: :per_slice(10s), memory: 4 << 20 },
}

pub fn handle_connection(edit connection: listener.Connection, brokers: config.Tokens) {
  _ = log_in(edit connection, brokers) else return
}

// Returns the broker's name, or none if the first line isn't a good LOGIN.
fn log_in(edit connection: listener.Connection, brokers: config.Tokens) -> Text? {
  connection.mark_idle()
  line = connection.read_line(max_line_size).utf8_lossy()
  ["LOGIN", token] = line.words().list() else {
    connection.send("REFUSED login-required send LOGIN and your token first\n")
    return none
  }

  match auth_throttle.verify_token_text(connection.socket, token, brokers) {
    :valid(broker) => {
      connection.send("OK LOGIN {broker}\n")
      return broker
    }
    :invalid => connection.send("REFUSED bad-token no broker has that token\n")
    :try_later => connection.send("REFUSED try-later your address has sent too many bad tokens\n")
  }

  none
}

// The listener calls this whenever a connection ends, unless handle_connection returned normally.
pub fn send_goodbye(socket: net.Conn, reason: listener.EndReason) {
  match reason {
    :full => _ = Net.write(socket, "BYE the server has too many connections\n")
    :draining => _ = Net.write(socket, "BYE the server is stopping\n")
    :idle | :too_long | :stopped(_) | :closed | :aborted => {}
  }
}
