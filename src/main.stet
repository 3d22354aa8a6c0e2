// Reads the settings, and serves brokers until SIGTERM.
import cli
import net
import tasks
import server/config
import server/listener
import ./talk

// Runs a pre-open auction that closes at a random moment.
data Options is cli.Cli {
  listen: net.Address,  // where brokers connect
}

// The exit code is 2 for a bad setting, and 1 for any other failure.
fn main() {
  Options { listen: address } = cli.read<Options>("preopen")
  brokers = config.tokens_from_env("BROKERS")
  has_listened = listener.serve(
    address.host,
    address.port,
    talk.options,
    port => Console.line("listening on {address.line_with_port(port)}"),
    connection => talk.handle_connection(edit connection, brokers),
    talk.send_goodbye,
  )
  if not has_listened { tasks.quit(1) }
}
