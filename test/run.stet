// Runs the built server on real sockets, with its path in PROGRAM and a free port in PORT.
import exec
import net
import settings

const token: Literal = "token-for-ann-0123456789"

fn main() {
  program = Env.get("PROGRAM") else panic("PROGRAM isn't set")
  port = settings.port("PORT") else panic("PORT isn't set")
  command = exec.any_program(program, [
    "--listen=127.0.0.1:{port}",
    "--symbol=ACME=10",
    "--window-start={Clock.now() + 1h}",
    "--window-end={Clock.now() + 2h}",
  ])

  brokers = exec.EnvVar { name: "BROKERS", value: "ann:{token}" }
  start = exec.Start { output: :pipe, error: :inherit, settings: [brokers] }
  :started(server) = exec.start(command, start) else panic("the server didn't start")
  if Exec.stream(server, :output)?.next() is none { panic("the server didn't start") }

  client = net.connect("127.0.0.1", port)
  client.add("LOGIN {token}\n".bytes)
  if (client.next() else []).utf8_lossy() != "OK LOGIN ann\n" { panic("ann couldn't log in") }
  if exec.stop(server, :term, 10s) is not :exited(0) { panic("the server didn't stop cleanly") }
}
