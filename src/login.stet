// Reads a connection's first line, and lets its broker in or turns it away.
import logging
import server/auth_throttle
import server/config
import server/listener
import ./lines
import ./places { Place, Places }
import ./protocol
import ./refusal { Refusal }

// Returns one of the broker's places, or none if the first line is refused.
pub fn log_in(edit connection: listener.Connection, brokers: config.Tokens) -> Place? {
  claim if succeeds and result is some(place) {
    auth_throttle.verify_token_text returned :valid(place.broker)
  }

  // A good token asks for a place, and is let in just if it gets one.
  claim after auth_throttle.verify_token_text returned :valid(name) { Places.occupy(name) called }
  claim before Places.occupy(_, _) { Places.occupy never returned some(_) }
  claim if succeeds { (result is not none) == Places.occupy returned some(_) }

  // Nobody is turned away without a reply and a line in the log. It only fails if the connection
  // has ended, and never for what the line held.
  claim if succeeds and result is none { logging.info called and listener.Connection.send called }
  claim if fails {
    listener.Connection.send failed _ or listener.Connection.read_line failed _
  }

  claim if listener.Connection.read_line failed :too_long {
    fails == listener.Connection.send failed _
  }

  broker = identify(edit connection, brokers) catch Refusal(refusal) {
    refuse(edit connection, refusal)
    return none
  }

  place = places.find(broker, connection.socket) else {
    refuse(edit connection, :too_many_connections, broker)
    return none
  }

  connection.send(protocol.welcome_line(broker))
  place
}

// Reads the first line, and returns the broker whose token it has.
fn identify(edit connection: listener.Connection, brokers: config.Tokens) -> Text {
  connection.mark_idle()

  // This mustn't use lines.Reader. The listener could then never evict a stranger to make room, or
  // time out one that sends nothing, and a line that's too long would only be refused at its end.
  line = connection.read_line(lines.max_size) catch :too_long { fail Refusal.line_too_long }
  match auth_throttle.verify_token_text(connection.socket, protocol.parse_login(line), brokers) {
    :valid(broker) => broker
    :invalid => fail Refusal.bad_token
    :try_later => fail Refusal.try_later
  }
}

// The log doesn't show the line, which could be a token with a slip in it.
fn refuse(edit connection: listener.Connection, refusal: Refusal, broker: Str? = none) {
  claim logging.info called

  address = connection.address()?.text() else "unknown"
  var fields: List<(LogLine, LogLine)> = [
    ("address", "{address}"),
    ("code", "{refusal.code()}"),
    ("reason", "{refusal.explanation()}"),
  ]

  if broker is some(name) { fields.insert(0, ("broker", "{name}")) }
  logging.info("refused", fields)
  connection.send(protocol.refusal_line(refusal))
}
