// Handles one connection. Only its own task writes to it, and that task answers each line before it
// reads the next, which is what keeps the replies in order.
import logging
import net
import sockets { Sockets }
import tasks
import server/auth_throttle
import server/config
import server/listener
import server/mailbox
import ./feed { WatcherKey }
import ./lines
import ./market { Market }
import ./order { OrderKey }
import ./owners { Action, Answer, Call, Calls }
import ./places { Place, Places }
import ./protocol
import ./refusal { Refusal }
import ./room

pub fn options(symbol_count: Size) -> listener.Options {
  listener.Options {
    shutdown_timeout: 4s,
    read_timeout: lines.longest_pause,
    // Otherwise a browser's request is dropped with no reply. It's safe to read one, since any
    // first line but a LOGIN with a good token ends the connection.
    http: true,
    files_per_connection: 0,
    memory_per_connection: room.share_for_connection(symbol_count),
    limits: tasks.Limits { cpu: :per_slice(10s), memory: 32 << 20 },
  }
}

// However the connection ends, its Watcher is dropped, and that takes it off the feed.
unique type Watcher { key: WatcherKey } cleanup Market.leave(key)

pub fn handle_connection(edit connection: listener.Connection, brokers: config.Tokens) {
  // An owner is only asked about the orders of the broker that signed in on this connection.
  claim log_in.calls.size <= 1
  claim before mailbox.call<Call, Answer>(_, call, _) {
    any log_in(_, _) returned some(held) { call.key.broker == held.broker }
  }

  // Nothing else reads a line or sends one, so the replies keep the lines' order.
  claim never uses network.io except [log_in, send_updates, answer_next_line]

  // A connection that has ended doesn't stay on the feed.
  claim after log_in returned some(_) { Market.leave called }

  // It keeps its place for as long as it's served, and then gives it back.
  claim before answer_next_line(_, _, _, _) { Places.give_back never called }
  claim after Places.occupy returned some(_) { Places.give_back called }

  place = log_in(edit connection, brokers) else return
  watcher = Watcher { key: tasks.Notify.new() }
  var reader = lines.Reader.new()
  loop {
    send_updates(edit connection, watcher.key)
    answer_next_line(edit connection, edit reader, place.broker, watcher.key)
  }
}

// Goes through the symbols just once, so that busy ones can't crowd out the others or the replies.
fn send_updates(edit connection: listener.Connection, watcher: WatcherKey) {
  var last_sent: Text? = none
  loop {
    updates = Market.take_updates(watcher, after: last_sent)
    connection.send(updates.map(update => protocol.update_line(update)).join(""))
    connection.mark_idle()
    connection.flush()  // so that a reply isn't held back while the next line waits for its owner
    last_sent = updates.last()?.symbol else return
  }
}

// Returns without reading a line if there are updates to send first.
fn answer_next_line(
  edit connection: listener.Connection,
  edit reader: lines.Reader,
  broker: Str,
  watcher: WatcherKey,
) {
  // A line gets exactly one reply, unless the connection ends first.
  claim lines.Reader.next_or.calls.size <= 1
  claim listener.Connection.send.calls.size <= 1
  claim if succeeds {
    (listener.Connection.send returned _) != (lines.Reader.next_or returned none)
  }

  // It's the reply to that line, which is carried out once.
  claim reply_to.calls.size <= 1
  claim before reply_to(_, _, message) {
    last lines.Reader.next_or returned some(line) and line == message
  }

  claim before listener.Connection.send(_, bytes) {
    (last reply_to returned reply and bytes == reply.bytes)
      or (lines.Reader.next_or failed :too_long
        and last refuse returned refusal
        and bytes == refusal.bytes)
  }

  line = reader.next_or(
    edit connection,
    watcher,
    () => Market.has_updates(watcher),
  ) catch :too_long {
    connection.send(refuse(broker, [], :line_too_long))
    return
  }

  if line is some(message) { connection.send(reply_to(broker, watcher, message)) }
}

fn reply_to(broker: Str, watcher: WatcherKey, line: [u8]) -> Text {
  // An owner is asked once at most, and just what the line says.
  claim mailbox.call.calls.size <= 1
  claim before mailbox.call<Call, Answer>(_, call, _) {
    protocol.parse(line) returns request and asks_for(call, request)
  }

  // An order message is acknowledged if its owner made the change, and otherwise gets the refusal.
  claim if succeeds and protocol.parse(line) returns :change(symbol, id, change) {
    any mailbox.call<Call, Answer>(_, _, _) returned answer {
      match answer {
        :refused(refusal) => result == protocol.refusal_line(refusal)
        :changed(is_firm) => result == protocol.acknowledgement(symbol, id, change, is_firm)
        :canceled(_) | :found(_) | :listed(_) | :filled(_) | :traded(_) => false
      }
    }
  }

  claim if succeeds and protocol.parse(line) returns :cancel_all(symbol) {
    any mailbox.call<Call, Answer>(_, _, _) returned answer {
      match answer {
        :refused(refusal) => result == protocol.refusal_line(refusal)
        :canceled(count) => result == protocol.canceled_line(symbol, count)
        :changed(_) | :found(_) | :listed(_) | :filled(_) | :traded(_) => false
      }
    }
  }

  carry_out(protocol.parse(line), broker, watcher) catch Refusal(refusal) {
    refuse(broker, line, refusal)
  }
}

spec fn asks_for(call: Call, request: protocol.Request) -> Bool {
  match request {
    :change(symbol, id, change) =>
      call.symbol == symbol and call.key.id == id and call.action == :change(change)
    :cancel_all(symbol) => call.symbol == symbol and call.action is :cancel_all
    :look_up(symbol, id) => call.symbol == symbol and call.key.id == id and call.action is :look_up
    :list(symbol, after) => call.symbol == symbol and call.key.id == after and call.action is :list
    :fill(symbol, id) => call.symbol == symbol and call.key.id == id and call.action is :fill
    :traded(symbol) => call.symbol == symbol and call.action is :traded
    :watch(_) | :unwatch(_) => false
  }
}

// Returns the acknowledgement, or fails with the refusal.
fn carry_out(request: protocol.Request, broker: Str, watcher: WatcherKey) -> Text {
  match request {
    :change(symbol, id, change) => {
      :changed(is_firm) = ask_owner(symbol, OrderKey { broker, id }, :change(change))
        else panic("a change is made or refused")
      protocol.acknowledgement(symbol, id, change, is_firm)
    }
    :cancel_all(symbol) => {
      :canceled(count) = ask_owner(symbol, OrderKey { broker, id: "" }, :cancel_all)
        else panic("the orders are canceled, or that's refused")
      protocol.canceled_line(symbol, count)
    }
    :look_up(symbol, id) => {
      :found(order) = ask_owner(symbol, OrderKey { broker, id }, :look_up)
        else panic("a look-up finds its order or is refused")
      protocol.order_line(symbol, id, order)
    }
    :list(symbol, after) => {
      :listed(page) = ask_owner(symbol, OrderKey { broker, id: after }, :list)
        else panic("a list is given or refused")
      protocol.page_lines(symbol, page)
    }
    :fill(symbol, id) => {
      :filled(fill) =
        ask_owner(symbol, OrderKey { broker, id }, :fill) else panic("a fill is given or refused")
      protocol.fill_line(symbol, id, fill)
    }
    :traded(symbol) => {
      :traded(traded) = ask_owner(symbol, OrderKey { broker, id: "" }, :traded)
        else panic("totals are given or refused")
      protocol.traded_line(symbol, traded)
    }
    :watch(symbol) => {
      Market.watch(watcher, symbol)
      protocol.watch_line(symbol)
    }
    :unwatch(symbol) => {
      Market.unwatch(watcher, symbol)
      protocol.unwatch_line(symbol)
    }
  }
}

fn ask_owner(symbol: Str, key: OrderKey, action: Action) -> Answer {
  // This only fails at a shutdown. The change may have been made, so neither reply would be true.
  answer = mailbox.call(Calls, Call { symbol, key, action }) catch _ {
    fail listener.EndReason.aborted
  }

  if answer is :refused(refusal) { fail refusal }
  answer
}

// Logs a refusal, and returns the line that tells the broker.
fn refuse(broker: Str, line: [u8], refusal: Refusal) -> Text {
  claim logging.info called

  logging.info("refused", [
    ("broker", "{broker}"),
    ("code", "{refusal.code()}"),
    ("reason", "{refusal.explanation()}"),
    ("message", "{protocol.loggable(line)}"),
  ])

  protocol.refusal_line(refusal)
}

// Returns one of the broker's places, or none if the first line is refused.
fn log_in(edit connection: listener.Connection, brokers: config.Tokens) -> Place? {
  claim if succeeds and result is some(place) {
    auth_throttle.verify_token_text returned :valid(place.broker)
  }

  // A good token asks for a place, and is let in just if it gets one.
  claim after auth_throttle.verify_token_text returned :valid(name) { Places.occupy(name) called }
  claim before Places.occupy(_, _) { Places.occupy never returned some(_) }
  claim if succeeds { (result is not none) == Places.occupy returned some(_) }

  // Nobody is turned away without a reply and a line in the log. It only fails if the connection
  // has ended, and never for what the line held.
  claim if succeeds and result is none { logging.info called and listener.Connection.send called }
  claim if fails {
    listener.Connection.send failed _ or listener.Connection.read_line failed _
  }

  claim if listener.Connection.read_line failed :too_long {
    fails == listener.Connection.send failed _
  }

  broker = identify(edit connection, brokers) catch Refusal(refusal) {
    refuse_login(edit connection, refusal)
    return none
  }

  place = places.find(broker, connection.socket) else {
    refuse_login(edit connection, :too_many_connections, broker)
    return none
  }

  connection.send(protocol.welcome_line(broker))
  place
}

// Reads the first line, and returns the broker whose token it has.
fn identify(edit connection: listener.Connection, brokers: config.Tokens) -> Text {
  connection.mark_idle()

  // This mustn't use lines.Reader. The listener could then never evict a stranger to make room, or
  // time out one that sends nothing, and a line that's too long would only be refused at its end.
  line = connection.read_line(lines.max_size) catch :too_long { fail Refusal.line_too_long }
  match auth_throttle.verify_token_text(connection.socket, protocol.parse_login(line), brokers) {
    :valid(broker) => broker
    :invalid => fail Refusal.bad_token
    :try_later => fail Refusal.try_later
  }
}

// The log doesn't show the line, which could be a token with a slip in it.
fn refuse_login(edit connection: listener.Connection, refusal: Refusal, broker: Str? = none) {
  claim logging.info called

  address = connection.address()?.text() else "unknown"
  var fields: List<(LogLine, LogLine)> = [
    ("address", "{address}"),
    ("code", "{refusal.code()}"),
    ("reason", "{refusal.explanation()}"),
  ]

  if broker is some(name) { fields.insert(0, ("broker", "{name}")) }
  logging.info("refused", fields)
  connection.send(protocol.refusal_line(refusal))
}

// The listener calls this whenever a connection ends, unless handle_connection returned normally.
pub fn send_goodbye(socket: net.Conn, reason: listener.EndReason) {
  // A first line that there's no room to read also gets a reply and a line in the log.
  claim if reason is :full { logging.info called and Net.write called }

  match reason {
    :full => {
      address = Sockets.peer_address(socket)?.endpoint()?.address.text() else "unknown"
      logging.info("turned away", [("address", "{address}")])
      _ = Net.write(socket, protocol.bye_when_full)
    }
    :draining => _ = Net.write(socket, protocol.bye_when_stopping)
    :idle | :too_long | :stopped(_) | :closed | :aborted => {}
  }
}
