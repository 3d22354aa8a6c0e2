// Handles one connection. Only its own task writes to it, and that task answers each line before it
// reads the next, which is what keeps the replies in order.
import tasks
import server/config
import server/listener
import server/mailbox
import ./dispatch { refuse, reply_to }
import ./feed { WatcherKey }
import ./lines { Reader }
import ./login { log_in }
import ./market { Market }
import ./owners { Call }
import ./places { Places }
import ./protocol
import ./request { Answer }

// However the connection ends, its Watcher is dropped, and that takes it off the feed.
unique type Watcher { key: WatcherKey } cleanup Market.leave(key)

pub fn handle_connection(edit connection: listener.Connection, brokers: config.Tokens) {
  // An owner is only asked about the orders of the broker that signed in on this connection.
  claim log_in.calls.size <= 1
  claim before mailbox.call<Call, Answer>(_, call, _) {
    any log_in(_, _) returned some(held) { call.broker == held.broker }
  }

  // Nothing else reads a line or sends one, so the replies keep the lines' order.
  claim never uses network.io except [log_in, send_updates, answer_next_line]

  // A connection that has ended doesn't stay on the feed.
  claim after log_in returned some(_) { Market.leave called }

  // It keeps its place for as long as it's served, and then gives it back.
  claim before answer_next_line(_, _, _, _) { Places.give_back never called }
  claim after Places.occupy returned some(_) { Places.give_back called }

  place = log_in(edit connection, brokers) else return
  watcher = Watcher { key: tasks.Notify.new() }
  var reader = Reader.new()
  loop {
    send_updates(edit connection, watcher.key)
    answer_next_line(edit connection, edit reader, place.broker, watcher.key)
  }
}

// Goes through the symbols just once, so that busy ones can't crowd out the others or the replies.
fn send_updates(edit connection: listener.Connection, watcher: WatcherKey) {
  var last_sent: Text? = none
  loop {
    updates = Market.take_updates(watcher, after: last_sent)
    connection.send(updates.map(update => protocol.update_line(update)).join(""))
    connection.mark_idle()
    connection.flush()  // so that a reply isn't held back while the next line waits for its owner
    last_sent = updates.last()?.symbol else return
  }
}

// Returns without reading a line if there are updates to send first.
fn answer_next_line(
  edit connection: listener.Connection,
  edit reader: Reader,
  broker: Str,
  watcher: WatcherKey,
) {
  // A line gets exactly one reply, unless the connection ends first.
  claim Reader.next_or.calls.size <= 1
  claim listener.Connection.send.calls.size <= 1
  claim if succeeds {
    (listener.Connection.send returned _) != (Reader.next_or returned none)
  }

  // It's the reply to that line, which is carried out once.
  claim reply_to.calls.size <= 1
  claim before reply_to(_, _, message) {
    last Reader.next_or returned some(line) and line == message
  }

  claim before listener.Connection.send(_, bytes) {
    (last reply_to returned reply and bytes == reply.bytes)
      or (Reader.next_or failed :too_long
        and last refuse returned refusal
        and bytes == refusal.bytes)
  }

  line = reader.next_or(
    edit connection,
    watcher,
    () => Market.has_updates(watcher),
  ) catch :too_long {
    connection.send(refuse(broker, [], :line_too_long))
    return
  }

  if line is some(message) { connection.send(reply_to(broker, watcher, message)) }
}
