// Carries out one line from a broker that has logged in, and returns the reply.
import logging
import server/listener
import server/mailbox
import ./feed { WatcherKey }
import ./market { Market }
import ./order { OrderKey }
import ./owners { Action, Answer, Call, Calls }
import ./protocol
import ./refusal { Refusal }

pub fn reply_to(broker: Str, watcher: WatcherKey, line: [u8]) -> Text {
  // An owner is asked once at most, and just what the line says.
  claim mailbox.call.calls.size <= 1
  claim before mailbox.call<Call, Answer>(_, call, _) {
    protocol.parse(line) returns request and asks_for(call, request)
  }

  // An order message is acknowledged if its owner made the change, and otherwise gets the refusal.
  claim if succeeds and protocol.parse(line) returns :change(symbol, id, change) {
    any mailbox.call<Call, Answer>(_, _, _) returned answer {
      match answer {
        :refused(refusal) => result == protocol.refusal_line(refusal)
        :changed(is_firm) => result == protocol.acknowledgement(symbol, id, change, is_firm)
        :canceled(_) | :found(_) | :listed(_) | :filled(_) | :traded(_) => false
      }
    }
  }

  claim if succeeds and protocol.parse(line) returns :cancel_all(symbol) {
    any mailbox.call<Call, Answer>(_, _, _) returned answer {
      match answer {
        :refused(refusal) => result == protocol.refusal_line(refusal)
        :canceled(count) => result == protocol.canceled_line(symbol, count)
        :changed(_) | :found(_) | :listed(_) | :filled(_) | :traded(_) => false
      }
    }
  }

  carry_out(protocol.parse(line), broker, watcher) catch Refusal(refusal) {
    refuse(broker, line, refusal)
  }
}

spec fn asks_for(call: Call, request: protocol.Request) -> Bool {
  match request {
    :change(symbol, id, change) =>
      call.symbol == symbol and call.key.id == id and call.action == :change(change)
    :cancel_all(symbol) => call.symbol == symbol and call.action is :cancel_all
    :look_up(symbol, id) => call.symbol == symbol and call.key.id == id and call.action is :look_up
    :list(symbol, after) => call.symbol == symbol and call.key.id == after and call.action is :list
    :fill(symbol, id) => call.symbol == symbol and call.key.id == id and call.action is :fill
    :traded(symbol) => call.symbol == symbol and call.action is :traded
    :watch(_) | :unwatch(_) => false
  }
}

// Returns the acknowledgement, or fails with the refusal.
fn carry_out(request: protocol.Request, broker: Str, watcher: WatcherKey) -> Text {
  match request {
    :change(symbol, id, change) => {
      :changed(is_firm) = ask_owner(symbol, OrderKey { broker, id }, :change(change))
        else panic("a change is made or refused")
      protocol.acknowledgement(symbol, id, change, is_firm)
    }
    :cancel_all(symbol) => {
      :canceled(count) = ask_owner(symbol, OrderKey { broker, id: "" }, :cancel_all)
        else panic("the orders are canceled, or that's refused")
      protocol.canceled_line(symbol, count)
    }
    :look_up(symbol, id) => {
      :found(order) = ask_owner(symbol, OrderKey { broker, id }, :look_up)
        else panic("a look-up finds its order or is refused")
      protocol.order_line(symbol, id, order)
    }
    :list(symbol, after) => {
      :listed(page) = ask_owner(symbol, OrderKey { broker, id: after }, :list)
        else panic("a list is given or refused")
      protocol.page_lines(symbol, page)
    }
    :fill(symbol, id) => {
      :filled(fill) =
        ask_owner(symbol, OrderKey { broker, id }, :fill) else panic("a fill is given or refused")
      protocol.fill_line(symbol, id, fill)
    }
    :traded(symbol) => {
      :traded(traded) = ask_owner(symbol, OrderKey { broker, id: "" }, :traded)
        else panic("totals are given or refused")
      protocol.traded_line(symbol, traded)
    }
    :watch(symbol) => {
      Market.watch(watcher, symbol)
      protocol.watch_line(symbol)
    }
    :unwatch(symbol) => {
      Market.unwatch(watcher, symbol)
      protocol.unwatch_line(symbol)
    }
  }
}

fn ask_owner(symbol: Str, key: OrderKey, action: Action) -> Answer {
  // This only fails at a shutdown. The change may have been made, so neither reply would be true.
  answer = mailbox.call(Calls, Call { symbol, key, action }) catch _ {
    fail listener.EndReason.aborted
  }

  if answer is :refused(refusal) { fail refusal }
  answer
}

// Logs a refusal, and returns the line that tells the broker.
pub fn refuse(broker: Str, line: [u8], refusal: Refusal) -> Text {
  claim logging.info called

  logging.info("refused", [
    ("broker", "{broker}"),
    ("code", "{refusal.code()}"),
    ("reason", "{refusal.explanation()}"),
    ("message", "{protocol.loggable(line)}"),
  ])

  protocol.refusal_line(refusal)
}
