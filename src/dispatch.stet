// Carries out one line from a broker that has logged in, and returns the reply.
import logging
import server/listener
import server/mailbox
import ./feed { WatcherKey }
import ./market { Market }
import ./owners { Call, Calls }
import ./protocol { Command }
import ./refusal { Refusal }
import ./request { Answer, Request }

pub fn reply_to(broker: Str, watcher: WatcherKey, line: [u8]) -> Text {
  // An owner is asked once at most, and just what the line says.
  claim mailbox.call.calls.size <= 1
  claim before mailbox.call<Call, Answer>(_, call, _) {
    protocol.parse(line) returns :ask(request) and call.request == request
  }

  // An order message is acknowledged if its owner made the change, and otherwise gets the refusal.
  claim if succeeds
      and protocol.parse(line) returns :ask(Request { symbol, action: :change(id, change) }) {
    any mailbox.call<Call, Answer>(_, _, _) returned answer {
      match answer {
        :refused(refusal) => result == protocol.refusal_line(refusal)
        :changed(is_firm) => result == protocol.acknowledgement(symbol, id, change, is_firm)
        :canceled(_) | :found(_) | :listed(_) | :filled(_) | :traded(_) => false
      }
    }
  }

  claim if succeeds and protocol.parse(line) returns :ask(Request { symbol, action: :cancel_all }) {
    any mailbox.call<Call, Answer>(_, _, _) returned answer {
      match answer {
        :refused(refusal) => result == protocol.refusal_line(refusal)
        :canceled(count) => result == protocol.canceled_line(symbol, count)
        :changed(_) | :found(_) | :listed(_) | :filled(_) | :traded(_) => false
      }
    }
  }

  carry_out(protocol.parse(line), broker, watcher) catch Refusal(refusal) {
    refuse(broker, line, refusal)
  }
}

// Returns the acknowledgement, or fails with the refusal.
fn carry_out(command: Command, broker: Str, watcher: WatcherKey) -> Text {
  match command {
    :ask(request) => protocol.answer_lines(request, ask_owner(broker, request))
    :watch(symbol) => {
      Market.watch(watcher, symbol)
      protocol.watch_line(symbol)
    }
    :unwatch(symbol) => {
      Market.unwatch(watcher, symbol)
      protocol.unwatch_line(symbol)
    }
  }
}

fn ask_owner(broker: Str, request: Request) -> Answer {
  // This only fails at a shutdown. The change may have been made, so neither reply would be true.
  answer = mailbox.call(Calls, Call { broker, request }) catch _ { fail listener.EndReason.aborted }

  if answer is :refused(refusal) { fail refusal }
  answer
}

// Logs a refusal, and returns the line that tells the broker.
pub fn refuse(broker: Str, line: [u8], refusal: Refusal) -> Text {
  claim logging.info called

  logging.info("refused", [
    ("broker", "{broker}"),
    ("code", "{refusal.code()}"),
    ("reason", "{refusal.explanation()}"),
    ("message", "{protocol.loggable(line)}"),
  ])

  protocol.refusal_line(refusal)
}
