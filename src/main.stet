// Reads the settings, and serves brokers until SIGTERM.
import cli
import logging
import net
import tasks
import server/config
import server/listener
import server/mailbox
import ./book
import ./dispatch
import ./listening
import ./login
import ./market { Market }
import ./owners { Calls, Inboxes, Listing }
import ./places { Places }
import ./protocol
import ./room { LiveOrders }
import ./schedule { Schedule }
import ./talk

// owners.answer is the only way to change a book or its published figures.
claim never uses book.Book.apply except [owners.answer]
claim never uses book.Book.cancel_all except [owners.answer]
claim never uses Market.publish except [owners.answer]

// A refusal is only worded by the two functions that log it.
claim never uses protocol.refusal_line except [dispatch.refuse, login.refuse]

// A schedule is only asked about the present, and only the timer sleeps by it. Anything else could
// find out the closing moment.
claim never uses Schedule.advance except [Market.phase_at]
claim never uses Market.phase_at except [owners.answer, market.keep_time]
claim never uses Schedule.sleep_toward_next_phase except [market.keep_time]

// Runs a pre-open auction that closes at a random moment.
data Options {
  listen: net.Address,          // where brokers connect
  symbols: List<(Text, Text)>,  // a symbol and its reference price, once for each symbol
  window_start: Moment,         // when the random window begins, as in 2027-01-07T08:58:00Z
  window_end: Moment,           // the latest that the auction can close
} where window_start < window_end, "--window-end has to be after --window-start"

Options is cli.Cli { symbols as "--symbol NAME=PRICE" }

// The exit code is 2 for a bad setting, and 1 for any other failure.
fn main() {
  // The auction runs by one draw, which is from the configured window.
  claim Schedule.draw.calls.size <= 1
  claim before market.new(drawn, _) {
    any cli.read<Options>(_, _, _, _, _) returned options {
      Schedule.draw(options.window_start, options.window_end) returned drawn
    }
  }

  Options { listen: address, symbols, window_start, window_end } = cli.read<Options>("preopen")
  listings = read_listings(symbols)
  brokers = config.tokens_from_env("BROKERS")
  limits = listening.options(listings.size)
  share = share_out(limits.effective_max_connections(), brokers.names().size)

  // A restart mustn't reopen an auction that has closed, or give it a second closing moment.
  if Clock.now() >= window_start { fail cli.invalid("preopen", "the window has already begun") }
  schedule = Schedule.draw(window_start, window_end)
  logging.info("drew the closing moment", [("from", "{window_start}"), ("to", "{window_end}")])

  with Market = market.new(schedule, listings.map(listing => listing.symbol)),
      LiveOrders = room.new_tally(listings.size),
      Places = places.new(share),
      Calls = mailbox.new(),
      Inboxes = owners.new_inboxes(listings) {
    has_listened = listener.serve(
      address.host,
      address.port,
      limits,
      port => Console.line("listening on {address.line_with_port(port)}"),
      connection => talk.handle_connection(edit connection, brokers),
      listening.send_goodbye,
      background: () => { _ = tasks.all(market.keep_time, () => owners.run(listings)) },
    )
    if not has_listened { tasks.quit(1) }
  }
}

// Returns how many connections each broker may have logged in.
fn share_out(connections: Size, brokers: Size) -> Size {
  claim fails == (connections < max(brokers, 1))
  claim if succeeds and brokers > 0 { result * brokers <= connections < (result + 1) * brokers }

  share = connections / max(brokers, 1)  // `BROKERS={}` lists none.
  if share == 0 {
    fail cli.invalid("preopen", "{brokers} brokers need a connection each, so raise STET_MEMORY")
  }

  logging.info("shared out the connections", [
    ("limit", "{connections}"),
    ("brokers", "{brokers}"),
    ("share", "{share}"),
  ])

  share
}

fn read_listings(symbols: [(Text, Text)]) -> List<Listing> {
  if symbols.is_empty() { fail cli.invalid("preopen", "give at least one --symbol") }
  if not room.has_room_for_symbols(symbols.size) {
    fail cli.invalid("preopen", "{symbols.size} symbols need more memory, so raise STET_MEMORY")
  }

  var seen = Set<Text>()
  symbols.map(((symbol, price)) => {
    if not protocol.is_name(symbol) { fail cli.invalid("preopen", "{symbol} can't be a symbol") }
    if not seen.add(symbol) { fail cli.invalid("preopen", "{symbol} is listed twice") }
    reference = protocol.parse_price(price) catch _ {
      fail cli.invalid("preopen", "{symbol} needs a reference price, such as 10.00")
    }

    Listing { symbol, reference }
  })
}
