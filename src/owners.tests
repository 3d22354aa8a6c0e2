import ./metering { memory_left, metered }
import ./order { Order }
import ./request { Action }
import ./schedule { Schedule }

const most_callers = 100
const symbol_count = 4

type Deed = look_up | enter | amend | cancel | cancel_all
type Callers = Int where 0 <= it <= most_callers

// For each symbol in turn, this many brokers all do the same thing at once.
data Wave { deed: Deed, callers: Callers }
type Waves = List<Wave> where it.size <= 6

fn call_at_once(symbol: Str, wave: Wave) {
  tasks.each_index(wave.callers, n => {
    action: Action = match wave.deed {
      :look_up => :look_up("x")
      :enter => :change("x", :enter(Order { side: :buy, quantity: 1, limit: 1 }))
      :amend => :change("x", :amend(1, n + 1))
      :cancel => :change("x", :cancel)
      :cancel_all => :cancel_all
    }

    _ = mailbox.call(Calls, Call { broker: "{n}", request: Request { symbol, action } })
  })
}

// In a test, an owner takes each call as soon as it's sent. Starting them late, one by one, gives
// each the backlog that it could have on a busy server.
fn run_with_late_owners(listings: [Listing]) {
  _ = tasks.all(route, () => tasks.each_index(listings.size, at => {
    _ = tasks.sleep(1s * (at + 1))
    own_book(listings[at])
  }))
}

fn live_orders_after(waves: [Wave]) -> Int {
  var brokers = Set<Int>()
  for wave in waves {
    if wave.deed is :enter { brokers.extend(List.filled_by(wave.callers, n => n)) }
    if wave.deed is :cancel | :cancel_all { brokers.retain(n => n >= wave.callers) }
  }

  brokers.size * symbol_count
}

fn bytes_held_after(waves: [Wave]) -> Int {
  symbols = List.filled_by(1 + symbol_count, n => "S{n}")
  listings = symbols.map(symbol => Listing { symbol, reference: 1 })
  with Market = market.new(Schedule.draw(Clock.now() + 1h, Clock.now() + 2h), symbols),
      LiveOrders = room.new_tally(listings.size),
      Calls = mailbox.new(),
      Inboxes = new_inboxes(listings) {
    tasks.cancel_when(
      () => {
        // The mailbox keeps room for each caller, but only once for all the symbols.
        call_at_once(symbols[0], Wave { deed: :look_up, callers: most_callers })
        left_at_first = memory_left()
        for wave in waves {
          for symbol in symbols[1..] { call_at_once(symbol, wave) }
        }

        left_at_first - memory_left()
      },
      () => run_with_late_owners(listings),
    )
  }
}

// This allows 160 bytes for a slot in a book's maps. They grow by doubling and are trimmed once
// half of their entries have gone, so an order can have four slots, and its price level besides.
const most_bytes_per_order = 4 * 160 + 48

// The last wave cancels the orders of the first brokers, which may be all of them.
test "owners hold memory only for their live orders, whatever came before" (
  waves: Waves,
  leaving: Callers,
) {
  history = waves + [Wave { deed: :cancel, callers: leaving }]
  held = metered(() => bytes_held_after(history))
  expect held <= 1000 * symbol_count + most_bytes_per_order * live_orders_after(history)
}

test "a book that has just grown, and then lost nearly half of its orders, is within that bound" {
  (entering, leaving) = each((65, 32), (81, 40))
  history = [Wave { deed: :enter, callers: entering }, Wave { deed: :cancel, callers: leaving }]
  held = metered(() => bytes_held_after(history))
  expect held <= most_bytes_per_order * live_orders_after(history)
}
