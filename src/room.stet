// Whether there's memory for another order, symbol or connection. Nothing else is refused for lack
// of it, so memory is kept free for all that can happen to the live ones. If that ran out, the
// runtime would end every connection that asks an owner anything, and nobody could even cancel.
import server/config
import ./feed

// An amendment can give each order a price level of its own. That's 24 bytes, in a list that may
// have as much again to spare. The rest is for the book's table of orders, which grows in steps.
const bytes_kept_per_order = 72

// The runtime leaves an owner's task out of what it counts as lasting memory.
const bytes_per_owner = 2 << 10

// A quiet connection takes 15 KB, but one that sends far ahead of its replies took about 110 KB.
const bytes_per_connection = 128 << 10

pub shared port LiveOrders = Tally { add, bytes_kept }

// The number of books, and of live orders in them all.
pub type Tally { books: Size, orders: Size = 0 }

pub fn new_tally(books: Size) -> Tally { Tally { books } }

fn Tally.add(edit self, orders: Int) { @orders += orders }

fn Tally.bytes_kept(self) -> Int { @books * bytes_per_owner + @orders * bytes_kept_per_order }

pub fn has_room_for_an_order() -> Bool { config.has_memory_for_growth(LiveOrders.bytes_kept()) }

// Besides its owner, each symbol needs 2 KB for its inbox, its figures and a first order.
pub fn has_room_for_symbols(count: Size) -> Bool {
  config.has_memory_for_growth(count * (bytes_per_owner + (2 << 10)))
}

// What the listener is told that a connection takes. Orders can take 70% of the memory, and the
// runtime starts to end connections at about 90%, so connections get a sixth. The listener would
// give them half, so it's told three times their size.
pub fn bytes_budgeted_per_connection(symbol_count: Size) -> Int {
  3 * (bytes_per_connection + feed.bytes_per_watcher(symbol_count))
}
