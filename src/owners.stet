// Each symbol has one task, its owner, which holds the book in a local variable and takes one call
// at a time. A mailbox is a port, so there can't be one for each symbol that's named at startup.
// Calls go to a single mailbox, and `route` hands each to its owner, which replies through it.
import queue { Queue }
import tasks
import server/mailbox
import ./book { Book, Change }
import ./market { Market }
import ./order { Order, OrderKey, Price }
import ./refusal { Refusal }
import ./room { LiveOrders }

pub data Listing { symbol: Text, reference: Price }

pub type Action = change(Change) | look_up
pub data Call { symbol: Text, key: OrderKey, action: Action }
pub type Answer = changed | found(Order) | refused(Refusal)

pub shared port Calls = mailbox.Mailbox<Call, Answer>

type Job = (mailbox.Ticket, Call)
pub type OwnerQueues { by_symbol: Map<Text, Queue<Job>> }
pub shared port Inboxes = OwnerQueues { has, handle }

// A connection has at most one call waiting, so the listener's limits bound these queues. With no
// limit of their own, a busy symbol never makes `route` wait.
pub fn new_inboxes(listings: [Listing]) -> OwnerQueues {
  var by_symbol = Map<Text, Queue<Job>>()
  for listing in listings { by_symbol[listing.symbol] = Queue<Job>.new(Size.max_items()) }
  OwnerQueues { by_symbol }
}

fn OwnerQueues.has(self, symbol: Str) -> Bool { @by_symbol.has(symbol) }

fn OwnerQueues.handle(
  edit self,
  symbol: Str,
  take request: queue.Request<Job>,
) -> queue.Response<Job> {
  edit inbox = @by_symbol.get(symbol) else panic("only a listed symbol is routed")
  inbox.handle(request)
}

// Runs the owners until this task is canceled.
pub fn run(listings: [Listing]) {
  _ = tasks.all(route, () => tasks.each_index(listings.size, at => own_book(listings[at])))
}

fn route() {
  while mailbox.receive(Calls) is some((ticket, call)) {
    if not Inboxes.has(call.symbol) {
      Calls.reply(ticket, :refused(:unknown_symbol))
    } else if not queue.put(request => Inboxes.handle(call.symbol, request), (ticket, call)) {
      break
    }
  }

  Calls.close()
}

fn own_book(listing: Listing) {
  var book = Book.new(listing.reference)
  while queue.pop<Job>(request => Inboxes.handle(listing.symbol, request)) is :ok((ticket, call)) {
    Calls.reply(ticket, answer(edit book, call) catch refusal { :refused(refusal) })
  }
}

fn answer(edit book: Book, call: Call) -> Answer fails Refusal {
  // Lack of memory never stops a cancel, an amendment or a look-up.
  claim if call.action is not :change(:enter(_)) { never fails :server_full }

  match call.action {
    :look_up => :found(book.order(call.key) else fail :unknown_order)
    :change(change) => {
      if change is :enter(_) and not room.has_room_for_an_order() { fail :server_full }
      orders_before = book.order_count()

      // Nothing may wait between these two lines, or the figures could move after the close.
      book.apply(call.key, change, Market.phase_at(Clock.now()))
      Market.publish(call.symbol, book.indicative)
      LiveOrders.add(book.order_count() - orders_before)
      :changed
    }
  }
}
