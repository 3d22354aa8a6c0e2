// Each symbol has one task, its owner, which holds the book in a local variable and takes one call
// at a time. A mailbox is a port, so there can't be one for each symbol that's named at startup.
// Calls go to a single mailbox, and `route` hands each to its owner, which replies through it.
import tasks
import server/mailbox
import ./book { Book }
import ./market { Market }
import ./order { OrderKey, Price }
import ./refusal { Refusal }
import ./request { Answer, Request }
import ./room { LiveOrders }
import ./schedule { Phase }

pub data Listing { symbol: Text, reference: Price }

// A request, and the broker that sent it.
pub data Call { broker: Text, request: Request }

pub shared port Calls = mailbox.Mailbox<Call, Answer>

type Job = (mailbox.Ticket, Call)
type Inbox { jobs: Deque<Job> = Deque(), job_added: tasks.Notify }
pub type OwnerQueues { by_symbol: Map<Text, Inbox> }
pub shared port Inboxes = OwnerQueues { has, job_added, add, next }

// A connection has at most one call waiting, so the listener's limits bound these queues. With no
// limit of their own, a busy symbol never makes `route` wait.
pub fn new_inboxes(listings: [Listing]) -> OwnerQueues {
  var by_symbol = Map<Text, Inbox>()
  for listing in listings {
    by_symbol[listing.symbol] = Inbox { job_added: tasks.Notify.new() }
  }

  OwnerQueues { by_symbol }
}

fn OwnerQueues.has(self, symbol: Str) -> Bool { @by_symbol.has(symbol) }

fn OwnerQueues.inbox(self, symbol: Str) -> edit Inbox {
  @by_symbol.get(symbol) else panic("only a listed symbol is routed")
}

fn OwnerQueues.job_added(self, symbol: Str) -> tasks.Notify { @inbox(symbol).job_added }

fn OwnerQueues.add(edit self, symbol: Str, take job: Job) {
  edit inbox = @inbox(symbol)
  inbox.jobs.push_back(job)
  inbox.job_added.wake_all()
}

fn OwnerQueues.next(edit self, symbol: Str) -> Job? {
  edit inbox = @inbox(symbol)
  job = inbox.jobs.pop_front()

  // Otherwise every symbol would keep the memory of its longest backlog, as a queue.Queue does.
  if inbox.jobs.is_empty() { inbox.jobs.shrink_to_fit() }
  job
}

// Runs the owners until this task is canceled.
pub fn run(listings: [Listing]) {
  _ = tasks.all(route, () => tasks.each_index(listings.size, at => own_book(listings[at])))
}

fn route() {
  while mailbox.receive(Calls) is some((ticket, call)) {
    if Inboxes.has(call.request.symbol) {
      Inboxes.add(call.request.symbol, (ticket, call))
    } else {
      Calls.reply(ticket, :refused(:unknown_symbol))
    }
  }

  Calls.close()
}

fn own_book(listing: Listing) {
  var book = Book.new(listing.reference)
  job_added = Inboxes.job_added(listing.symbol)
  while job_added.wait_for_item(() => Inboxes.next(listing.symbol)) is :ok((ticket, call)) {
    reply = answer(edit book, call.broker, call.request) catch refusal { :refused(refusal) }
    Calls.reply(ticket, reply)
  }
}

fn answer(edit book: Book, broker: Str, request: Request) -> Answer fails Refusal {
  // The book is only given the caller's own request, with the phase that the clock has just given.
  claim before Market.phase_at(now) { last Clock.now returned time and time == now }
  claim before Book.apply(_, key, change, phase) {
    key.broker == broker and request.action == :change(key.id, change) and is_latest(phase)
  }

  claim before Book.cancel_all(_, whose, phase) {
    whose == broker and request.action is :cancel_all and is_latest(phase)
  }

  claim before Book.list(_, whose, after, phase) {
    whose == broker and request.action == :list(after) and is_latest(phase)
  }

  claim before Book.fill(_, key, phase) {
    key.broker == broker and request.action == :fill(key.id) and is_latest(phase)
  }

  claim before Book.traded(_, whose, phase) { whose == broker and is_latest(phase) }

  // A change reaches the book once, unless it's a new order and memory is short.
  claim Book.apply.calls.size <= 1
  claim Book.cancel_all.calls.size == if request.action is :cancel_all { 1 } else { 0 }
  claim if request.action is :change(_, _) {
    Book.apply called or (fails :server_full and room.has_room_for_an_order returned false)
  }

  claim if fails :server_full { request.action is :change(_, :enter(_)) }

  // The answer is the book's own, and a change is acknowledged just if the book took it.
  claim if succeeds {
    match request.action {
      :change(id, _) =>
        result == :changed(book.order(OrderKey { broker, id }) is some(order) and order.is_firm)
      :cancel_all => result is :canceled(count) and Book.cancel_all returned count
      :look_up(id) => book.order(OrderKey { broker, id }) is some(order) and result == :found(order)
      :list(_) => result is :listed(page) and Book.list returned page
      :fill(_) => result is :filled(fill) and Book.fill returned fill
      :traded => result is :traded(traded) and Book.traded returned traded
    }
  }

  claim (succeeds and result is :changed(_)) == Book.apply returned _
  claim (succeeds and result is :canceled(_)) == Book.cancel_all returned _

  // So is a refusal.
  claim every Book.apply(_, _, _, _) failed refusal { fails given and given == refusal }
  claim every Book.cancel_all(_, _, _) failed refusal { fails given and given == refusal }
  claim if fails and request.action is :look_up(id) {
    fails :unknown_order and book.order(OrderKey { broker, id }) is none
  }

  claim if fails and request.action is :list(_) | :fill(_) | :traded {
    Book.fill failed _ or Book.traded failed _
  }

  // Whatever else is wrong with a change, it's refused as closed just if the auction is. Nothing
  // gets `not_closed` then.
  claim if request.action is :change(_, _) | :cancel_all {
    last Market.phase_at returned phase and (phase is :closed) == fails :closed
  }

  claim if fails :not_closed { last Market.phase_at returned phase and phase is not :closed }

  // Only an accepted change alters the book, though a report may have its fills worked out.
  claim match request.action {
    :change(_, _) | :cancel_all => succeeds or identical(book, old book)
    :look_up(_) => identical(book, old book)
    :list(_) | :fill(_) | :traded => book.is_as_it_was(old book)
  }

  // Whatever is asked, a book can lose its last match only before the window.
  claim if (old book).indicative is not none and book.indicative is none { is_latest(:pre_open) }

  // Figures are published for each change that the book takes, and never otherwise.
  claim if succeeds and request.action is :change(_, _) | :cancel_all {
    Market.publish(request.symbol, book.indicative) called
  }

  claim before Market.publish(published, _) {
    published == request.symbol and (Book.apply returned _ or Book.cancel_all returned _)
  }

  match request.action {
    :look_up(id) => :found(book.order(OrderKey { broker, id }) else fail :unknown_order)
    :list(after) => :listed(book.list(broker, after, Market.phase_at(Clock.now())))
    :fill(id) => :filled(book.fill(OrderKey { broker, id }, Market.phase_at(Clock.now())))
    :traded => :traded(book.traded(broker, Market.phase_at(Clock.now())))
    :change(id, change) => {
      key = OrderKey { broker, id }
      orders_before = book.order_count()

      // Nothing can wait in this block, so the auction can't close partway through it.
      atomic Market {
        phase = Market.phase_at(Clock.now())

        // After the close, the book's `closed` comes first, so that a broker stops retrying.
        if change is :enter(_) and phase is not :closed and not room.has_room_for_an_order() {
          fail :server_full
        }

        book.apply(key, change, phase)
        Market.publish(request.symbol, book.indicative)
      }

      LiveOrders.add(book.order_count() - orders_before)
      :changed(book.is_firm(key))
    }
    :cancel_all => {
      count = atomic Market {
        canceled = book.cancel_all(broker, Market.phase_at(Clock.now()))
        Market.publish(request.symbol, book.indicative)
        canceled
      }

      LiveOrders.add(-count)
      :canceled(count)
    }
  }
}

// Whether the phase has been read, and this is what the latest reading gave.
spec fn is_latest(phase: Phase) -> Bool {
  last Market.phase_at returned read_phase and read_phase == phase
}
