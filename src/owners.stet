// Each symbol has one task, its owner, which holds the book in a local variable and takes one call
// at a time. A mailbox is a port, so there can't be one for each symbol that's named at startup.
// Calls go to a single mailbox, and `route` hands each to its owner, which replies through it.
import tasks
import server/mailbox
import ./book { Book, Change, Fill, Page, Traded }
import ./market { Market }
import ./order { Order, OrderKey, Price }
import ./refusal { Refusal }
import ./room { LiveOrders }

pub data Listing { symbol: Text, reference: Price }

pub type Action = change(Change) | cancel_all | look_up | list | fill | traded

// The key's id is empty if the line names none. A list begins after it.
pub data Call { symbol: Text, key: OrderKey, action: Action }

pub type Answer =
  | changed(is_firm: Bool)
  | canceled(count: Size)
  | found(Order)
  | listed(Page)
  | filled(Fill)
  | traded(Traded)
  | refused(Refusal)

pub shared port Calls = mailbox.Mailbox<Call, Answer>

type Job = (mailbox.Ticket, Call)
type Inbox { jobs: Deque<Job> = Deque(), job_added: tasks.Notify }
pub type OwnerQueues { by_symbol: Map<Text, Inbox> }
pub shared port Inboxes = OwnerQueues { has, job_added, add, next }

// A connection has at most one call waiting, so the listener's limits bound these queues. With no
// limit of their own, a busy symbol never makes `route` wait.
pub fn new_inboxes(listings: [Listing]) -> OwnerQueues {
  var by_symbol = Map<Text, Inbox>()
  for listing in listings {
    by_symbol[listing.symbol] = Inbox { job_added: tasks.Notify.new() }
  }

  OwnerQueues { by_symbol }
}

fn OwnerQueues.has(self, symbol: Str) -> Bool { @by_symbol.has(symbol) }

fn OwnerQueues.inbox(self, symbol: Str) -> edit Inbox {
  @by_symbol.get(symbol) else panic("only a listed symbol is routed")
}

fn OwnerQueues.job_added(self, symbol: Str) -> tasks.Notify { @inbox(symbol).job_added }

fn OwnerQueues.add(edit self, symbol: Str, take job: Job) {
  edit inbox = @inbox(symbol)
  inbox.jobs.push_back(job)
  inbox.job_added.wake_all()
}

fn OwnerQueues.next(edit self, symbol: Str) -> Job? {
  edit inbox = @inbox(symbol)
  job = inbox.jobs.pop_front()

  // Otherwise every symbol would keep the memory of its longest backlog, as a queue.Queue does.
  if inbox.jobs.is_empty() { inbox.jobs.shrink_to_fit() }
  job
}

// Runs the owners until this task is canceled.
pub fn run(listings: [Listing]) {
  _ = tasks.all(route, () => tasks.each_index(listings.size, at => own_book(listings[at])))
}

fn route() {
  while mailbox.receive(Calls) is some((ticket, call)) {
    if Inboxes.has(call.symbol) {
      Inboxes.add(call.symbol, (ticket, call))
    } else {
      Calls.reply(ticket, :refused(:unknown_symbol))
    }
  }

  Calls.close()
}

fn own_book(listing: Listing) {
  var book = Book.new(listing.reference)
  job_added = Inboxes.job_added(listing.symbol)
  while job_added.wait_for_item(() => Inboxes.next(listing.symbol)) is :ok((ticket, call)) {
    Calls.reply(ticket, answer(edit book, call) catch refusal { :refused(refusal) })
  }
}

fn answer(edit book: Book, call: Call) -> Answer fails Refusal {
  // A book is only given the caller's own change, with the phase that the clock has just given.
  claim before Market.phase_at(now) { last Clock.now returned time and time == now }
  claim before Book.apply(_, key, change, phase) {
    key == call.key
      and call.action == :change(change)
      and last Market.phase_at returned due
      and due == phase
  }

  // A change is acknowledged if the book took it, and is refused if not.
  claim Book.apply.calls.size <= 1
  claim (succeeds and result is :changed(_)) == Book.apply returned _
  claim if call.action is :look_up or (fails and call.action is :change(_)) {
    identical(book, old book)
  }

  // The same goes for canceling all, which always reaches the book, and is for the caller's orders.
  claim before Book.cancel_all(_, broker, phase) {
    call.action is :cancel_all and broker == call.key.broker and last Market.phase_at returned phase
  }

  claim Book.cancel_all.calls.size == if call.action is :cancel_all { 1 } else { 0 }
  claim (succeeds and result is :canceled(_)) == Book.cancel_all returned _
  claim every Book.cancel_all(_, _, _) failed refusal {
    fails given and given == refusal and identical(book, old book)
  }

  // Whatever is asked, a book can lose its last match only before the window.
  claim if (old book).indicative is not none and book.indicative is none {
    last Market.phase_at returned :pre_open
  }

  // A report may have the fills worked out, but it changes nothing else.
  claim if call.action is not :change(_) | :cancel_all { book.is_as_it_was(old book) }

  // The acknowledgement says whether the order is firm.
  claim if succeeds and result is :changed(is_firm) {
    is_firm == (book.order(call.key) is some(order) and order.is_firm)
  }

  // A look-up shows the order under the caller's own key, and nothing else.
  claim if call.action is :look_up {
    if book.order(call.key) is some(order) {
      succeeds and result == :found(order)
    } else {
      fails :unknown_order
    }
  }

  // A report is the book's own, on the caller's orders, in the phase that the clock has just given.
  claim before Book.list(_, start, phase) {
    start == call.key and last Market.phase_at returned phase
  }

  claim before Book.fill(_, key, phase) { key == call.key and last Market.phase_at returned phase }
  claim before Book.traded(_, broker, phase) {
    broker == call.key.broker and last Market.phase_at returned phase
  }

  claim if succeeds {
    match result {
      :canceled(count) => call.action is :cancel_all and Book.cancel_all returned count
      :listed(page) => call.action is :list and Book.list returned page
      :filled(fill) => call.action is :fill and Book.fill returned fill
      :traded(traded) => call.action is :traded and Book.traded returned traded
      :changed(_) | :found(_) | :refused(_) => call.action is :change(_) | :look_up
    }
  }

  // It's only refused if the book refuses it, and as not closed only before the close.
  claim if fails and call.action is :list | :fill | :traded {
    Book.fill failed _ or Book.traded failed _
  }

  claim if fails :not_closed { last Market.phase_at returned phase and phase is not :closed }

  // Figures are published for each change that a book takes, and never otherwise.
  claim before Market.publish(symbol, _) {
    symbol == call.symbol and (Book.apply returned _ or Book.cancel_all returned _)
  }

  claim if succeeds and call.action is :change(_) {
    result is :changed(_) and Market.publish(call.symbol, book.indicative) called
  }

  claim if succeeds and call.action is :cancel_all {
    result is :canceled(_) and Market.publish(call.symbol, book.indicative) called
  }

  // Every change reaches the book unless memory is short, and the book's refusal is passed on.
  claim if call.action is :change(_) {
    Book.apply called or (fails :server_full and room.has_room_for_an_order returned false)
  }

  claim every Book.apply(_, _, _, _) failed refusal { fails given and given == refusal }

  // Whatever else is wrong with a change, it's refused as closed just if the auction is.
  claim if call.action is :change(_) | :cancel_all {
    last Market.phase_at returned phase and (phase is :closed) == fails :closed
  }

  // Lack of memory never stops anything but a new order.
  claim if call.action is not :change(:enter(_)) { never fails :server_full }

  match call.action {
    :look_up => :found(book.order(call.key) else fail :unknown_order)
    :list => :listed(book.list(call.key, Market.phase_at(Clock.now())))
    :fill => :filled(book.fill(call.key, Market.phase_at(Clock.now())))
    :traded => :traded(book.traded(call.key.broker, Market.phase_at(Clock.now())))
    :change(change) => {
      lacks_room = change is :enter(_) and not room.has_room_for_an_order()
      orders_before = book.order_count()

      // Nothing can wait in this block, so the auction can't close partway through it.
      atomic Market {
        phase = Market.phase_at(Clock.now())
        if lacks_room and phase is not :closed { fail :server_full }
        book.apply(call.key, change, phase)
        Market.publish(call.symbol, book.indicative)
      }

      LiveOrders.add(book.order_count() - orders_before)
      :changed(book.is_firm(call.key))
    }
    :cancel_all => {
      count = atomic Market {
        canceled = book.cancel_all(call.key.broker, Market.phase_at(Clock.now()))
        Market.publish(call.symbol, book.indicative)
        canceled
      }

      LiveOrders.add(-count)
      :canceled(count)
    }
  }
}
