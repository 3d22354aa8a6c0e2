// A book's live orders. Each broker's are kept apart, so that going through them takes no longer
// for all that the others have.
import ./order { Order, OrderKey }

// An order, and when it took its place, counted in the orders and amendments before that.
pub data Entry { order: Order, time: Int }

// One broker's orders, by id, and the most that it has had since the last trim.
data Account { orders: Map<Text, Entry> = Map(), peak: Size = 0 }

pub type Ledger {
  pub readonly size: Size = 0,
  pub readonly next_time: Int = 0,
  accounts: Map<Text, Account> = Map(),  // by broker, for those that have any orders
  peak_accounts: Size = 0,
}
  claim @size == @sum(_ => 1)

pub fn Ledger.new() -> Ledger { Ledger {} }

// Adds up `f` of every live order.
pub spec fn Ledger.sum(self, f: fn(Entry) -> Int) -> Int {
  @accounts.values().sum(account => account.orders.values().sum(f))
}

// Works out such a sum without copying the orders.
pub fn Ledger.add_up(self, f: fn(Entry) -> Int) -> Int {
  var total = 0
  for _, account in @accounts {
    for _, entry in account.orders { total += f(entry) }
  }

  total
}

pub fn Ledger.entry(self, key: OrderKey) -> Entry? {
  account = try @accounts.get(key.broker)
  account.orders.get(key.id)
}

pub fn Ledger.get(self, key: OrderKey) -> Order? { @entry(key)?.order }

// The number of live orders that a broker has.
pub fn Ledger.count(self, broker: Str) -> Size {
  account = @accounts.get(broker) else return 0
  account.orders.size
}

// Adds up `f` of one broker's orders.
pub fn Ledger.add_up_for(self, broker: Str, f: fn(Entry) -> Int) -> Int {
  account = @accounts.get(broker) else return 0
  var total = 0
  for _, entry in account.orders { total += f(entry) }
  total
}

// Returns the first `most` of a broker's ids that sort after `after`, and how many more there are.
// It never holds more ids than that, since a full server has no room to sort them all.
pub fn Ledger.ids_after(self, broker: Str, after: Str, most: Size) -> (List<Str>, Size) {
  account = @accounts.get(broker) else return ([], 0)
  var ids = List<Str>(), more: Size = 0
  for id, _ in account.orders {
    if id <= after { continue }
    if ids.size == most {
      more += 1
      if most == 0 or ids[most - 1] < id { continue }
      _ = ids.pop()
    }

    ids.insert(ids.partition_point(other => other < id), id)
  }

  (ids, more)
}

// Adds an order, or amends the one that has this key. It takes a new time unless it keeps its price
// and asks for no more shares.
pub fn Ledger.put(edit self, key: OrderKey, order: Order) {
  edit account = @accounts.get_or_insert(key.broker, Account {})
  var time = @next_time
  if account.orders.get(key.id) is some(was) {
    if order.limit == was.order.limit and order.quantity <= was.order.quantity { time = was.time }
  } else {
    @size += 1
  }

  account.orders[key.id] = Entry { order, time }
  @next_time += 1
}

pub fn Ledger.remove(edit self, key: OrderKey) {
  require @get(key) is not none

  edit account = @accounts[key.broker]
  remove_and_trim(edit account.orders, edit account.peak, key.id)
  if account.orders.is_empty() {
    remove_and_trim(edit @accounts, edit @peak_accounts, key.broker)
  }

  @size -= 1
}

// A map keeps the room of what's removed from it, which nothing else could then use. Waiting until
// half of the entries have gone keeps the cost for each cancel constant.
fn remove_and_trim<V>(edit map: Map<Text, V>, edit peak: Size, key: Str) {
  peak = max(peak, map.size)
  _ = map.swap_remove(key)
  if map.size > peak / 2 { return }
  map.shrink_to_fit()
  peak = map.size
}
