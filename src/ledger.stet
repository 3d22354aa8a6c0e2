// A book's live orders. Each broker's are kept apart, so that going through them takes no longer
// for all that the others have.
part ledger_lemmas

import ./order { Order, OrderKey }

// An order, and when it joined the queue, counted in the orders and amendments before that.
pub data Entry { order: Order, time: Int }

// One broker's orders, by id, and the most that it has had since the last trim.
data Account { orders: Map<Text, Entry> = Map(), peak: Size = 0 }

pub type Ledger {
  pub readonly size: Size = 0,
  pub readonly next_time: Int = 0,
  accounts: Map<Text, Account> = Map(),  // by broker, for those that have any orders
  peak_accounts: Size = 0,
}
  claim @size == @sum(_ => 1)
  // No two orders have the same time, and none has one that's still to come.
  claim every time: Int {
    @sum(entry => if entry.time == time { 1 } else { 0 })
      <= if 0 <= time < @next_time { 1 } else { 0 }
  }
  claim @next_time >= 0

pub fn Ledger.new() -> Ledger { Ledger {} }

pub spec fn Ledger.entries(self) -> [Entry] {
  @accounts.values().flat_map(account => account.orders.values())
}

// Adds up `f` of every live order.
pub spec fn Ledger.sum(self, f: fn(Entry) -> Int) -> Int {
  @accounts.values().sum(account => account.orders.values().sum(f))
}

// Works out such a sum without copying the orders.
pub fn Ledger.add_up(self, f: fn(Entry) -> Int) -> Int {
  claim result == @sum(f)

  var total = 0
  for _, account in @accounts {
    for _, entry in account.orders { total += f(entry) }
  }

  total
}

// The shares that the live orders would buy at a price, and those that they would sell.
pub spec fn Ledger.demand(self, price: Int) -> Int { @sum(entry => entry.order.demand(price)) }

pub spec fn Ledger.supply(self, price: Int) -> Int { @sum(entry => entry.order.supply(price)) }

pub fn Ledger.entry(self, key: OrderKey) -> Entry? {
  account = try @accounts.get(key.broker)
  account.orders.get(key.id)
}

pub spec fn Ledger.entries_of(self, broker: Str) -> [Entry] {
  account = @accounts.get(broker) else return []
  account.orders.values()
}

// The part of that demand and supply that's one broker's.
pub spec fn Ledger.demand_of(self, broker: Str, price: Int) -> Int {
  @entries_of(broker).sum(entry => entry.order.demand(price))
}

pub spec fn Ledger.supply_of(self, broker: Str, price: Int) -> Int {
  @entries_of(broker).sum(entry => entry.order.supply(price))
}

pub fn Ledger.get(self, key: OrderKey) -> Order? { @entry(key)?.order }

// A broker's live orders, by id, if it has any.
pub fn Ledger.orders_of(self, broker: Str) -> read Map<Text, Entry>? {
  account = try @accounts.get(broker)
  account.orders
}

// The number of live orders that a broker has.
pub fn Ledger.count(self, broker: Str) -> Size {
  account = @accounts.get(broker) else return 0
  account.orders.size
}

// Adds up `f` of one broker's orders.
pub fn Ledger.add_up_for(self, broker: Str, f: fn(Entry) -> Int) -> Int {
  claim result == @entries_of(broker).sum(f)

  account = @accounts.get(broker) else return 0
  var total = 0
  for _, entry in account.orders { total += f(entry) }
  total
}

pub spec fn Ledger.count_after(self, broker: Str, after: Str) -> Int {
  account = @accounts.get(broker) else return 0
  account.orders.entry_list().count(entry => entry.key > after)
}

// Returns the first `most` of a broker's ids that sort after `after`, and how many more there are.
// It never holds more ids than that, since a full server has no room to sort them all.
pub fn Ledger.ids_after(self, broker: Str, after: Str, most: Size) -> (List<Str>, Size) {
  claim result.0.size == min(most, @count_after(broker, after))
    and result.0.size + result.1 == @count_after(broker, after)
  claim every id in result.0 { id > after and @get(OrderKey { broker, id }) is not none }
  claim every i in 0..result.0.size {
    every j in i + 1..result.0.size { result.0[i] < result.0[j] }
  }

  claim every id: Text {
    if id > after and @get(OrderKey { broker, id }) is not none {
      result.0.has(id) or (result.0.size == most and every listed in result.0 { listed < id })
    }
  }

  account = @accounts.get(broker) else return ([], 0)
  var ids = List<Str>(), more: Size = 0
  for id, _ in account.orders {
    invariant ids.size + more + _rest.entry_list().count(entry => entry.key > after)
      == @count_after(broker, after)
    invariant ids.size <= most and (more == 0 or ids.size == most)
    invariant every listed in ids {
      listed > after and account.orders.has(listed) and not _rest.has(listed)
    }

    invariant every i in 0..ids.size {
      every j in i + 1..ids.size { ids[i] < ids[j] }
    }

    invariant every other: Text {
      if other > after and account.orders.has(other) and not _rest.has(other) {
        ids.has(other) or (ids.size == most and every listed in ids { listed < other })
      }
    }

    if id <= after { continue }
    if ids.size == most {
      more += 1
      if most == 0 or ids[most - 1] < id { continue }
      _ = ids.pop()
    }

    ids.insert(ids.partition_point(other => other < id), id)
  }

  (ids, more)
}

// Adds an order, or amends the one that has this key. It takes a new time unless it keeps its price
// and asks for no more shares.
pub fn Ledger.put(edit self, key: OrderKey, order: Order) {
  claim @get(key) == order
  claim if @entry(key) is some(entry) {
    if (old self).entry(key) is some(was)
        and order.limit == was.order.limit
        and order.quantity <= was.order.quantity {
      entry.time == was.time
    } else {
      every earlier in (old self).entries() { earlier.time < entry.time }
    }
  }

  claim every other: OrderKey { other == key or @entry(other) == (old self).entry(other) }
  claim every broker: Text {
    @count(broker)
      == (old self).count(broker)
        + if broker == key.broker and (old self).get(key) is none { 1 } else { 0 }
  }

  claim every price: Int {
    @demand(price)
        == (old self).demand(price)
          + order.demand(price)
          - ((old self).get(key)?.demand(price) else 0)
      and @supply(price)
        == (old self).supply(price)
          + order.supply(price)
          - ((old self).get(key)?.supply(price) else 0)
  }

  proof times_differ(self)
  var time = @next_time
  if @entry(key) is some(was) {
    if order.limit == was.order.limit and order.quantity <= was.order.quantity { time = was.time }
  } else {
    @size += 1
  }

  edit account = @accounts.get_or_insert(key.broker, Account {})
  spec before = account.orders
  account.orders[key.id] = Entry { order, time }
  prove every price: Int {
    account.orders.values().sum(entry => entry.order.demand(price))
      == before.values().sum(entry => entry.order.demand(price))
        + order.demand(price)
        - ((old self).get(key)?.demand(price) else 0)
  }

  prove every price: Int {
    account.orders.values().sum(entry => entry.order.supply(price))
      == before.values().sum(entry => entry.order.supply(price))
        + order.supply(price)
        - ((old self).get(key)?.supply(price) else 0)
  }

  @next_time += 1
}

pub fn Ledger.remove(edit self, key: OrderKey) {
  require @get(key) is not none
  claim @entry(key) is none
  claim every other: OrderKey { other == key or @entry(other) == (old self).entry(other) }
  claim every broker: Text {
    @count(broker) == (old self).count(broker) - if broker == key.broker { 1 } else { 0 }
  }

  claim every price: Int {
    @demand(price) == (old self).demand(price) - ((old self).get(key)?.demand(price) else 0)
      and @supply(price) == (old self).supply(price) - ((old self).get(key)?.supply(price) else 0)
  }

  edit account = @accounts[key.broker]
  remove_and_trim(edit account.orders, edit account.peak, key.id)
  if account.orders.is_empty() {
    remove_and_trim(edit @accounts, edit @peak_accounts, key.broker)
  }

  @size -= 1
}

pub fn Ledger.remove_all(edit self, broker: Str) {
  claim @count(broker) == 0 and @size == old @size - (old self).count(broker)
  claim every key: OrderKey {
    @entry(key) == if key.broker == broker { none } else { (old self).entry(key) }
  }

  claim every price: Int {
    @demand(price) == (old self).demand(price) - (old self).demand_of(broker, price)
      and @supply(price) == (old self).supply(price) - (old self).supply_of(broker, price)
  }

  @size -= @count(broker)
  remove_and_trim(edit @accounts, edit @peak_accounts, broker)
}

// A map keeps the room of what's removed from it, which nothing else could then use. Waiting until
// half of the entries have gone keeps the cost for each cancel constant.
fn remove_and_trim<V>(edit map: Map<Text, V>, edit peak: Size, key: Str) {
  peak = max(peak, map.size)
  _ = map.swap_remove(key)
  if map.size > peak / 2 { return }
  map.shrink_to_fit()
  peak = map.size
}
