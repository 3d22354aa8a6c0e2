// What other modules' proofs need to know of a ledger, with its orders seen as one list.
part of ledger

pub proof fn sums_entries(ledger: Ledger, f: fn(Entry) -> Int) {
  claim ledger.sum(f) == ledger.entries().sum(f)

  sums_accounts(ledger.accounts.values(), f)
}

proof fn sums_accounts(accounts: [Account], f: fn(Entry) -> Int) {
  claim accounts.sum(account => account.orders.values().sum(f))
    == accounts.flat_map(account => account.orders.values()).sum(f)
}

pub proof fn holds_entries_of(ledger: Ledger, broker: Str) {
  claim every entry in ledger.entries_of(broker) { ledger.entries().has(entry) }
}

pub proof fn holds_entry(ledger: Ledger, key: OrderKey) {
  claim if ledger.entry(key) is some(entry) { ledger.entries().has(entry) }
}

// Whether these times are all different, and all come before `end`.
pub spec fn have_own_times(entries: [Entry], end: Int) -> Bool {
  every i in 0..entries.size {
    0 <= entries[i].time < end
      and every j in 0..entries.size { i == j or entries[i].time != entries[j].time }
  }
}

pub proof fn times_differ(ledger: Ledger) {
  claim have_own_times(ledger.entries(), ledger.next_time)

  spec entries = ledger.entries()
  prove every i in 0..entries.size {
    every j in 0..entries.size {
      0 <= entries[i].time < ledger.next_time and (i == j or entries[i].time != entries[j].time)
    }
  } by {
    two_times_differ(ledger, i, j)
  }
}

proof fn two_times_differ(ledger: Ledger, i: Int, j: Int) {
  require 0 <= i < ledger.entries().size, 0 <= j < ledger.entries().size
  claim 0 <= ledger.entries()[i].time < ledger.next_time
  claim i == j or ledger.entries()[i].time != ledger.entries()[j].time

  time = ledger.entries()[i].time
  sums_entries(ledger, entry => if entry.time == time { 1 } else { 0 })
}

// A broker's shares depend on its orders alone, and not on their times or how they're stored.
pub proof fn same_shares_of(one: Ledger, other: Ledger, broker: Text, price: Int) {
  require every key: OrderKey { key.broker != broker or one.get(key) == other.get(key) }
  claim one.demand_of(broker, price) == other.demand_of(broker, price)
  claim one.supply_of(broker, price) == other.supply_of(broker, price)

  prove every id: Text {
    one.map_of(broker).get(id)?.order == one.get(OrderKey { broker, id })
      and other.map_of(broker).get(id)?.order == other.get(OrderKey { broker, id })
  }

  same_sums(one.map_of(broker), other.map_of(broker), order => order.demand(price))
  same_sums(one.map_of(broker), other.map_of(broker), order => order.supply(price))
}

spec fn Ledger.map_of(self, broker: Str) -> SpecMap<Text, Entry> {
  account = @accounts.get(broker) else return SpecMap<Text, Entry>()
  SpecMap.of(account.orders)
}

proof fn same_sums(one: SpecMap<Text, Entry>, other: SpecMap<Text, Entry>, f: fn(Order) -> Int) {
  require every id: Text { one.get(id)?.order == other.get(id)?.order }
  claim one.entry_list().sum(entry => f(entry.value.order))
    == other.entry_list().sum(entry => f(entry.value.order))
  decreases one.size()

  if one.entry_list().first() is some(first) {
    same_sums(one.without(first.key), other.without(first.key), f)
  }
}
