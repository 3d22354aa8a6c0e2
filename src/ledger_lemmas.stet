// What other modules' proofs need to know of a ledger, with its orders seen as one list.
part of ledger

pub proof fn sums_entries(ledger: Ledger, f: fn(Entry) -> Int) {
  claim ledger.sum(f) == ledger.entries().sum(f)

  sums_accounts(ledger.accounts.values(), f)
}

proof fn sums_accounts(accounts: [Account], f: fn(Entry) -> Int) {
  claim accounts.sum(account => account.orders.values().sum(f))
    == accounts.flat_map(account => account.orders.values()).sum(f)
}

pub proof fn holds_entries_of(ledger: Ledger, broker: Str) {
  claim every entry in ledger.entries_of(broker) { ledger.entries().has(entry) }
}

pub proof fn holds_entry(ledger: Ledger, key: OrderKey) {
  claim if ledger.entry(key) is some(entry) { ledger.entries().has(entry) }
}

// Whether these times are all different, and all come before `end`.
pub spec fn have_own_times(entries: [Entry], end: Int) -> Bool {
  every i in 0..entries.size {
    0 <= entries[i].time < end
      and every j in 0..entries.size { i == j or entries[i].time != entries[j].time }
  }
}

pub proof fn times_differ(ledger: Ledger) {
  claim have_own_times(ledger.entries(), ledger.next_time)

  spec entries = ledger.entries()
  prove every i in 0..entries.size {
    every j in 0..entries.size {
      0 <= entries[i].time < ledger.next_time and (i == j or entries[i].time != entries[j].time)
    }
  } by {
    two_times_differ(ledger, i, j)
  }
}

proof fn two_times_differ(ledger: Ledger, i: Int, j: Int) {
  require 0 <= i < ledger.entries().size, 0 <= j < ledger.entries().size
  claim 0 <= ledger.entries()[i].time < ledger.next_time
  claim i == j or ledger.entries()[i].time != ledger.entries()[j].time

  time = ledger.entries()[i].time
  sums_entries(ledger, entry => if entry.time == time { 1 } else { 0 })
}
