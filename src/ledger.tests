type Id = Text where 1 <= it.size <= 2
type Few = Int where 0 <= it <= 4

// Each edit is a broker, an id, and whether to enter that order or else to remove it.
test "a page has the ids that sorting them all would give" (
  edits: List<(Bool, Id, Bool)>,
  after: Id?,
  most: Few,
) {
  var ledger = Ledger.new(), anns = Set<Text>()
  for (is_anns, id, is_entered) in edits {
    key = OrderKey { broker: if is_anns { "ann" } else { "bob" }, id }
    if is_entered {
      ledger.put(key, Order { side: :buy, quantity: 1, limit: 1 })
      if is_anns { anns.add(id) }
    } else if ledger.get(key) is not none {
      ledger.remove(key)
      if is_anns { anns.swap_remove(id) }
    }
  }

  start = after else ""
  due = anns.keys().filter(id => id.bytes > start.bytes).sorted()
  (ids, more) = ledger.ids_after("ann", start, most)
  expect ids.map(id => Text(id)) == due.first_items(most)
  expect ids.size + more == due.size
}
