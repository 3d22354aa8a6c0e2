fn matching(shares: Int) -> Indicative? {
  Indicative { price: 1000, matched: shares, imbalance: 0 }
}

test "a watcher that falls behind is owed only the latest figures" {
  var feed = Feed.new(["ACME", "BOLT"])
  key = tasks.Notify.new()
  feed.watch(key, "ACME")
  for shares in 1..=1000 { feed.publish("ACME", matching(shares)) }
  feed.publish("BOLT", matching(5))
  expect feed.take_unsent(key) == [("ACME", matching(1000))]
  expect not feed.has_unsent(key)
}

test "nothing more is owed after an unwatch, and a watcher that leaves is forgotten" {
  var feed = Feed.new(["ACME", "BOLT"])
  key = tasks.Notify.new()
  feed.watch(key, "ACME")
  feed.unwatch(key, "ACME")
  expect not feed.has_unsent(key)

  feed.watch(key, "BOLT")
  feed.leave(key)
  expect feed == Feed.new(["ACME", "BOLT"])
}

test "a watcher that's behind on many symbols gets each once, even if the first keeps changing" {
  symbols = List.filled_by(each(1, batch_size, batch_size + 1, 200), n => "S{n}")
  var feed = Feed.new(symbols)
  key = tasks.Notify.new()
  for symbol in symbols { feed.watch(key, symbol) }

  var sent = List<Text>()
  loop {
    batch = feed.take_unsent(key, after: sent.last())
    if batch.is_empty() { break }
    sent.append(batch.map(update => update.0))
    feed.publish("S0", matching(sent.size))
  }

  expect sent == symbols
  expect feed.take_unsent(key) == [("S0", matching(symbols.size))]
}

type Symbol = acme | bolt
type Viewer = first | second
type Shares = Int where 0 <= it <= 2

type Event =
  | publish(Symbol, Shares)
  | repeat_all
  | watch(Viewer, Symbol)
  | unwatch(Viewer, Symbol)
  | leave(Viewer)
  | catch_up(Viewer)

test "a watcher is owed just the watched symbols that have changed" (events: List<Event>) {
  var feed = Feed.new(Symbol.all.map(symbol => symbol.name))
  keys = Viewer.all.map(_ => tasks.Notify.new())
  var latest = Map<Symbol, Indicative?>()
  var watching = Set<(Viewer, Symbol)>(), owed = Set<(Viewer, Symbol)>()

  for event in events + [:catch_up(:first), :catch_up(:second)] {
    match event {
      :publish(symbol, shares) => {
        figures = if shares == 0 { none } else { matching(shares) }
        feed.publish(symbol.name, figures)
        if figures != (latest.get(symbol) else none) {
          owed.extend(watching.keys().filter(pair => pair.1 == symbol))
        }

        latest[symbol] = figures
      }
      :repeat_all => {
        feed.repeat_all()
        owed.add_all(watching)
      }
      :watch(viewer, symbol) => {
        feed.watch(keys[Int(viewer)], symbol.name)
        watching.add((viewer, symbol))
        owed.add((viewer, symbol))
      }
      :unwatch(viewer, symbol) => {
        feed.unwatch(keys[Int(viewer)], symbol.name)
        watching.swap_remove((viewer, symbol))
      }
      :leave(viewer) => {
        feed.leave(keys[Int(viewer)])
        watching.retain(pair => pair.0 != viewer)
      }
      :catch_up(viewer) => {
        due = Symbol.all.filter(symbol => owed.has((viewer, symbol)))
        expect feed.has_unsent(keys[Int(viewer)]) == not due.is_empty()
        expect feed.take_unsent(keys[Int(viewer)]).sorted_by(update => update.0[..])
          == due.map(symbol => (Text(symbol.name), latest.get(symbol) else none))
        owed.retain(pair => pair.0 != viewer)
      }
    }

    owed = owed.intersection(watching)
  }
}
