fn matching(shares: Int) -> Indicative? {
  Indicative { price: 1000, matched: shares, imbalance: 0 }
}

test "a watcher that falls behind is owed only the latest figures" {
  var feed = Feed.new(["ACME", "BOLT"])
  key = tasks.Notify.new()
  feed.watch(key, "ACME")
  for shares in 1..=1000 { feed.publish("ACME", matching(shares)) }
  feed.publish("BOLT", matching(5))
  expect feed.take_unsent(key) == [("ACME", matching(1000))]
  expect not feed.has_unsent(key)
}

test "nothing more is owed after an unwatch, and a watcher that leaves is forgotten" {
  var feed = Feed.new(["ACME", "BOLT"])
  key = tasks.Notify.new()
  feed.watch(key, "ACME")
  feed.unwatch(key, "ACME")
  expect not feed.has_unsent(key)

  feed.watch(key, "BOLT")
  feed.leave(key)
  expect feed == Feed.new(["ACME", "BOLT"])
}
