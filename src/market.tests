import tasks
import ./metering { memory_left, metered }

const symbol_count = 2000

type Hundred = Int where 0 <= it <= symbol_count / 100

// Each of the first three is for a run of symbols, which begins and ends at a multiple of 100.
type Event =
  | watch(Hundred, Hundred)
  | unwatch(Hundred, Hundred)
  | publish(Hundred, Hundred)
  | next_phase
  | catch_up

type Events = List<Event> where it.size <= 12

// Returns the most memory that one watcher ever took, counting the updates that it was sending.
fn most_memory_for(events: [Event]) -> Int {
  symbols = List.filled_by(symbol_count, n => "S{n}")
  start = Moment.epoch()
  var market = new(Schedule.draw(start, start + 1h), symbols)
  key = tasks.Notify.new()
  left_at_first = memory_left()

  var most = 0
  for step, event in events {
    var sending = List<Update>()
    match event {
      :watch(from, to) => for n in from * 100..to * 100 { market.watch(key, symbols[n]) }
      :unwatch(from, to) => for n in from * 100..to * 100 { market.unwatch(key, symbols[n]) }
      :publish(from, to) => if market.schedule.phase is not :closed {
        figures = Indicative { price: 1000, matched: step + 1, imbalance: 0 }
        for n in from * 100..to * 100 { market.publish(symbols[n], figures) }
      }
      :next_phase =>
        _ = market.phase_at(if market.schedule.phase is :pre_open { start } else { start + 1h })
      :catch_up => sending = market.take_updates(key)
    }

    most = max(most, left_at_first - memory_left())
    expect sending.size <= symbol_count  // This keeps them alive until they've been measured.
  }

  most
}

// The listener takes as many connections as fit, so one that outgrows its budget can use up the
// memory. Beyond what that budget has for watching, it can spare 8 KB for a batch of updates.
test "whatever a watcher watches and is owed, it fits in its connection's memory" (events: Events) {
  most = metered(() => most_memory_for(events))
  expect most <= feed.bytes_per_watcher(symbol_count) + (8 << 10)
}
