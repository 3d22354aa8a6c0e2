// The latest figures for each symbol, and the connections that watch them. A watcher is only told
// which symbols have changed, so one that falls behind skips ahead, and never holds up an owner.
//
// Every watcher can be owed every symbol at once, as when the phase changes, and that can't be
// refused. So a watcher takes just two bits for each symbol, and catches up a batch at a time.
import bitset { BitSet }
import tasks
import ./depth { Indicative }
import ./refusal { Refusal }

const batch_size = 16

// A connection is known by the key that wakes its task.
pub type WatcherKey = tasks.Notify

// These hold positions in `Feed.boards`.
data Interests { watched: BitSet = BitSet.new(), unsent: BitSet = BitSet.new() }

pub type Feed {
  boards: Map<Text, Indicative?>,  // by symbol. None is ever removed, so each keeps its position.
  watchers: Map<WatcherKey, Interests> = Map(),
}

pub fn Feed.new(symbols: [Text]) -> Feed {
  Feed { boards: Map.of(symbols, symbol => (symbol, none)) }
}

// The most that a watcher's two sets can take, if each has as much again to spare.
pub fn bytes_per_watcher(symbol_count: Size) -> Int { symbol_count / 2 }

pub spec fn Feed.figures(self, symbol: Text) -> Indicative? { @boards.get(symbol) else none }

pub fn Feed.publish(edit self, symbol: Str, indicative: Indicative?) {
  at = @boards.position(symbol) else panic("only a listed symbol has an owner")
  if @boards.value_at(at) == indicative { return }
  @boards[symbol] = indicative
  for key, edit interests in @watchers {
    if interests.watched.has(at) and interests.unsent.add(at) { key.wake_all() }
  }
}

// Has every watcher sent its figures again, as when the phase changes.
pub fn Feed.repeat_all(edit self) {
  for key, edit interests in @watchers {
    interests.unsent.add_all(interests.watched)
    key.wake_all()
  }
}

pub fn Feed.watch(edit self, key: WatcherKey, symbol: Str) fails Refusal {
  at = @boards.position(symbol) else fail :unknown_symbol
  edit interests = @watchers.get_or_insert(key, Interests {})
  interests.watched.add(at)
  if interests.unsent.add(at) { key.wake_all() }
}

pub fn Feed.unwatch(edit self, key: WatcherKey, symbol: Str) fails Refusal {
  at = @boards.position(symbol) else fail :unknown_symbol
  edit interests = @watchers.get(key) else return
  interests.watched.remove(at)
  interests.unsent.remove(at)
}

pub fn Feed.leave(edit self, key: WatcherKey) { @watchers.swap_remove(key) }

pub fn Feed.has_unsent(self, key: WatcherKey) -> Bool {
  @watchers.get(key) is some(interests) and not interests.unsent.is_empty()
}

// Returns the latest figures for a batch of the symbols that the watcher is behind on, in the order
// that they're listed. To get the next batch, pass the last symbol of this one as `after`.
pub fn Feed.take_unsent(
  edit self,
  key: WatcherKey,
  after: Text? = none,
) -> List<(Text, Indicative?)> {
  edit interests = @watchers.get(key) else return []
  var next = 0
  if after is some(symbol) {
    next = (@boards.position(symbol) else panic("only a listed symbol is ever in a batch")) + 1
  }

  var batch = List<(Text, Indicative?)>()
  while batch.size < batch_size and interests.unsent.first_from(next) is some(at) {
    interests.unsent.remove(at)
    batch.push((@boards.key_at(at), @boards.value_at(at)))
    next = at + 1
  }

  batch
}
