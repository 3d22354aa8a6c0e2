// The latest figures for each symbol, and the connections that watch them. A watcher is only told
// which symbols have changed, so one that falls behind skips ahead, and never holds up an owner.
import tasks
import ./depth { Indicative }
import ./refusal { Refusal }

// A connection is known by the key that wakes its task.
pub type WatcherKey = tasks.Notify

data Board { indicative: Indicative? = none, watchers: Set<WatcherKey> = Set() }

pub type Feed {
  boards: Map<Text, Board>,
  unsent: Map<WatcherKey, Set<Text>> = Map(),  // the symbols that each watcher is behind on
}

pub fn Feed.new(symbols: [Text]) -> Feed {
  Feed { boards: Map.of(symbols, symbol => (symbol, Board {})) }
}

pub spec fn Feed.figures(self, symbol: Text) -> Indicative? { @boards.get(symbol)?.indicative }

pub fn Feed.publish(edit self, symbol: Str, indicative: Indicative?) {
  edit board = @boards.get(symbol) else panic("only a listed symbol has an owner")
  if board.indicative == indicative { return }
  board.indicative = indicative
  for key in board.watchers { mark_unsent(edit @unsent, key, symbol) }
}

// Has every watcher sent its figures again, as when the phase changes.
pub fn Feed.repeat_all(edit self) {
  for symbol, board in @boards {
    for key in board.watchers { mark_unsent(edit @unsent, key, symbol) }
  }
}

fn mark_unsent(edit unsent: Map<WatcherKey, Set<Text>>, key: WatcherKey, symbol: Str) {
  if unsent.get_or_insert(key, Set()).add(symbol) { key.wake_all() }
}

pub fn Feed.watch(edit self, key: WatcherKey, symbol: Str) fails Refusal {
  edit board = @boards.get(symbol) else fail :unknown_symbol
  board.watchers.add(key)
  mark_unsent(edit @unsent, key, symbol)
}

pub fn Feed.unwatch(edit self, key: WatcherKey, symbol: Str) fails Refusal {
  edit board = @boards.get(symbol) else fail :unknown_symbol
  board.watchers.swap_remove(key)
  if edit @unsent.get(key) is some(symbols) { symbols.swap_remove(symbol) }
}

pub fn Feed.leave(edit self, key: WatcherKey) {
  for _, edit board in @boards { board.watchers.swap_remove(key) }
  @unsent.swap_remove(key)
}

pub fn Feed.has_unsent(self, key: WatcherKey) -> Bool {
  @unsent.get(key) is some(symbols) and not symbols.is_empty()
}

// Returns the latest figures for each symbol that the watcher is behind on.
pub fn Feed.take_unsent(edit self, key: WatcherKey) -> List<(Text, Indicative?)> {
  symbols = @unsent.swap_remove(key) else return []
  symbols.map(symbol => {
    board = @boards.get(symbol) else panic("only a listed symbol can be watched")
    (symbol, board.indicative)
  })
}
