// What all the tasks share: the auction's phase, and the figures that are published. They're one
// value, so that a watcher is always sent a phase and figures that held at the same moment.
import logging
import tasks
import ./depth { Indicative }
import ./feed { Feed, WatcherKey }
import ./refusal { Refusal }
import ./schedule { Phase, Schedule }

// The clock can be set while the timer sleeps, so the timer looks at it this often.
const longest_sleep = 1s

pub shared port Market = MarketState {
  phase_at,
  current_schedule,
  publish,
  watch,
  unwatch,
  leave,
  has_updates,
  take_updates,
}

pub type MarketState { schedule: Schedule, feed: Feed }
  // A closed auction stays closed, and its published figures never move.
  claim every method {
    if old @schedule.phase is :closed {
      @schedule.phase is :closed
        and every symbol: Text { @feed.figures(symbol) == (old @feed).figures(symbol) }
    }
  }

pub data Update { symbol: Text, phase: Phase, indicative: Indicative? }

pub fn new(schedule: Schedule, symbols: [Text]) -> MarketState {
  MarketState { schedule, feed: Feed.new(symbols) }
}

// Owners ask this for each message, so a timer that's late can't keep a book open.
fn MarketState.phase_at(edit self, now: Moment) -> Phase {
  before = @schedule.phase
  @schedule.advance(now)
  if @schedule.phase != before { @feed.repeat_all() }
  @schedule.phase
}

fn MarketState.current_schedule(self) -> Schedule { @schedule }

fn MarketState.publish(edit self, symbol: Str, indicative: Indicative?) {
  require @schedule.phase is not :closed

  @feed.publish(symbol, indicative)
}

fn MarketState.watch(edit self, key: WatcherKey, symbol: Str) fails Refusal {
  @feed.watch(key, symbol)
}

fn MarketState.unwatch(edit self, key: WatcherKey, symbol: Str) fails Refusal {
  @feed.unwatch(key, symbol)
}

fn MarketState.leave(edit self, key: WatcherKey) { @feed.leave(key) }

fn MarketState.has_updates(self, key: WatcherKey) -> Bool { @feed.has_unsent(key) }

fn MarketState.take_updates(edit self, key: WatcherKey) -> List<Update> {
  @feed.take_unsent(key)
    .map(((symbol, indicative)) => Update { symbol, phase: @schedule.phase, indicative })
}

// Ends each phase on time even if no message arrives, and then logs the closing moment.
pub fn keep_time() {
  while Market.current_schedule().next_change() is some(next_change) {
    if tasks.sleep(min(next_change - Clock.now(), longest_sleep)) is not :woke { return }
    _ = Market.phase_at(Clock.now())
  }

  logging.info("closed", [("closing_moment", "{Market.current_schedule().closes_at}")])
}
