// What all the tasks share: the auction's phase, and the figures that are published. They're one
// value, so that a watcher is always sent a phase and figures that held at the same moment.
import logging
import ./depth { Indicative }
import ./feed { Feed, WatcherKey }
import ./refusal { Refusal }
import ./schedule { Phase, Schedule }

pub shared port Market = MarketState {
  phase_at,
  current_schedule,
  publish,
  watch,
  unwatch,
  leave,
  has_updates,
  take_updates,
}

pub type MarketState { schedule: Schedule, feed: Feed }
  // A closed auction stays closed, and its published figures never move.
  claim every method {
    if old @schedule.phase is :closed {
      @schedule.phase is :closed
        and every symbol: Text { @feed.figures(symbol) == (old @feed).figures(symbol) }
    }
  }

pub data Update { symbol: Text, phase: Phase, indicative: Indicative? }

pub fn new(schedule: Schedule, symbols: [Text]) -> MarketState {
  MarketState { schedule, feed: Feed.new(symbols) }
}

// Owners ask this for each message, so a timer that's late can't keep a book open.
fn MarketState.phase_at(edit self, now: Moment) -> Phase {
  claim result == @schedule.phase
  claim before Schedule.advance(_, time) { time == now }
  claim Schedule.advance called

  before = @schedule.phase
  @schedule.advance(now)
  if @schedule.phase != before { @feed.repeat_all() }
  @schedule.phase
}

fn MarketState.current_schedule(self) -> Schedule { @schedule }

fn MarketState.publish(edit self, symbol: Str, indicative: Indicative?) {
  require @schedule.phase is not :closed
  claim @feed.figures(symbol) == indicative
  claim every other: Text {
    other == symbol or @feed.figures(other) == (old @feed).figures(other)
  }

  @feed.publish(symbol, indicative)
}

fn MarketState.watch(edit self, key: WatcherKey, symbol: Str) fails Refusal {
  @feed.watch(key, symbol)
}

fn MarketState.unwatch(edit self, key: WatcherKey, symbol: Str) fails Refusal {
  @feed.unwatch(key, symbol)
}

fn MarketState.leave(edit self, key: WatcherKey) { @feed.leave(key) }

fn MarketState.has_updates(self, key: WatcherKey) -> Bool { @feed.has_unsent(key) }

// Returns one batch of the updates that a watcher is owed, as `Feed.take_unsent` does.
fn MarketState.take_updates(edit self, key: WatcherKey, after: Text? = none) -> List<Update> {
  // An update has its symbol's latest figures, and the present phase.
  claim every update in result {
    update.phase == @schedule.phase and update.indicative == @feed.figures(update.symbol)
  }

  @feed.take_unsent(key, after)
    .map(((symbol, indicative)) => Update { symbol, phase: @schedule.phase, indicative })
}

// Ends each phase on time even if no message arrives, and then logs the closing moment.
pub fn keep_time() {
  // Asking about any other time could close the auction early, or find out when it will.
  claim before Market.phase_at(now) { last Clock.now returned time and time == now }

  loop {
    schedule = Market.current_schedule()
    if schedule.closing_moment() is some(moment) {
      logging.info("closed", [("closing_moment", "{moment}")])
      return
    }

    if not schedule.sleep_toward_next_phase() { return }
    _ = Market.phase_at(Clock.now())
  }
}
