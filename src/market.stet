// What all the tasks share: the auction's phase.
import logging
import tasks
import ./schedule { Phase, Schedule }

// The clock can be set while the timer sleeps, so the timer looks at it this often.
const longest_sleep = 1s

pub shared port Market = MarketState { phase_at, current_schedule }

pub type MarketState { schedule: Schedule }

pub fn new(schedule: Schedule) -> MarketState { MarketState { schedule } }

// Owners ask this for each message, so a timer that's late can't keep a book open.
fn MarketState.phase_at(edit self, now: Moment) -> Phase {
  @schedule.advance(now)
  @schedule.phase
}

fn MarketState.current_schedule(self) -> Schedule { @schedule }

// Ends each phase on time even if no message arrives, and then logs the closing moment.
pub fn keep_time() {
  while Market.current_schedule().next_change() is some(next_change) {
    if tasks.sleep(min(next_change - Clock.now(), longest_sleep)) is not :woke { return }
    _ = Market.phase_at(Clock.now())
  }

  logging.info("closed", [("closing_moment", "{Market.current_schedule().closes_at}")])
}
