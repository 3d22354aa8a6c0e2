// When the auction closes, and which phase it's in. Only this module can read the closing moment
// before it has passed, so keep it small, and add each new reader to `hides_the_closing_moment`.
import tasks

// The clock can be set while the timer sleeps, so the timer looks at it this often.
const longest_sleep = 1s

pub type Phase = pre_open | random_window | closed

pub type Schedule {
  pub readonly window_start: Moment,
  pub readonly window_end: Moment,
  closes_at: Moment,
  pub readonly phase: Phase = :pre_open,
}
  claim @window_start <= @closes_at <= @window_end

// Draws the closing moment. Each microsecond of the window is equally likely.
pub fn Schedule.draw(window_start: Moment, window_end: Moment) -> Schedule uses Random {
  require window_start <= window_end
  claim result.window_start == window_start and result.window_end == window_end
  claim result.phase is :pre_open
  claim any Random.below(choices) returned drawn {
    choices == (window_end - window_start).micros() + 1
      and (result.closes_at - window_start).micros() == drawn
  }

  offset = Random.below((window_end - window_start).micros() + 1)
  Schedule { window_start, window_end, closes_at: window_start + 1us * offset }
}

// Moves on to the phase that's due. It never moves back, even if the clock does.
pub fn Schedule.advance(edit self, now: Moment) uses nothing {
  claim (@phase is :closed) == (old @phase is :closed or now >= @closes_at)
  claim (@phase is :pre_open) == (old @phase is :pre_open and now < @window_start)
  claim identical(self, Schedule { ..old self, phase: @phase })

  if now >= @closes_at {
    @phase = :closed
  } else if now >= @window_start and @phase is :pre_open {
    @phase = :random_window
  }
}

// Returns the closing moment, but only once it has passed.
pub fn Schedule.closing_moment(self) -> Moment? uses nothing {
  if @phase is :closed { @closes_at } else { none }
}

// Sleeps until the next phase is due, or for a second at most. Returns false if it was canceled.
pub fn Schedule.sleep_toward_next_phase(self) -> Bool uses Clock, tasks {
  due = if @phase is :pre_open { @window_start } else { @closes_at }
  tasks.sleep(min(due - Clock.now(), longest_sleep)) is :woke
}

// Two schedules that differ only in the closing moment look the same to other modules until the
// earlier moment comes, and still differ in nothing else. Nothing calls this: it's only proved.
pub fn hides_the_closing_moment(schedule: Schedule, other_moment: Moment, now: Moment) -> Bool {
  claim result

  if not (schedule.window_start <= other_moment <= schedule.window_end) { return true }
  if schedule.phase is :closed or now >= min(schedule.closes_at, other_moment) { return true }

  var one = schedule, other = Schedule { ..schedule, closes_at: other_moment }
  one.advance(now)
  other.advance(now)
  other == Schedule { ..one, closes_at: other_moment }
    and one.closing_moment() is none
    and other.closing_moment() is none
}
