// When the auction closes, and which phase it's in.

pub type Phase = pre_open | random_window | closed

pub type Schedule {
  pub readonly window_start: Moment,
  pub readonly window_end: Moment,
  pub readonly closes_at: Moment,  // a secret until it has passed
  pub readonly phase: Phase = :pre_open,
}
  claim @window_start <= @closes_at <= @window_end

// Draws the closing moment. Each microsecond of the window is equally likely.
pub fn Schedule.draw(window_start: Moment, window_end: Moment) -> Schedule {
  require window_start <= window_end
  claim result.window_start == window_start and result.window_end == window_end
  claim result.phase is :pre_open

  offset = Random.below((window_end - window_start).micros() + 1)
  Schedule { window_start, window_end, closes_at: window_start + 1us * offset }
}

// Moves on to the phase that's due. It never moves back, even if the clock does.
pub fn Schedule.advance(edit self, now: Moment) {
  claim (@phase is :closed) == (old @phase is :closed or now >= @closes_at)
  claim (@phase is :pre_open) == (old @phase is :pre_open and now < @window_start)
  claim identical(self, Schedule { ..old self, phase: @phase })

  if now >= @closes_at {
    @phase = :closed
  } else if now >= @window_start and @phase is :pre_open {
    @phase = :random_window
  }
}

// Returns when the current phase ends, or none if it's the last.
pub fn Schedule.next_change(self) -> Moment? {
  match @phase {
    :pre_open => @window_start
    :random_window => @closes_at
    :closed => none
  }
}
