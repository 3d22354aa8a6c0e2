const start = Moment.from_seconds(1_800_000_000)

test "the draw reaches every moment of the window, and no other" {
  var offsets = Set<Duration>()
  for _ in 0..500 {
    offsets.add(Schedule.draw(start, start + 3us).closes_at - start)
  }

  expect offsets == Set.of([0us, 1us, 2us, 3us])
}

test "each phase begins exactly on time, and setting the clock back doesn't undo it" {
  var schedule = Schedule { window_start: start, window_end: start + 2m, closes_at: start + 1m }
  for (offset, phase) in [
    (0us - 1us, Phase.pre_open),
    (0us, Phase.random_window),
    (0us - 1h, Phase.random_window),
    (1m - 1us, Phase.random_window),
    (1m, Phase.closed),
    (0us, Phase.closed),
  ] {
    schedule.advance(start + offset)
    expect schedule.phase == phase
  }
}
