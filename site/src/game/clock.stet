// Measures the time that a draft is in sight. What's left of its time is on its desk.

// The time from one tick to the next. It's a port so that a test can make the ticks late, as a busy
// machine does.
pub port Ticks {
  gap_ms() -> Int
}

pub data SteadyTicks {}

pub SteadyTicks is Ticks {
  fn gap_ms(self) -> Int { 100 }
}

// It ticks only while it's running.
pub helper stopwatch(is_running: Bool, on.tick) {
  // The time since this has yet to be taken.
  var taken_until = Clock.monotonic()

  pub fn start() { @taken_until = Clock.monotonic() }

  // The time since the last call, or since the start. Any part of a millisecond is left for the
  // next.
  pub fn take_ms() -> Int {
    ms = (Clock.monotonic() - @taken_until).ms()
    @taken_until += Duration.from_ms(ms)
    ms
  }

  task tick {
    run while is_running

    loop {
      await sleep(Duration.from_ms(Ticks.gap_ms()))
      on.tick()
    }
  }
}
