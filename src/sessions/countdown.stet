// The time that a console has left to come to rest. It stands still while the session is blocked.

pub type Countdown { patience: Duration, deadline: MonotonicTime, paused_at: MonotonicTime? = none }

pub fn Countdown.start(patience: Duration) -> Countdown {
  Countdown { patience, deadline: Clock.monotonic() + patience }
}

pub fn Countdown.restart(edit self) { self = Countdown.start(@patience) }

pub fn Countdown.pause(edit self) { @paused_at = @now() }

pub fn Countdown.resume(edit self) {
  if @paused_at.take() is some(then) { @deadline += Clock.monotonic() - then }
}

// This is below zero once the time has run out.
pub fn Countdown.left(self) -> Duration { @deadline - @now() }

fn Countdown.now(self) -> MonotonicTime { @paused_at else Clock.monotonic() }
