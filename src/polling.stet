// Waits for what can only be seen by looking again.
import error
import io
import tasks

const shortest_pause = 50us
const longest_pause = 5ms
const max_failed_looks = 10_000

// Calls `look` until it has an answer, or returns none after `patience`.
pub fn poll<T: Owned>(patience: Duration, look: fn() -> T? fails io.Error | error.Error) -> T? {
  deadline = Clock.monotonic() + patience
  var pause = shortest_pause
  loop {
    is_last = Clock.monotonic() >= deadline
    found = retry(look)
    if found is not none or is_last { return found }
    sleep(pause)
    pause = min(pause + pause / 4, longest_pause)
  }
}

// Returns false if it still isn't so after `patience`.
pub fn wait_until(patience: Duration, is_so: fn() -> Bool fails io.Error | error.Error) -> Bool {
  poll(patience, () => if is_so() { some(true) } else { none }) else false
}

// A look at /proc fails if a process ends meanwhile, so a failure counts only if it lasts.
pub fn retry<T: Owned>(look: fn() -> T fails io.Error | error.Error) -> T {
  var failures = 0
  loop {
    return look() catch io.Error(e) {
      failures += 1
      if failures == max_failed_looks { fail error.other("can't watch a console: {e}") }
      sleep(shortest_pause)
      continue
    }
  }
}

pub fn sleep(pause: Duration) {
  if tasks.sleep(pause) is not :woke { fail error.other("interrupted") }
}
