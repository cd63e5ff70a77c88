// Finds the threads that are waiting for a terminal, which is what tells a prompt from a pause.
// /proc doesn't list the files that a poll or a select waits for, so this nudges the terminal and
// sees who stirs.
import /src/polling
import /src/procfs/calls { Processor, Sleeper, sleepers_in }
import /src/procfs/threads { Thread, is_asleep }
import ./terminal { Terminal }

const pause_after_nudge = 50us
const max_looks_after_nudge = 100
const nudges_in_a_run = 3

// Returns those threads as they are after the last nudge.
//
// A thread may also stir because its own timer fired. But a timer that keeps up with a run of
// nudges won't then lie still for as long, and fire again just at the next.
pub fn readers_of(terminal: Terminal, sleepers: [Sleeper], processor: Processor) -> List<Thread> {
  var readers = stirred_by_nudge(terminal, sleepers, processor)
  started = Clock.monotonic()
  for _ in 0..nudges_in_a_run { readers = stirred_by_nudge(terminal, readers, processor) }
  if readers.is_empty() { return [] }

  polling.sleep(Clock.monotonic() - started)
  readers.retain(reader => reader.thread.look_again() == reader.thread)
  stirred_by_nudge(terminal, readers, processor).map(reader => reader.thread)
}

// Returns those that woke and went back to waiting for input, or nobody if anything else happened.
fn stirred_by_nudge(
  terminal: Terminal,
  sleepers: [Sleeper],
  processor: Processor,
) -> List<Sleeper> {
  if not sleepers.any(sleeper => sleeper.call is :input(_, _)) or not terminal.nudge() { return [] }
  for _ in 0..max_looks_after_nudge {
    threads = sleepers.map(sleeper => sleeper.thread.look_again())
    if is_asleep(threads) {
      after = sleepers_in(threads, processor)
      if not only_readers_stirred(sleepers, after) { break }
      return after.filter(sleeper => not sleepers.has(sleeper))
    }

    polling.sleep(pause_after_nudge)
  }

  []
}

// Whether a thread that waits for input woke and went back to the same wait, and no other ran.
fn only_readers_stirred(before: [Sleeper], after: [Sleeper]) -> Bool {
  if before.size != after.size or before == after { return false }
  for at, was in before {
    now = after[at]
    is_same_wait = now.thread.id == was.thread.id and now.call == was.call
    if now != was and not (is_same_wait and was.call is :input(_, _)) { return false }
  }

  true
}
