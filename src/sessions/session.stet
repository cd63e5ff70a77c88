// One console, running on a pseudo-terminal of its own.
import error
import exec
import /src/consoles { ExitStatus }
import /src/polling { retry, wait_until }
import /src/procfs { LockWait, Processor, Sleeper, Thread }
import /src/prompts { Prompts }
import ./processes { Processes }
import ./terminal { Terminal }

const pause_after_nudge = 50us
const max_looks_after_nudge = 100
const nudges_in_a_run = 3
const longest_try = 250ms

pub type Session {
  pub terminal: Terminal,
  pub processes: Processes,
  at_prompt: List<Thread>? = none,  // Its threads, as they were left at its latest prompt.
  readers: List<Thread> = [],       // Those of them that were waiting for the terminal.
}

// A moment at which all of a session's threads were still, and all of its output had been read.
pub data Lull { threads: List<Thread>, sleepers: List<Sleeper>, waits: List<LockWait> }

pub fn Session.open(command: Command) -> Session {
  // With no echo, all that we read is the console's own, so a step can't pass for a prompt.
  var modes = exec.TerminalModes {}
  modes.set([:echo, :opost], false)
  options = exec.Start {
    input: :terminal,
    output: :terminal,
    error: :terminal,
    rows: 24,
    columns: 80,
    terminal_modes: modes,
    settings: [exec.EnvVar { name: "TERM", value: "dumb" }],
    // It ends only with all that it has started, and `kill` reaches them all.
    group: :tree(forever),
    input_permit: exec.any_input(),
  }

  child = match exec.start(command, options) {
    :started(started) => started
    :not_runnable => fail error.other("the console isn't a program")
    :failed(reason) => fail error.other("the console didn't start: {reason}")
  }

  connection = Exec.stream(child, :input) else panic("the console's input is a terminal")
  Session { terminal: Terminal.new(connection), processes: Processes.new(child) }
}

// Returns none until the console has gone, with all that it started. All of its output has been
// read by then.
pub fn Session.exit_status(edit self) -> ExitStatus? {
  status = try @processes.exit_status()
  while @terminal.read_output() {}
  status
}

pub fn Session.is_at_prompt(edit self, lull: Lull, processor: Processor, prompts: Prompts) -> Bool {
  if not prompts.recognize(@terminal.answer)
      or @processes.console_threads(lull.threads).is_empty() {
    return false
  }

  readers = @terminal_readers(lull.sleepers, processor).map(reader => reader.thread)
  if readers.is_empty() or @terminal.read_output() { return false }

  // The nudges made the readers run.
  @at_prompt = lull.threads.map(was => readers.first_where(now => now.id == was.id) else was)
  @readers = readers
  true
}

// Whether it's just as it was left at a prompt. Only those threads could have started another.
pub fn Session.is_undisturbed(self) -> Bool {
  @at_prompt is some(threads) and procfs.are_unchanged(threads)
}

pub fn Session.find_lull(edit self, processor: Processor) -> Lull? {
  // Reading first lets one look do for a console that has already answered.
  _ = @terminal.read_output()

  // If no thread ran while we found nothing to read, then we have all that it's going to say.
  threads = @processes.threads()
  if @terminal.read_output() or not procfs.is_asleep(threads) { return none }
  sleepers = procfs.sleepers_in(threads, processor)
  waits = procfs.lock_waits(sleepers)
  if @processes.threads() == threads { Lull { threads, sleepers, waits } } else { none }
}

// Whether it was waiting for its terminal in the lull, or none if it has stirred too much to tell.
pub fn Session.was_listening(self, lull: Lull, processor: Processor) -> Bool? {
  if @processes.console_threads(lull.threads).is_empty() { return false }
  if @readers.any(reader => lull.threads.has(reader)) { return true }
  if not @terminal_readers(lull.sleepers, processor).is_empty() { return true }
  if @processes.threads() == lull.threads { false } else { none }
}

// Whether it has printed more, or has a thread that could be waiting for its terminal.
pub fn Session.is_printing_or_reading(edit self, processor: Processor) -> Bool {
  @terminal.read_output()
    or procfs.sleepers_in(@processes.threads(), processor)
      .any(sleeper => sleeper.call is :input(_, _))
}

// Picks those that are waiting for the terminal, which tells a prompt from a pause. /proc doesn't
// list the files that a poll or a select waits for, so this nudges the terminal and sees who stirs.
//
// A thread may also stir because its own timer fired. But a timer that keeps up with a run of
// nudges won't then lie still for as long, and fire again just at the next.
fn Session.terminal_readers(self, sleepers: [Sleeper], processor: Processor) -> List<Sleeper> {
  var readers = @stirred_by_nudge(sleepers, processor)
  started = Clock.monotonic()
  for _ in 0..nudges_in_a_run { readers = @stirred_by_nudge(readers, processor) }
  if readers.is_empty() { return [] }

  polling.sleep(Clock.monotonic() - started)
  readers.retain(reader => reader.thread.look_again() == reader.thread)
  @stirred_by_nudge(readers, processor)
}

// Returns those that woke and went back to waiting for input, or nobody if anything else happened.
fn Session.stirred_by_nudge(self, sleepers: [Sleeper], processor: Processor) -> List<Sleeper> {
  if not sleepers.any(sleeper => sleeper.call is :input(_, _)) or not @terminal.nudge() {
    return []
  }

  for _ in 0..max_looks_after_nudge {
    threads = sleepers.map(sleeper => sleeper.thread.look_again())
    if procfs.is_asleep(threads) {
      after = procfs.sleepers_in(threads, processor)
      if not procfs.only_readers_stirred(sleepers, after) { break }
      return after.filter(sleeper => not sleepers.has(sleeper))
    }

    polling.sleep(pause_after_nudge)
  }

  []
}

// Lets a frozen session run on to its next sleep, if that comes soon. One that's trying for a lock
// may have taken others for a moment, and to hold it with those would make a false deadlock.
pub fn Session.finish_try(edit self, patience: Duration) {
  if retry(() => procfs.all_held_by(@processes.threads())).is_empty() { return }
  _ = wait_until(longest_try, () => {
    @processes.thaw()
    threads = @processes.threads()
    held_asleep = procfs.all_held_by(threads)
    if not procfs.is_asleep(threads) or @processes.threads() != threads { return false }
    @processes.freeze(patience)
    procfs.all_held_by(@processes.threads()) == held_asleep
  })

  @processes.freeze(patience)
}
