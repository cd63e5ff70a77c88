// One console, running on a pseudo-terminal of its own.
import error
import exec
import io
import net
import tasks
import unix
import ./consoles { ExitStatus }
import ./jobs
import ./polling { retry, wait_until }
import ./procfs { LockWait, Processor, Sleeper, Thread }
import ./prompts { Prompts }

const pause_after_nudge = 50us
const max_looks_after_nudge = 100
const nudges_in_a_run = 3
const longest_try = 250ms

pub type Session {
  child: exec.Child,
  console: Int,  // Its first process.
  keeper: Int?,  // The console's parent, which adopts its orphans. None if it ended at once.
  terminal: net.ConnId,
  answer: List<u8> = [],            // What it has printed, from when it was last sent a line.
  reported: Size = 0,               // How much of that `take_output` has returned.
  frozen: List<Int> = [],           // The processes that we've stopped, with parents first.
  at_prompt: List<Thread>? = none,  // Its threads, as they were left at its latest prompt.
  readers: List<Thread> = [],       // Those of them that were waiting for the terminal.
  status: ExitStatus? = none,       // Kept, since it can only be collected once.
}

// A moment at which all of a session's threads were still, and all of its output had been read.
pub data Lull { threads: List<Thread>, sleepers: List<Sleeper>, waits: List<LockWait> }

pub fn Session.open(command: Command) -> Session {
  // With no echo, all that we read is the console's own, so a step can't pass for a prompt.
  var modes = exec.TerminalModes {}
  modes.set([:echo, :opost], false)
  options = exec.Start {
    input: :terminal,
    output: :terminal,
    error: :terminal,
    rows: 24,
    columns: 80,
    terminal_modes: modes,
    settings: [exec.EnvVar { name: "TERM", value: "dumb" }],
    // It ends only with all that it has started, and `kill` reaches them all.
    group: :tree(forever),
    input_permit: exec.any_input(),
  }

  child = match exec.start(command, options) {
    :started(started) => started
    :not_runnable => fail error.other("the console isn't a program")
    :failed(reason) => fail error.other("the console didn't start: {reason}")
  }

  terminal = Exec.stream(child, :input) else panic("the console's input is a terminal")
  console = Exec.pid(child)
  Session { child, console, keeper: procfs.parent_of(console), terminal }
}

// Types a line and presses Enter. If the console has gone, `exit_status` says so. Output that
// hasn't been taken becomes part of the line's answer.
pub fn Session.send(edit self, line: Str, patience: Duration) {
  @answer.remove_range(0, @reported)
  @reported = 0
  if tasks.limit_waits(patience, () => Net.write(@terminal, "{line}\r")) is not :sent | :closed {
    fail error.other("a console's terminal wouldn't take a line")
  }
}

// Returns none until the console has gone, with all that it started. All of its output has been
// read by then.
pub fn Session.exit_status(edit self) -> ExitStatus? {
  if not @has_ended() { return none }
  while @read_output() {}
  if @status is none { @status = @collect_status() }
  @status
}

pub fn Session.is_at_prompt(edit self, lull: Lull, processor: Processor, prompts: Prompts) -> Bool {
  if not prompts.recognize(@answer) or @own(lull.threads).is_empty() { return false }
  readers = @terminal_readers(lull.sleepers, processor).map(reader => reader.thread)
  if readers.is_empty() or @read_output() { return false }

  // The nudges made the readers run.
  @at_prompt = lull.threads.map(was => readers.first_where(now => now.id == was.id) else was)
  @readers = readers
  true
}

// Whether it's just as it was left at a prompt. Only those threads could have started another.
pub fn Session.is_undisturbed(self) -> Bool {
  @at_prompt is some(threads) and procfs.are_unchanged(threads)
}

pub fn Session.find_lull(edit self, processor: Processor) -> Lull? {
  // Reading first lets one look do for a console that has already answered.
  _ = @read_output()

  // If no thread ran while we found nothing to read, then we have all that it's going to say.
  threads = @threads()
  if @read_output() or not procfs.is_asleep(threads) { return none }
  sleepers = procfs.sleepers_in(threads, processor)
  waits = procfs.lock_waits(sleepers)
  if @threads() == threads { Lull { threads, sleepers, waits } } else { none }
}

// Whether it was waiting for its terminal in the lull, or none if it has stirred too much to tell.
pub fn Session.was_listening(self, lull: Lull, processor: Processor) -> Bool? {
  if @own(lull.threads).is_empty() { return false }
  if @readers.any(reader => lull.threads.has(reader)) { return true }
  if not @terminal_readers(lull.sleepers, processor).is_empty() { return true }
  if @threads() == lull.threads { false } else { none }
}

// Whether it has printed more, or has a thread that could be waiting for its terminal.
pub fn Session.is_printing_or_reading(edit self, processor: Processor) -> Bool {
  @read_output()
    or procfs.sleepers_in(@threads(), processor).any(sleeper => sleeper.call is :input(_, _))
}

// Picks those that are waiting for the terminal, which tells a prompt from a pause. /proc doesn't
// list the files that a poll or a select waits for, so this nudges the terminal and sees who stirs.
//
// A thread may also stir because its own timer fired. But a timer that keeps up with a run of
// nudges won't then lie still for as long, and fire again just at the next.
fn Session.terminal_readers(self, sleepers: [Sleeper], processor: Processor) -> List<Sleeper> {
  var readers = @stirred_by_nudge(sleepers, processor)
  started = Clock.monotonic()
  for _ in 0..nudges_in_a_run { readers = @stirred_by_nudge(readers, processor) }
  if readers.is_empty() { return [] }

  polling.sleep(Clock.monotonic() - started)
  readers.retain(reader => reader.thread.look_again() == reader.thread)
  @stirred_by_nudge(readers, processor)
}

// Returns those that woke and went back to waiting for input, or nobody if anything else happened.
fn Session.stirred_by_nudge(self, sleepers: [Sleeper], processor: Processor) -> List<Sleeper> {
  if not sleepers.any(sleeper => sleeper.call is :input(_, _)) or not @nudge() { return [] }
  for _ in 0..max_looks_after_nudge {
    threads = sleepers.map(sleeper => sleeper.thread.look_again())
    if procfs.is_asleep(threads) {
      after = procfs.sleepers_in(threads, processor)
      if not procfs.only_readers_stirred(sleepers, after) { break }
      return after.filter(sleeper => not sleepers.has(sleeper))
    }

    polling.sleep(pause_after_nudge)
  }

  []
}

// Sets the terminal's modes to what they are. Linux then wakes each thread that's waiting for it,
// which finds nothing to read and sleeps again. Returns false if the terminal has gone.
fn Session.nudge(self) -> Bool {
  Exec.modes(@terminal) is :ok(modes) and Exec.set_modes(@terminal, modes) is :done
}

// Whether the console has gone, with all that it started.
pub fn Session.has_ended(self) -> Bool { Exec.has_ended(@child) }

// Whether the console itself is still there, whatever else it has started.
pub fn Session.has_console(self) -> Bool { not @own(retry(() => @threads())).is_empty() }

// Returns the threads of the console and of all that it has started.
pub fn Session.threads(self) -> List<Thread> {
  if @keeper is some(keeper) and not @has_ended() { procfs.descendants_of(keeper) } else { [] }
}

// Picks the living threads of the console's first process.
fn Session.own(self, threads: [Thread]) -> List<Thread> {
  threads.filter(thread => thread.process == @console and thread.state is not :dead)
}

// Returns whether the console has ended. If so, this kills what it left running, since it has no
// exit status until that has gone too.
pub fn Session.kill_leftovers(edit self, patience: Duration) -> Bool {
  if @has_console() { return false }
  @freeze(patience)
  @kill_frozen()
  true
}

// Returns what it has printed since the last call.
pub fn Session.take_output(edit self) -> List<u8> {
  output = copy @answer[@reported..]
  @reported = @answer.size
  output
}

// Stops every process. Parents go first, since a shell that saw its job stop would go on without
// it.
pub fn Session.freeze(edit self, patience: Duration) {
  await_stop(patience, () => {
    movers = @threads().filter(thread => thread.state is :running | :asleep)
    for siblings in movers.chunks_by(thread => thread.process) {
      process = siblings[0].process
      signal(process, :stop)
      @frozen.push_unique(process)
      await_stop(patience, () => procfs.has_stopped(process))
    }

    movers.is_empty()
  })
}

pub fn Session.thaw(edit self) {
  while @frozen.pop() is some(process) { signal(process, :cont) }
}

// Lets a frozen session run on to its next sleep, if that comes soon. One that's trying for a lock
// may have taken others for a moment, and to hold it with those would make a false deadlock.
pub fn Session.finish_try(edit self, patience: Duration) {
  if retry(() => procfs.all_held_by(@threads())).is_empty() { return }
  _ = wait_until(longest_try, () => {
    @thaw()
    threads = @threads()
    held_asleep = procfs.all_held_by(threads)
    if not procfs.is_asleep(threads) or @threads() != threads { return false }
    @freeze(patience)
    procfs.all_held_by(@threads()) == held_asleep
  })

  @freeze(patience)
}

// Drops the line, as when an operator closes their window.
//
// Linux ends the input first, and only then sends SIGHUP to the console, and if that dies, to its
// foreground job. So they're frozen meanwhile, or each would race with its signal.
pub fn Session.hang_up(edit self, patience: Duration) {
  @freeze(patience)
  @thaw_jobs()
  stopped = @own(retry(() => @threads()))
  Net.close(@terminal)

  // Linux continues the console, unless it has given up its terminal. To do so again would undo a
  // stop of its own.
  if @frozen.has(@console) and procfs.are_unchanged(stopped) { signal(@console, :cont) }
  @frozen.retain(process => process != @console)
  _ = wait_until(patience, () => @own(@threads()).all(thread => thread.state is not :running))
  @thaw()
}

// Thaws the jobs that a hang-up would harm just because they're frozen.
fn Session.thaw_jobs(edit self) {
  if @frozen.all(process => process == @console) { return }
  processes = retry(() => procfs.standings(@threads()))
  console = processes.first_where(each => each.process == @console) else return
  for job in reverse jobs.must_run(console, processes) {
    if @frozen.find(job.process) is some(at) { signal(@frozen.remove(at), :cont) }
  }
}

// A frozen session does nothing more.
pub fn Session.kill(take self) {
  @kill_frozen()
  if exec.stop(@child, :kill, 0s) is :timed_out { fail error.other("a console couldn't be killed") }
}

// Children go first, since Linux may thaw those whose parent dies.
fn Session.kill_frozen(edit self) {
  while @frozen.pop() is some(process) { signal(process, :kill) }
}

// Reads what has arrived, and returns whether there was any.
fn Session.read_output(edit self) -> Bool {
  Net.read_some(@terminal, edit @answer, 1 << 16) is :ok(count) and count > 0
}

fn Session.collect_status(self) -> ExitStatus {
  match exec.wait_for_end(@child) {
    :exited(code) => :code(code)
    :killed(signal) => :signal(signal)
    :gone | :timed_out => fail error.other("a console's exit status was lost")
  }
}

fn await_stop(patience: Duration, has_stopped: fn() -> Bool fails io.Error | error.Error) {
  if not wait_until(patience, has_stopped) { fail error.other("a console couldn't be stopped") }
}

// A process that has gone needs no signal, and its console is then seen to go on or to end.
fn signal(process: Int, kind: unix.SignalKind) {
  if ProcessControl.signal(process, kind) is :failed(reason) and reason is not :missing {
    fail error.other("a console couldn't be signaled: {reason}")
  }
}
