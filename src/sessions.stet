// The real consoles of one trial.
//
// A console is blocked when the kernel has it waiting for a lock that another console holds. Its
// waiting processes are then stopped until `wake`. Otherwise they'd run as soon as the lock was
// free, alongside the step that freed it, and a schedule wouldn't always have the same outcome.
import error
import io
import tasks
import unix
import ./consoles { Consoles, Reply, Rest }
import ./procfs { Lock, LockWait, Processor }
import ./schedule { Operator }
import ./session { Session }

const shortest_pause = 50us
const longest_pause = 5ms
const max_failed_looks = 10_000

data Block { wait: LockWait, wanted: List<Lock>, holders: List<Operator> }

type Line {
  session: Session?,
  time_used: Duration = 0s,  // How long it has run since its last step. Time spent blocked is free.
  blocks: List<Block> = [],  // One for each thread that another console is holding up.
}

pub type Sessions { command: Command, patience: Duration, processor: Processor, lines: List<Line> }

// `command` starts a console, and `patience` is how long one may take over a step.
pub fn Sessions.new(take command: Command, patience: Duration) -> Sessions {
  Sessions { command, patience, processor: Processor.of_this_machine(), lines: [] }
}

pub Sessions is Consoles {
  fn open(edit self) { @lines.push(Line { session: Session.open(@command) }) }

  fn send(edit self, operator: Operator, line: Str) {
    @lines[operator].time_used = 0s
    edit session = @lines[operator].session else panic("an ended session gets no steps")
    session.send(line, @patience)
  }

  fn settle(edit self, operator: Operator) -> Reply {
    started = Clock.monotonic()
    rest = poll(@patience - @lines[operator].time_used, () => @find_rest(operator)) else :silent
    @lines[operator].time_used += Clock.monotonic() - started
    edit session = @lines[operator].session else panic("an ended session isn't watched")
    Reply { output: session.take_output(), rest }
  }

  fn wake(edit self, operator: Operator) -> Bool {
    blocks = @lines[operator].blocks
    if blocks.is_empty() { panic("only a blocked session is woken") }
    is_unchanged = retry(
      () => blocks.all(block => @holders(operator, block.wait, block.wanted) == block.holders)
    )
    if is_unchanged { return false }
    for block in blocks { signal(block.wait.process, :cont) }
    @lines[operator].blocks.clear()
    true
  }

  fn hang_up(edit self, operator: Operator) {
    session = @lines[operator].session.take() else panic("a session ends only once")
    session.hang_up(@patience)
  }
}

// Kills the consoles that are still open, and returns once their processes are gone.
pub fn Sessions.close(take self) {
  for edit line in @lines {
    if line.session.take() is some(session) { session.kill() }
  }
}

fn Sessions.find_rest(edit self, operator: Operator) -> Rest? {
  edit session = @lines[operator].session else panic("an ended session isn't watched")
  match session.look(@processor) {
    :busy => none
    :at_prompt => :prompt
    :exited(code) => :exited(code)
    :killed(number) => :killed(number)
    :waiting(waits) => @hold(operator, waits)
  }
}

// Returns none if no other console is in the way, since the waits may then end by themselves.
fn Sessions.hold(edit self, operator: Operator, waits: [LockWait]) -> Rest? {
  var blocks = List<Block>()
  for wait in waits {
    wanted = procfs.wanted_by(wait)
    holders = @holders(operator, wait, wanted)
    if not holders.is_empty() { blocks.push(Block { wait, wanted, holders }) }
  }

  if blocks.is_empty() { return none }
  for block in blocks { stop(block.wait.process, @patience) }

  var holders = blocks.flat_map(block => block.holders).sorted()
  holders.dedup()
  @lines[operator].blocks = blocks
  :blocked(holders)
}

// Returns the other operators whose locks are in the way.
fn Sessions.holders(self, waiter: Operator, wait: LockWait, wanted: [Lock]) -> List<Operator> {
  var holders = List<Operator>()
  for holder, line in @lines {
    session = line.session else continue
    if holder == waiter { continue }
    held = procfs.held_by(session.threads(), wait.file)
    if held.any(lock => wanted.any(each => lock.keeps_out(each))) { holders.push(holder) }
  }

  holders
}

fn stop(process: Int, patience: Duration) {
  signal(process, :stop)
  _ = poll(patience, () => if procfs.has_stopped(process) { some(true) } else { none })
    else fail error.other("a blocked console couldn't be stopped")
}

// A process that has gone needs no signal, and its console is then seen to go on or to end.
fn signal(process: Int, kind: unix.SignalKind) {
  if ProcessControl.signal(process, kind) is :failed(reason) and reason is not :missing {
    fail error.other("a console couldn't be signaled: {reason}")
  }
}

// Calls `look` until it has an answer, or returns none after `patience`.
fn poll<T: Owned>(patience: Duration, look: fn() -> T? fails io.Error | error.Error) -> T? {
  deadline = Clock.monotonic() + patience
  var pause = shortest_pause
  loop {
    is_last = Clock.monotonic() >= deadline
    found = retry(look)
    if found is not none or is_last { return found }
    sleep(pause)
    pause = min(pause + pause / 4, longest_pause)
  }
}

// A look at /proc fails if a process ends meanwhile, so a failure counts only if it lasts.
fn retry<T: Owned>(look: fn() -> T fails io.Error | error.Error) -> T {
  var failures = 0
  loop {
    return look() catch io.Error(e) {
      failures += 1
      if failures == max_failed_looks { fail error.other("can't watch a console: {e}") }
      sleep(shortest_pause)
      continue
    }
  }
}

fn sleep(pause: Duration) {
  if tasks.sleep(pause) is not :woke { fail error.other("interrupted") }
}
