// One console, running on a pseudo-terminal of its own.
import error
import exec
import /src/consoles { ExitStatus }
import /src/procfs/calls { Processor, Sleeper, sleepers_in }
import /src/procfs/locks { LockWait, lock_waits }
import /src/procfs/threads { Thread, is_asleep }
import ./processes { Processes }
import ./terminal { Terminal }

pub data Session { terminal: Terminal, processes: Processes }

// A moment at which all of a session's threads were still, and all of its output had been read.
pub data Lull { threads: List<Thread>, sleepers: List<Sleeper>, waits: List<LockWait> }

pub fn Session.open(command: Command) -> Session {
  // With no echo, all that we read is the console's own, so a step can't pass for a prompt.
  var modes = exec.TerminalModes {}
  modes.set([:echo, :opost], false)
  options = exec.Start {
    input: :terminal,
    output: :terminal,
    error: :terminal,
    rows: 24,
    columns: 80,
    terminal_modes: modes,
    settings: [exec.EnvVar { name: "TERM", value: "dumb" }],
    // It ends only with all that it has started, and `kill` reaches them all.
    group: :tree(forever),
    input_permit: exec.any_input(),
  }

  child = match exec.start(command, options) {
    :started(started) => started
    :not_runnable => fail error.other("the console isn't a program")
    :failed(reason) => fail error.other("the console didn't start: {reason}")
  }

  connection = Exec.stream(child, :input) else panic("the console's input is a terminal")
  Session { terminal: Terminal.new(connection), processes: Processes.new(child) }
}

// Returns none until the console has gone, with all that it started. All of its output has been
// read by then.
pub fn Session.exit_status(edit self) -> ExitStatus? {
  status = try @processes.exit_status()
  while @terminal.read_output() {}
  status
}

pub fn Session.find_lull(edit self, processor: Processor) -> Lull? {
  // Reading first lets one look do for a console that has already answered.
  _ = @terminal.read_output()

  // If no thread ran while we found nothing to read, then we have all that it's going to say.
  threads = @processes.threads()
  if @terminal.read_output() or not is_asleep(threads) { return none }
  sleepers = sleepers_in(threads, processor)
  waits = lock_waits(sleepers)
  if @processes.threads() == threads { Lull { threads, sleepers, waits } } else { none }
}
