// A console and all that it has started, which are frozen, thawed and killed together.
import error
import exec
import io
import unix
import /src/consoles { ExitStatus }
import /src/polling { retry, wait_until }
import /src/procfs/threads { Thread, descendants_of, has_stopped, parent_of }

pub type Processes {
  child: exec.Child,
  pub readonly console: Int,  // The first process.
  keeper: Int?,  // The console's parent, which adopts its orphans. None if it ended at once.
  pub readonly frozen: List<Int> = [],  // Those that we've stopped, with parents first.
  status: ExitStatus? = none,  // Kept, since it can only be collected once.
}

pub fn Processes.new(take child: exec.Child) -> Processes {
  console = Exec.pid(child)
  Processes { child, console, keeper: parent_of(console) }
}

pub fn Processes.threads(self) -> List<Thread> {
  if @keeper is some(keeper) and not @have_ended() { descendants_of(keeper) } else { [] }
}

// Picks the living threads of the console's first process.
pub fn Processes.console_threads(self, threads: [Thread]) -> List<Thread> {
  threads.filter(thread => thread.process == @console and thread.state is not :dead)
}

// Whether the console itself is still there, whatever else it has started.
pub fn Processes.has_console(self) -> Bool {
  not @console_threads(retry(() => @threads())).is_empty()
}

fn Processes.have_ended(self) -> Bool { Exec.has_ended(@child) }

// Returns how the console ended, or none until all of the processes have.
pub fn Processes.exit_status(edit self) -> ExitStatus? {
  if @status is none and @have_ended() {
    @status = match exec.wait_for_end(@child) {
      :exited(code) => :code(code)
      :killed(number) => :signal(number)
      :gone | :timed_out => fail error.other("a console's exit status was lost")
    }
  }

  @status
}

// Stops every process. Parents go first, since a shell that saw its job stop would go on without
// it.
pub fn Processes.freeze(edit self, patience: Duration) {
  await_stop(patience, () => {
    movers = @threads().filter(thread => thread.state is :running | :asleep)
    for siblings in movers.chunks_by(thread => thread.process) {
      process = siblings[0].process
      signal(process, :stop)
      @frozen.push_unique(process)
      await_stop(patience, () => has_stopped(process))
    }

    movers.is_empty()
  })
}

pub fn Processes.thaw(edit self) {
  while @frozen.pop() is some(process) { signal(process, :cont) }
}

// Does nothing if we hadn't stopped that process.
pub fn Processes.thaw_one(edit self, process: Int) {
  if @frozen.find(process) is some(at) { signal(@frozen.remove(at), :cont) }
}

// Takes note that something else has continued a process.
pub fn Processes.note_thawed(edit self, process: Int) { @frozen.retain(each => each != process) }

// Returns whether the console has ended. If so, this kills what it left running, since there's no
// exit status until that has gone too.
pub fn Processes.kill_leftovers(edit self, patience: Duration) -> Bool {
  if @has_console() { return false }
  @freeze(patience)
  @kill_frozen()
  true
}

// Those that are frozen do nothing more.
pub fn Processes.kill(take self) {
  @kill_frozen()
  if exec.stop(@child, :kill, 0s) is :timed_out { fail error.other("a console couldn't be killed") }
}

// Children go first, since Linux may thaw those whose parent dies.
fn Processes.kill_frozen(edit self) {
  while @frozen.pop() is some(process) { signal(process, :kill) }
}

fn await_stop(patience: Duration, is_stopped: fn() -> Bool fails io.Error | error.Error) {
  if not wait_until(patience, is_stopped) { fail error.other("a console couldn't be stopped") }
}

// A process that has gone needs no signal, and its console is then seen to go on or to end.
fn signal(process: Int, kind: unix.SignalKind) {
  if ProcessControl.signal(process, kind) is :failed(reason) and reason is not :missing {
    fail error.other("a console couldn't be signaled: {reason}")
  }
}
