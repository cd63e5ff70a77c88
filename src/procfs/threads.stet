// A console's threads, and whether they're running.
import error
import io
import unix { Machine }
import ./text { field, number, read }

pub type RunState = running | asleep | stopped | dead

// `switches` counts the times that it has left a processor, by choice and by force. So a thread
// that's asleep in two equal looks didn't run between them.
pub data Thread { process: Int, id: Int, state: RunState, switches: (Int, Int) }

// Returns none if the process has gone.
pub fn parent_of(process: Int) -> Int? {
  match Machine.process(process) {
    :ok(info) => info.parent
    :failed(:missing) => none
    :failed(reason) => fail error.other("can't watch a console: {reason}")
  }
}

// Returns the threads of all of a process's descendants, with parents before their children.
pub fn descendants_of(root: Int) -> List<Thread> {
  var threads = List<Thread>(), processes = Deque<Int>()
  processes.push_back(root)
  while processes.pop_front() is some(process) {
    for id in thread_ids(process) {
      if process != root { threads.push(read_thread(process, id)) }
      for child in read("/proc/{process}/task/{id}/children").words() {
        processes.push_back(number(child))
      }
    }
  }

  threads
}

fn thread_ids(process: Int) -> List<Int> {
  io.list_names("/proc/{process}/task").map(name => number(name))
}

fn read_thread(process: Int, id: Int) -> Thread {
  parse_status(process, id, read("/proc/{process}/task/{id}/status"))
}

pub fn Thread.look_again(self) -> Thread { read_thread(@process, @id) }

// Whether none of the threads has run or ended since it was seen.
pub fn are_unchanged(threads: [Thread]) -> Bool {
  threads.all(thread => thread.look_again() == thread) catch io.Error(_) { false }
}

// Whether none of a process's own threads can run.
pub fn has_stopped(process: Int) -> Bool {
  if not io.exists("/proc/{process}") { return true }
  thread_ids(process).all(id => read_thread(process, id).state is :stopped | :dead)
}

pub fn is_asleep(threads: [Thread]) -> Bool {
  threads.all(thread => thread.state is not :running)
    and threads.any(thread => thread.state is :asleep)
}

fn parse_status(process: Int, id: Int, status: Str) -> Thread {
  state: RunState = match field(status, "State:").get(0) {
    some('S') => :asleep
    some('T' | 't') => :stopped
    some('Z') => :dead
    else => :running  // That includes a wait for the disk, which ends by itself.
  }

  yielded = number(field(status, "voluntary_ctxt_switches:"))
  preempted = number(field(status, "nonvoluntary_ctxt_switches:"))
  Thread { process, id, state, switches: (yielded, preempted) }
}
