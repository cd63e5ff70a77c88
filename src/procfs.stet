// What Linux's /proc says about a console's processes. Any look may fail because a process ended
// in the middle of it, so callers look again.
import error
import io
import unix

pub type RunState = running | asleep | stopped | dead

// `switches` counts the times that it has left a processor, by choice and by force. So a thread
// that's asleep in two equal looks didn't run between them.
pub data Thread { process: Int, id: Int, state: RunState, switches: (Int, Int) }

// The two kinds of lock on a file, neither of which keeps the other out.
pub type LockKind = flock | fcntl

// An inode's number may not fit an Int.
pub data FileId { mount: Int, inode: Text }
pub data LockWait { process: Int, file: FileId, kind: LockKind }

// The system call numbers of each processor that's supported.
pub table Processor | flock: Int | fcntl: Int {
  x86_64            | 73         | 72
  aarch64           | 32         | 25
}

const set_lock_and_wait = 7        // F_SETLKW
const set_file_lock_and_wait = 38  // F_OFD_SETLKW

pub fn Processor.of_this_machine() -> Processor {
  :ok(name) = Process.uname(:machine) else fail error.other("can't tell what processor this is")
  Processor.from_name(name) else fail error.other("{name} processors aren't supported")
}

// Returns the threads of a process and of all its descendants.
pub fn family_of(root: Int) -> List<Thread> {
  var threads = List<Thread>(), processes: List<Int> = [root]
  while processes.pop() is some(process) {
    for name in io.list_names("/proc/{process}/task") {
      id = number(name)
      threads.push(parse_status(process, id, read("/proc/{process}/task/{id}/status")))
      for child in read("/proc/{process}/task/{id}/children").words() {
        processes.push(number(child))
      }
    }
  }

  threads
}

// Whether none of a process's own threads can run.
pub fn has_stopped(process: Int) -> Bool {
  if not io.exists("/proc/{process}") { return true }
  family_of(process).all(thread => thread.process != process or thread.state is :stopped | :dead)
}

// Returns the lock that one of the threads is asleep waiting for.
pub fn find_lock_wait(threads: [Thread], processor: Processor) -> LockWait? {
  for thread in threads {
    if thread.state is not :asleep { continue }
    call = read("/proc/{thread.process}/task/{thread.id}/syscall")
    (kind, descriptor) = parse_lock_call(call, processor) else continue
    file = parse_file_id(read("/proc/{thread.process}/fdinfo/{descriptor}"))
    return LockWait { process: thread.process, file, kind }
  }

  none
}

// Returns the kernel's description of each lock that the threads hold in the way of `wait`. This
// asks each open file, since /proc/locks names the process that took a lock, which may be long
// gone.
pub fn locks_against(threads: [Thread], wait: LockWait) -> List<Text> {
  var locks = List<Text>()
  for thread in threads {
    if thread.id != thread.process or thread.state is :dead { continue }
    for descriptor in io.list_names("/proc/{thread.process}/fdinfo") {
      info = read("/proc/{thread.process}/fdinfo/{descriptor}")
      if parse_file_id(info) == wait.file { locks.append(parse_locks(info, wait.kind)) }
    }
  }

  locks
}

// A process's name needn't be UTF-8.
fn read(path: Path) -> Text { io.read(path).utf8_lossy() }

fn parse_status(process: Int, id: Int, status: Str) -> Thread {
  state: RunState = match field(status, "State:").get(0) {
    some('S') => :asleep
    some('T' | 't') => :stopped
    some('Z') => :dead
    else => :running  // That includes a wait for the disk, which ends by itself.
  }

  yielded = number(field(status, "voluntary_ctxt_switches:"))
  preempted = number(field(status, "nonvoluntary_ctxt_switches:"))
  Thread { process, id, state, switches: (yielded, preempted) }
}

// Returns the kind of lock that a system call asks for, and the descriptor of its file.
fn parse_lock_call(call: Str, processor: Processor) -> (LockKind, Int)? {
  [number_text, first, second, ..] = call.words().list() else return none
  call_number = try number_text.to_int()
  descriptor = try int_argument(first)
  if call_number == processor.flock { return (:flock, descriptor) }
  command = try int_argument(second)
  waits = command == set_lock_and_wait or command == set_file_lock_and_wait
  if call_number == processor.fcntl and waits { (:fcntl, descriptor) } else { none }
}

// An argument of C's type int is the low half of its register.
fn int_argument(register: Str) -> Int? {
  (try register.strip_prefix("0x")).last_bytes(8).parse_digits(16)
}

fn parse_file_id(info: Str) -> FileId {
  FileId { mount: number(field(info, "mnt_id:")), inode: field(info, "ino:") }
}

fn parse_locks(info: Str, kind: LockKind) -> List<Text> {
  var locks = List<Text>()
  for line in info.lines() {
    ["lock:", _, family, ..] = line.words().list() else continue
    if lock_kind(family) == kind { locks.push(line) }
  }

  locks
}

table lock_kind(family: Str) -> LockKind? {
  "FLOCK"             => :flock
  "POSIX" or "OFDLCK" => :fcntl
  else                => none
}

fn field(text: Str, label: Str) -> Str {
  for line in text.lines() {
    if line.strip_prefix(label) is some(value) { return value.trim() }
  }

  fail error.other("/proc has no {label} line. Linux 5.14 or later is needed")
}

fn number(text: Str) -> Int {
  text.to_int() else fail error.other("/proc has {text} where a number was expected")
}
