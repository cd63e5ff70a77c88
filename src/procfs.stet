// What Linux's /proc says about a console's processes. Any look may fail because a process ended
// in the middle of it, so callers look again.
import error
import io
import unix { Machine }

pub type RunState = running | asleep | stopped | dead

// `switches` counts the times that it has left a processor, by choice and by force. So a thread
// that's asleep in two equal looks didn't run between them.
pub data Thread { process: Int, id: Int, state: RunState, switches: (Int, Int) }

// A process's place in job control. `foreground` is the group that has its terminal.
pub data Standing {
  process: Int,
  parent: Int,
  group: Int,
  session: Int,
  foreground: Int,
  ignores_hang_up: Bool,
}

// The two kinds of lock on a file, neither of which keeps the other out.
pub type LockKind = flock | fcntl

// An inode's number may not fit an Int.
pub data FileId { mount: Int, inode: Text }

// What a system call's arguments say of the lock that it's waiting for.
pub type Request = flock(is_exclusive: Bool) | fcntl
pub data LockWait { process: Int, file: FileId, request: Request }

// A lock on the bytes `first..=last` of a file, which is held or asked for. It has no process if it
// belongs to an open file instead.
pub data Lock {
  kind: LockKind,
  process: Int?,
  inode: Text,
  is_exclusive: Bool,
  first: Int,
  last: Int,
}

pub data HeldLock { file: FileId, lock: Lock }

// The system call that a thread is asleep in. `input` is one that could wait for a terminal, though
// it may be for a pipe or a socket.
pub type Call = lock(Request, descriptor: Int) | input(number: Int, first_argument: Int) | other
pub data Sleeper { thread: Thread, call: Call }

// The system call numbers of each processor that's supported.
pub table Processor | flock: Int | fcntl: Int {
  x86_64            | 73         | 72
  aarch64           | 32         | 25
}

table input_call(processor: Processor, number: Int) -> InputCall? {
  // read, readv, splice, io_uring_enter and restart_syscall, by which a stopped poll goes on.
  :x86_64  | 0 or 19 or 275 or 426 or 219 => :reads
  :aarch64 | 63 or 65 or 76 or 426 or 128 => :reads
  // Each form of select, poll and epoll_wait.
  :x86_64  | 23 or 270 or 7 or 271 or 232 or 281 or 441 => :watches
  :aarch64 | 72 or 73 or 22 or 441        => :watches
  _        | _                            => none
}

type InputCall = reads | watches

const exclusive_flock = 2          // LOCK_EX
const set_lock_and_wait = 7        // F_SETLKW
const set_file_lock_and_wait = 38  // F_OFD_SETLKW
const end_of_file = Int.max_value()

pub fn Processor.of_this_machine() -> Processor {
  :ok(name) = Process.uname(:machine) else fail error.other("can't tell what processor this is")
  Processor.from_name(name) else fail error.other("{name} processors aren't supported")
}

// Returns none if the process has gone.
pub fn parent_of(process: Int) -> Int? {
  match Machine.process(process) {
    :ok(info) => info.parent
    :failed(:missing) => none
    :failed(reason) => fail error.other("can't watch a console: {reason}")
  }
}

// Returns the threads of all of a process's descendants, with parents before their children.
pub fn descendants_of(root: Int) -> List<Thread> {
  var threads = List<Thread>(), processes = Deque<Int>()
  processes.push_back(root)
  while processes.pop_front() is some(process) {
    for id in thread_ids(process) {
      if process != root { threads.push(read_thread(process, id)) }
      for child in read("/proc/{process}/task/{id}/children").words() {
        processes.push_back(number(child))
      }
    }
  }

  threads
}

fn thread_ids(process: Int) -> List<Int> {
  io.list_names("/proc/{process}/task").map(name => number(name))
}

fn read_thread(process: Int, id: Int) -> Thread {
  parse_status(process, id, read("/proc/{process}/task/{id}/status"))
}

pub fn Thread.look_again(self) -> Thread { read_thread(@process, @id) }

// Whether none of the threads has run or ended since it was seen.
pub fn are_unchanged(threads: [Thread]) -> Bool {
  threads.all(thread => thread.look_again() == thread) catch io.Error(_) { false }
}

// Returns the standing of each process that the threads belong to.
pub fn standings(threads: [Thread]) -> List<Standing> {
  processes = threads.chunks_by(thread => thread.process).map(siblings => siblings[0].process)
  processes.map(process => parse_stat(process, read("/proc/{process}/stat")))
}

// Whether none of a process's own threads can run.
pub fn has_stopped(process: Int) -> Bool {
  if not io.exists("/proc/{process}") { return true }
  thread_ids(process).all(id => read_thread(process, id).state is :stopped | :dead)
}

pub fn is_asleep(threads: [Thread]) -> Bool {
  threads.all(thread => thread.state is not :running)
    and threads.any(thread => thread.state is :asleep)
}

pub fn sleepers_in(threads: [Thread], processor: Processor) -> List<Sleeper> {
  threads.filter(thread => thread.state is :asleep).map(thread => {
    call = parse_call(read("/proc/{thread.process}/task/{thread.id}/syscall"), processor)
    Sleeper { thread, call: call else :other }
  })
}

// Whether a thread that waits for input woke and went back to the same wait, and no other ran.
pub fn only_readers_stirred(before: [Sleeper], after: [Sleeper]) -> Bool {
  if before.size != after.size or before == after { return false }
  for at, was in before {
    now = after[at]
    is_same_wait = now.thread.id == was.thread.id and now.call == was.call
    if now != was and not (is_same_wait and was.call is :input(_, _)) { return false }
  }

  true
}

// Returns the locks that the threads are waiting for.
pub fn lock_waits(sleepers: [Sleeper]) -> List<LockWait> {
  var waits = List<LockWait>()
  for sleeper in sleepers {
    :lock(request, descriptor) = sleeper.call else continue
    process = sleeper.thread.process
    file = parse_file_id(read("/proc/{process}/task/{sleeper.thread.id}/fdinfo/{descriptor}"))
    waits.push(LockWait { process, file, request })
  }

  waits
}

// Returns what a wait is for. It's empty if the wait has just ended.
pub fn wanted_by(wait: LockWait) -> List<Lock> {
  // An flock covers its whole file, which saves the milliseconds that /proc/locks takes to read.
  if wait.request is :flock(is_exclusive) {
    (process, inode) = (wait.process, wait.file.inode)
    return [Lock { kind: :flock, process, inode, is_exclusive, first: 0, last: end_of_file }]
  }

  read("/proc/locks")
    .lines()
    .filter_map(line => parse_lock(try line.cut_text("->").1))
    .filter(lock => lock.kind is :fcntl and lock.inode == wait.file.inode)
    .filter(lock => lock.process is none or lock.process == wait.process)
}

// Returns the locks that the threads hold on a file.
pub fn held_by(threads: [Thread], file: FileId) -> List<Lock> {
  open_files(threads).get(file) else []
}

// Returns each file that the threads have open, with their locks on it. This asks each open file,
// since /proc/locks names the process that took a lock, which may be long gone.
pub fn open_files(threads: [Thread]) -> Map<FileId, List<Lock>> {
  var locks = Map<FileId, List<Lock>>()
  living = threads.filter(thread => thread.state is not :dead)
  for siblings in living.chunks_by(thread => thread.process) {
    // A process's threads share their files.
    files: Path = "/proc/{siblings[0].process}/task/{siblings[0].id}/fdinfo"
    for descriptor in io.list_names(files) {
      info = read("{files}/{descriptor}")
      locks.get_or_insert(parse_file_id(info), []).append(parse_held_locks(info))
    }
  }

  locks
}

// Returns all that the threads have locked, without regard to which process took each lock, or how
// many share it.
pub fn all_held_by(threads: [Thread]) -> Set<HeldLock> {
  var held = Set<HeldLock>()
  for file, locks in open_files(threads) {
    for lock in locks {
      held.add(HeldLock { file, lock: Lock { ..lock, process: none } })
    }
  }

  held
}

pub fn Lock.keeps_out(self, wanted: Lock) -> Bool {
  @kind == wanted.kind
    and (@is_exclusive or wanted.is_exclusive)
    and max(@first, wanted.first) <= min(@last, wanted.last)
}

// A process's name needn't be UTF-8.
fn read(path: Path) -> Text { io.read(path).utf8_lossy() }

fn parse_status(process: Int, id: Int, status: Str) -> Thread {
  state: RunState = match field(status, "State:").get(0) {
    some('S') => :asleep
    some('T' | 't') => :stopped
    some('Z') => :dead
    else => :running  // That includes a wait for the disk, which ends by itself.
  }

  yielded = number(field(status, "voluntary_ctxt_switches:"))
  preempted = number(field(status, "nonvoluntary_ctxt_switches:"))
  Thread { process, id, state, switches: (yielded, preempted) }
}

// The fields that are needed follow the process's name, which may have anything in it.
fn parse_stat(process: Int, stat: Str) -> Standing {
  fields = (stat.cut_last(')').1 else "").words().list()
  ignored = fields.get(30) else fail error.other("/proc has too little on process {process}")
  Standing {
    process,
    parent: number(fields[1]),
    group: number(fields[2]),
    session: number(fields[3]),
    foreground: number(fields[5]),
    ignores_hang_up: number(ignored) % 2 == 1,  // SIGHUP has the lowest bit.
  }
}

// Returns none for a call that waits for neither a lock nor input.
fn parse_call(call: Str, processor: Processor) -> Call? {
  [number_text, first_text, second_text, ..] = call.words().list() else return none
  call_number = try number_text.to_int()
  first = try int_argument(first_text)
  second = try int_argument(second_text)
  if call_number == processor.flock { return :lock(:flock(second == exclusive_flock), first) }
  waits = second == set_lock_and_wait or second == set_file_lock_and_wait
  if call_number == processor.fcntl and waits { return :lock(:fcntl, first) }

  // To watch nothing is a way to sleep.
  kind = try input_call(processor, call_number)
  if kind is :watches and first_text == "0x0" { none } else { :input(call_number, first) }
}

// An argument of C's type int is the low half of its register.
fn int_argument(register: Str) -> Int? {
  (try register.strip_prefix("0x")).last_bytes(8).parse_digits(16)
}

fn parse_file_id(info: Str) -> FileId {
  FileId { mount: number(field(info, "mnt_id:")), inode: field(info, "ino:") }
}

fn parse_held_locks(info: Str) -> List<Lock> {
  info.lines().filter_map(line => parse_lock(try (try line.strip_prefix("lock:")).cut(':').1))
}

// Reads a text such as "POSIX ADVISORY WRITE 2475 fe:00:977 0 EOF".
fn parse_lock(text: Str) -> Lock? {
  [family, _, mode, process, file, first, last] = text.words().list() else return none
  Lock {
    kind: try lock_kind(family),
    process: if family == "OFDLCK" { none } else { process.to_int() },
    inode: try file.cut_last(':').1,
    is_exclusive: mode == "WRITE",
    first: try first.to_int(),
    last: if last == "EOF" { end_of_file } else { try last.to_int() },
  }
}

table lock_kind(family: Str) -> LockKind? {
  "FLOCK"             => :flock
  "POSIX" or "OFDLCK" => :fcntl
  else                => none
}

fn field(text: Str, label: Str) -> Str {
  for line in text.lines() {
    if line.strip_prefix(label) is some(value) { return value.trim() }
  }

  fail error.other("/proc has no {label} line. Linux 5.14 or later is needed")
}

fn number(text: Str) -> Int {
  text.to_int() else fail error.other("/proc has {text} where a number was expected")
}
