// The flock and fcntl locks that threads hold and wait for.
import io
import ./calls { Request, Sleeper }
import ./text { field, number, read }
import ./threads { Thread }

// The two kinds of lock on a file, neither of which keeps the other out.
pub type LockKind = flock | fcntl

// An inode's number may not fit an Int.
pub data FileId { mount: Int, inode: Text }

pub data LockWait { process: Int, file: FileId, request: Request }

// A lock on the bytes `first..=last` of a file, which is held or asked for. It has no process if it
// belongs to an open file instead.
pub data Lock {
  kind: LockKind,
  process: Int?,
  inode: Text,
  is_exclusive: Bool,
  first: Int,
  last: Int,
}

// A lock and its file. Its process is left out, so it's the same lock whichever of a session's
// processes took it, and however many share it.
pub data HeldLock { file: FileId, lock: Lock }

const end_of_file = Int.max_value()

// Returns the locks that the threads are waiting for.
pub fn lock_waits(sleepers: [Sleeper]) -> List<LockWait> {
  var waits = List<LockWait>()
  for sleeper in sleepers {
    :lock(request, descriptor) = sleeper.call else continue
    process = sleeper.thread.process
    file = parse_file_id(read("/proc/{process}/task/{sleeper.thread.id}/fdinfo/{descriptor}"))
    waits.push(LockWait { process, file, request })
  }

  waits
}

// Returns what a wait is for. It's empty if the wait has just ended.
pub fn wanted_by(wait: LockWait) -> List<Lock> {
  // An flock covers its whole file, which saves the milliseconds that /proc/locks takes to read.
  if wait.request is :flock(is_exclusive) {
    (process, inode) = (wait.process, wait.file.inode)
    return [Lock { kind: :flock, process, inode, is_exclusive, first: 0, last: end_of_file }]
  }

  read("/proc/locks")
    .lines()
    .filter_map(line => parse_lock(try line.cut_text("->").1))
    .filter(lock => lock.kind is :fcntl and lock.inode == wait.file.inode)
    .filter(lock => lock.process is none or lock.process == wait.process)
}

// Returns the locks that the threads hold. This asks each open file, since /proc/locks names the
// process that took a lock, which may be long gone.
pub fn held_by(threads: [Thread]) -> Set<HeldLock> {
  var held = Set<HeldLock>()
  for info in descriptor_infos(threads) {
    file = parse_file_id(info)
    for lock in parse_held_locks(info) {
      held.add(HeldLock { file, lock: Lock { ..lock, process: none } })
    }
  }

  held
}

pub fn open_files(threads: [Thread]) -> Set<FileId> {
  Set.of(descriptor_infos(threads).map(info => parse_file_id(info)))
}

// Returns what /proc says of each descriptor that the threads have open.
fn descriptor_infos(threads: [Thread]) -> List<Text> {
  var infos = List<Text>()
  living = threads.filter(thread => thread.state is not :dead)
  for siblings in living.chunks_by(thread => thread.process) {
    // A process's threads share their files.
    folder: Path = "/proc/{siblings[0].process}/task/{siblings[0].id}/fdinfo"
    for descriptor in io.list_names(folder) { infos.push(read("{folder}/{descriptor}")) }
  }

  infos
}

pub fn Lock.keeps_out(self, wanted: Lock) -> Bool {
  @kind == wanted.kind
    and (@is_exclusive or wanted.is_exclusive)
    and max(@first, wanted.first) <= min(@last, wanted.last)
}

fn parse_file_id(info: Str) -> FileId {
  FileId { mount: number(field(info, "mnt_id:")), inode: field(info, "ino:") }
}

fn parse_held_locks(info: Str) -> List<Lock> {
  info.lines().filter_map(line => parse_lock(try (try line.strip_prefix("lock:")).cut(':').1))
}

// Reads a text such as "POSIX ADVISORY WRITE 2475 fe:00:977 0 EOF".
fn parse_lock(text: Str) -> Lock? {
  [family, _, mode, process, file, first, last] = text.words().list() else return none
  Lock {
    kind: try lock_kind(family),
    process: if family == "OFDLCK" { none } else { process.to_int() },
    inode: try file.cut_last(':').1,
    is_exclusive: mode == "WRITE",
    first: try first.to_int(),
    last: if last == "EOF" { end_of_file } else { try last.to_int() },
  }
}

table lock_kind(family: Str) -> LockKind? {
  "FLOCK"             => :flock
  "POSIX" or "OFDLCK" => :fcntl
  else                => none
}
