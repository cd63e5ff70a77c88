import system { FakeDisk }

fn status(state: Str) -> Text {
  "Name:\tsh\nState:\t{state}\nvoluntary_ctxt_switches:\t4\nnonvoluntary_ctxt_switches:\t2\n"
}

const lock_file = "pos:\t0\nflags:\t0100001\nmnt_id:\t32\nino:\t977\n"
const held = "lock:\t1: FLOCK  ADVISORY  WRITE 2475 fe:00:977 0 EOF"

const all_locks = """
  1: POSIX  ADVISORY  WRITE 11 fe:00:977 0 0
  2: POSIX  ADVISORY  WRITE 20 fe:00:977 1 9
  2: -> POSIX  ADVISORY  WRITE 30 fe:00:977 1 9
  2:  -> POSIX  ADVISORY  READ 11 fe:00:977 3 4
  2: -> OFDLCK ADVISORY  WRITE -1 fe:00:977 5 EOF
  3: -> POSIX  ADVISORY  WRITE 11 fe:00:978 0 EOF
  4: -> FLOCK  ADVISORY  WRITE 11 fe:00:977 0 EOF
  """

// The shell 10 waits for its child 11, which waits for a lock that process 20 holds.
fn machine() -> FakeDisk {
  files = [
    ("locks", all_locks),
    ("9/task/9/children", "10 "),
    ("10/task/10/status", status("S (sleeping)")),
    ("10/task/10/children", "11 "),
    ("10/task/10/syscall", "61 0xffffffff 0x7ffcfa7c9c3c 0x0 0x0 0x3 0x1 0x7ffc 0x7f40\n"),
    ("11/task/11/status", status("S (sleeping)")),
    ("11/task/11/children", ""),
    ("11/task/11/syscall", "73 0x9 0x2 0x0 0x0 0x3 0x1 0x7ffc 0x7f40\n"),
    ("11/task/11/fdinfo/9", lock_file),
    ("19/task/19/children", "20 "),
    ("20/task/20/status", status("T (stopped)")),
    ("20/task/20/children", ""),
    ("20/task/20/fdinfo/3", "{lock_file}{held}\n"),
    (
      "20/task/20/fdinfo/4",
      "mnt_id:\t32\nino:\t978\nlock:\t1: FLOCK  ADVISORY  WRITE 20 fe:00:978 0 EOF\n",
    ),
  ]

  var disk = FakeDisk.new()
  for (name, text) in files { disk.files["/proc/{name}"] = copy text.bytes }
  disk
}

test "a child's wait for a lock is traced to its holder"
    with Fs, Disk, FileInfo, FileControl = machine() {
  waiters = descendants_of(9)
  expect waiters.map(thread => thread.id) == [10, 11]
  [wait] = lock_waits(sleepers_in(waiters, :x86_64)) else panic("11 is waiting")
  expect wait
    == LockWait { process: 11, file: FileId { mount: 32, inode: "977" }, request: :flock(true) }

  holders = descendants_of(19)
  expect holders == [Thread { process: 20, id: 20, state: :stopped, switches: (4, 2) }]
  expect has_stopped(20) and has_stopped(30) and not has_stopped(11)
  expect lock_waits(sleepers_in(holders, :x86_64)).is_empty()

  whole_file = Lock { ..record_lock(0, end_of_file), kind: :flock, process: 2475 }
  expect held_by(holders, wait.file) == [whole_file]
  expect wanted_by(wait) == [Lock { ..whole_file, process: 11 }]
  expect not whole_file.keeps_out(record_lock(0, end_of_file))
}

fn record_lock(first: Int, last: Int, is_exclusive: Bool = true) -> Lock {
  Lock { kind: :fcntl, process: 11, inode: "977", is_exclusive, first, last }
}

test "a wait for some bytes is told from others' waits, and from what's held"
    with Fs, Disk, FileInfo, FileControl = machine() {
  wait = LockWait { process: 11, file: FileId { mount: 32, inode: "977" }, request: :fcntl }
  expect wanted_by(wait) == [
    record_lock(3, 4, is_exclusive: false),
    Lock { ..record_lock(5, end_of_file), process: none },
  ]
}

test "locks clash just if they share a byte, and aren't both for reading" {
  ranges = [(0, 0), (0, 1), (0, 2), (1, 1), (1, end_of_file), (2, 2)]
  locks =
    ranges.flat_map(((first, last)) => [true, false].map(mode => record_lock(first, last, mode)))
  for a in locks {
    for b in locks {
      shares_a_byte = [0, 1, 2].any(byte => a.first <= byte <= a.last and b.first <= byte <= b.last)
      both_read = not a.is_exclusive and not b.is_exclusive
      expect a.keeps_out(b) == (shares_a_byte and not both_read)
    }
  }
}

test parse_call {
  "73 0x3 0x1 0x0", :x86_64                => :lock(:flock(false), 3)
  "73 0x3 0x2 0x0", :x86_64                => :lock(:flock(true), 3)
  "73 0xffffffff00000003 0x2 0x0", :x86_64 => :lock(:flock(true), 3)
  "72 0x1a 0x7 0x7ffc", :x86_64            => :lock(:fcntl, 26)
  "25 0x3 0x26 0x7ffc", :aarch64           => :lock(:fcntl, 3)
  "72 0x3 0x6 0x7ffc", :x86_64             => none
  "73 0x3 0x2 0x0", :aarch64               => :input(73, 3)
  "0 0x0 0x7 0x400", :x86_64               => :input(0, 0)
  "270 0x1 0x7ffc 0x0", :x86_64            => :input(270, 1)
  "270 0x0 0x0 0x0", :x86_64               => none
  "230 0x1 0x0 0x7ffc", :x86_64            => none
  "-1 0x7ffc 0x7f40", :x86_64              => none
  "running", :x86_64                       => none
}

fn sleeper(id: Int, call: Call, wakes: Int) -> Sleeper {
  Sleeper { thread: Thread { process: id, id, state: :asleep, switches: (wakes, 0) }, call }
}

test "a nudge finds a reader only if it went back to its wait, and nothing else happened" {
  reading = Call.input(0, 0)
  before = [sleeper(10, reading, 1), sleeper(11, :other, 1)]
  expect only_readers_stirred(before, [sleeper(10, reading, 2), before[1]])
  expect not only_readers_stirred(before, before)
  expect not only_readers_stirred(before, [sleeper(10, reading, 2)])
  expect not only_readers_stirred(before, [sleeper(12, reading, 2), before[1]])
  expect not only_readers_stirred(before, [sleeper(10, :input(0, 3), 2), before[1]])
  expect not only_readers_stirred(before, [sleeper(10, reading, 2), sleeper(11, :other, 2)])
}

expect parse_status(1, 1, status("D (disk sleep)")).state == :running
expect parse_file_id("pos:\t0\nmnt_id:\t32\n") fails error.Error { .. }

test "a process's standing is read, whatever its name" {
  stat = "12 (a) S 1 (b) T 11 12 10 34816 13 {"0 ".repeat(24)}{each(1, 4097)} 65536 0\n"
  expect parse_stat(12, stat) == Standing {
    process: 12,
    parent: 11,
    group: 12,
    session: 10,
    foreground: 13,
    ignores_hang_up: true,
  }

  expect parse_stat(12, "12 (a) S 11 12 10 34816 13") fails error.Error { .. }
}
