import system { FakeDisk }

fn status(state: Str) -> Text {
  "Name:\tsh\nState:\t{state}\nvoluntary_ctxt_switches:\t4\nnonvoluntary_ctxt_switches:\t2\n"
}

const lock_file = "pos:\t0\nflags:\t0100001\nmnt_id:\t32\nino:\t977\n"
const held = "lock:\t1: FLOCK  ADVISORY  WRITE 2475 fe:00:977 0 EOF"

// The shell 10 waits for its child 11, which waits for a lock that process 20 holds.
fn machine() -> FakeDisk {
  files = [
    ("10/task/10/status", status("S (sleeping)")),
    ("10/task/10/children", "11 "),
    ("10/task/10/syscall", "61 0xffffffff 0x7ffcfa7c9c3c 0x0 0x0 0x3 0x1 0x7ffc 0x7f40\n"),
    ("11/task/11/status", status("S (sleeping)")),
    ("11/task/11/children", ""),
    ("11/task/11/syscall", "73 0x9 0x2 0x0 0x0 0x3 0x1 0x7ffc 0x7f40\n"),
    ("11/fdinfo/9", lock_file),
    ("20/task/20/status", status("T (stopped)")),
    ("20/task/20/children", ""),
    ("20/fdinfo/3", "{lock_file}{held}\n"),
    (
      "20/fdinfo/4",
      "mnt_id:\t32\nino:\t978\nlock:\t1: FLOCK  ADVISORY  WRITE 20 fe:00:978 0 EOF\n",
    ),
  ]

  var disk = FakeDisk.new()
  for (name, text) in files { disk.files["/proc/{name}"] = copy text.bytes }
  disk
}

test "a child's wait for a lock is traced to its holder"
    with Fs, Disk, FileInfo, FileControl = machine() {
  waiters = family_of(10)
  expect waiters.map(thread => thread.id) == [10, 11]
  wait = find_lock_wait(sleepers_in(waiters, :x86_64)) else panic("11 is waiting")
  expect wait == LockWait { process: 11, file: FileId { mount: 32, inode: "977" }, kind: :flock }

  holders = family_of(20)
  expect holders == [Thread { process: 20, id: 20, state: :stopped, switches: (4, 2) }]
  expect has_stopped(20) and has_stopped(30) and not has_stopped(11)
  expect find_lock_wait(sleepers_in(holders, :x86_64)) is none
  expect locks_against(holders, wait) == [held]
  expect locks_against(holders, LockWait { ..wait, kind: :fcntl }).is_empty()
}

test parse_call {
  "73 0x3 0x2 0x0", :x86_64                => :lock(:flock, 3)
  "73 0xffffffff00000003 0x2 0x0", :x86_64 => :lock(:flock, 3)
  "72 0x1a 0x7 0x7ffc", :x86_64            => :lock(:fcntl, 26)
  "25 0x3 0x26 0x7ffc", :aarch64           => :lock(:fcntl, 3)
  "72 0x3 0x6 0x7ffc", :x86_64             => none
  "73 0x3 0x2 0x0", :aarch64               => :input(73, 3)
  "0 0x0 0x7 0x400", :x86_64               => :input(0, 0)
  "270 0x1 0x7ffc 0x0", :x86_64            => :input(270, 1)
  "270 0x0 0x0 0x0", :x86_64               => none
  "230 0x1 0x0 0x7ffc", :x86_64            => none
  "-1 0x7ffc 0x7f40", :x86_64              => none
  "running", :x86_64                       => none
}

fn sleeper(id: Int, call: Call, wakes: Int) -> Sleeper {
  Sleeper { thread: Thread { process: id, id, state: :asleep, switches: (wakes, 0) }, call }
}

test "a nudge finds a reader only if it went back to its wait, and nothing else happened" {
  reading = Call.input(0, 0)
  before = [sleeper(10, reading, 1), sleeper(11, :other, 1)]
  expect only_readers_stirred(before, [sleeper(10, reading, 2), before[1]])
  expect not only_readers_stirred(before, before)
  expect not only_readers_stirred(before, [sleeper(10, reading, 2)])
  expect not only_readers_stirred(before, [sleeper(12, reading, 2), before[1]])
  expect not only_readers_stirred(before, [sleeper(10, :input(0, 3), 2), before[1]])
  expect not only_readers_stirred(before, [sleeper(10, reading, 2), sleeper(11, :other, 2)])
}

expect parse_status(1, 1, status("D (disk sleep)")).state == :running
expect parse_file_id("pos:\t0\nmnt_id:\t32\n") fails error.Error { .. }
