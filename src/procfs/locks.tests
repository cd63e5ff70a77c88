import error
import ./calls { sleepers_in }
import ./machine { machine }
import ./threads { descendants_of }

test "a child's wait for a lock is traced to its holder"
    with Fs, Disk, FileInfo, FileControl = machine() {
  [wait] = lock_waits(sleepers_in(descendants_of(9), :x86_64)) else panic("11 is waiting")
  expect wait
    == LockWait { process: 11, file: FileId { mount: 32, inode: "977" }, request: :flock(true) }

  holders = descendants_of(19)
  expect lock_waits(sleepers_in(holders, :x86_64)).is_empty()

  whole_file = Lock { ..record_lock(0, end_of_file), kind: :flock, process: 2475 }
  expect parse_held_locks(read("/proc/20/task/20/fdinfo/3")) == [whole_file]
  expect held_by(holders).keys().filter(held => held.file == wait.file)
    == [HeldLock { file: wait.file, lock: Lock { ..whole_file, process: none } }]
  expect wanted_by(wait) == [Lock { ..whole_file, process: 11 }]
  expect not whole_file.keeps_out(record_lock(0, end_of_file))
}

test "a file is open whether or not it's locked" with Fs, Disk, FileInfo, FileControl = machine() {
  expect open_files(descendants_of(19)).keys().map(file => file.inode) == ["977", "978"]

  waiter = descendants_of(9)[1]
  expect open_files([waiter]).size == 1 and held_by([waiter]).is_empty()
}

fn record_lock(first: Int, last: Int, is_exclusive: Bool = true) -> Lock {
  Lock { kind: :fcntl, process: 11, inode: "977", is_exclusive, first, last }
}

test "a wait for some bytes is told from others' waits, and from what's held"
    with Fs, Disk, FileInfo, FileControl = machine() {
  wait = LockWait { process: 11, file: FileId { mount: 32, inode: "977" }, request: :fcntl }
  expect wanted_by(wait) == [
    record_lock(3, 4, is_exclusive: false),
    Lock { ..record_lock(5, end_of_file), process: none },
  ]
}

test "locks clash just if they share a byte, and aren't both for reading" {
  ranges = [(0, 0), (0, 1), (0, 2), (1, 1), (1, end_of_file), (2, 2)]
  locks =
    ranges.flat_map(((first, last)) => [true, false].map(mode => record_lock(first, last, mode)))
  for a in locks {
    for b in locks {
      shares_a_byte = [0, 1, 2].any(byte => a.first <= byte <= a.last and b.first <= byte <= b.last)
      both_read = not a.is_exclusive and not b.is_exclusive
      expect a.keeps_out(b) == (shares_a_byte and not both_read)
    }
  }
}

expect parse_file_id("pos:\t0\nmnt_id:\t32\n") fails error.Error { .. }
