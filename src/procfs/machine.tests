// A made-up /proc.
import system { FakeDisk }

pub fn status(state: Str) -> Text {
  "Name:\tsh\nState:\t{state}\nvoluntary_ctxt_switches:\t4\nnonvoluntary_ctxt_switches:\t2\n"
}

const lock_file = "pos:\t0\nflags:\t0100001\nmnt_id:\t32\nino:\t977\n"
const held = "lock:\t1: FLOCK  ADVISORY  WRITE 2475 fe:00:977 0 EOF"

const all_locks = """
  1: POSIX  ADVISORY  WRITE 11 fe:00:977 0 0
  2: POSIX  ADVISORY  WRITE 20 fe:00:977 1 9
  2: -> POSIX  ADVISORY  WRITE 30 fe:00:977 1 9
  2:  -> POSIX  ADVISORY  READ 11 fe:00:977 3 4
  2: -> OFDLCK ADVISORY  WRITE -1 fe:00:977 5 EOF
  3: -> POSIX  ADVISORY  WRITE 11 fe:00:978 0 EOF
  4: -> FLOCK  ADVISORY  WRITE 11 fe:00:977 0 EOF
  """

// The shell 10 waits for its child 11, which waits for a lock that process 20 holds.
pub fn machine() -> FakeDisk {
  files = [
    ("locks", all_locks),
    ("9/task/9/children", "10 "),
    ("10/task/10/status", status("S (sleeping)")),
    ("10/task/10/children", "11 "),
    ("10/task/10/syscall", "61 0xffffffff 0x7ffcfa7c9c3c 0x0 0x0 0x3 0x1 0x7ffc 0x7f40\n"),
    ("11/task/11/status", status("S (sleeping)")),
    ("11/task/11/children", ""),
    ("11/task/11/syscall", "73 0x9 0x2 0x0 0x0 0x3 0x1 0x7ffc 0x7f40\n"),
    ("11/task/11/fdinfo/9", lock_file),
    ("19/task/19/children", "20 "),
    ("20/task/20/status", status("T (stopped)")),
    ("20/task/20/children", ""),
    ("20/task/20/fdinfo/3", "{lock_file}{held}\n"),
    (
      "20/task/20/fdinfo/4",
      "mnt_id:\t32\nino:\t978\nlock:\t1: FLOCK  ADVISORY  WRITE 20 fe:00:978 0 EOF\n",
    ),
  ]

  var disk = FakeDisk.new()
  for (name, text) in files { disk.files["/proc/{name}"] = copy text.bytes }
  disk
}
