// The system calls that threads are asleep in.
import error
import unix
import ./text { read }
import ./threads { Thread }

// What a system call's arguments say of the lock that it's waiting for.
pub type Request = flock(is_exclusive: Bool) | fcntl

// The system call that a thread is asleep in. `input` is one that could wait for a terminal, though
// it may be for a pipe or a socket.
pub type Call = lock(Request, descriptor: Int) | input(number: Int, first_argument: Int) | other
pub data Sleeper { thread: Thread, call: Call }

// The system call numbers of each processor that's supported.
pub table Processor | flock: Int | fcntl: Int {
  x86_64            | 73         | 72
  aarch64           | 32         | 25
}

table input_call(processor: Processor, number: Int) -> InputCall? {
  // read, readv, splice, io_uring_enter and restart_syscall, by which a stopped poll goes on.
  :x86_64  | 0 or 19 or 275 or 426 or 219 => :reads
  :aarch64 | 63 or 65 or 76 or 426 or 128 => :reads
  // Each form of select, poll and epoll_wait.
  :x86_64  | 23 or 270 or 7 or 271 or 232 or 281 or 441 => :watches
  :aarch64 | 72 or 73 or 22 or 441        => :watches
  _        | _                            => none
}

type InputCall = reads | watches

const exclusive_flock = 2          // LOCK_EX
const set_lock_and_wait = 7        // F_SETLKW
const set_file_lock_and_wait = 38  // F_OFD_SETLKW

pub fn Processor.of_this_machine() -> Processor {
  :ok(name) = Process.uname(:machine) else fail error.other("can't tell what processor this is")
  Processor.from_name(name) else fail error.other("{name} processors aren't supported")
}

pub fn sleepers_in(threads: [Thread], processor: Processor) -> List<Sleeper> {
  threads.filter(thread => thread.state is :asleep).map(thread => {
    call = parse_call(read("/proc/{thread.process}/task/{thread.id}/syscall"), processor)
    Sleeper { thread, call: call else :other }
  })
}

// Returns none for a call that waits for neither a lock nor input.
fn parse_call(call: Str, processor: Processor) -> Call? {
  [number_text, first_text, second_text, ..] = call.words().list() else return none
  call_number = try number_text.to_int()
  first = try int_argument(first_text)
  second = try int_argument(second_text)
  if call_number == processor.flock { return :lock(:flock(second == exclusive_flock), first) }
  waits = second == set_lock_and_wait or second == set_file_lock_and_wait
  if call_number == processor.fcntl and waits { return :lock(:fcntl, first) }

  // To watch nothing is a way to sleep.
  kind = try input_call(processor, call_number)
  if kind is :watches and first_text == "0x0" { none } else { :input(call_number, first) }
}

// An argument of C's type int is the low half of its register.
fn int_argument(register: Str) -> Int? {
  (try register.strip_prefix("0x")).last_bytes(8).parse_digits(16)
}
