// A console is blocked when the kernel has it waiting for a lock that another console holds. All
// its processes are then frozen until `wake`. Otherwise they'd run as soon as the lock was free,
// alongside the step that freed it, and a schedule wouldn't always have the same outcome.
//
// A console may also wait by sleeping and trying again, which looks just like a hang. So one that
// runs out of time in a step is blocked too, if others have locks on the files that it has open.
part of sessions

const longest_try = 250ms

data Block { wait: LockWait, wanted: List<Lock>, holders: List<Operator> }

type LocksByHolder = Map<Operator, Set<HeldLock>>

// Why a console is frozen.
type Wait =
  | in_kernel(List<Block>)   // One for each thread that another console is holding up.
  | retrying(LocksByHolder)  // What the others had locked, of its open files.

// Returns none if no other console is in the way, since the waits may then end by themselves.
fn Sessions.hold(edit self, operator: Operator, waits: [LockWait]) -> Rest? {
  blocks = @blocks(operator, waits)
  if blocks.is_empty() { return none }
  @session(operator).processes.freeze(@patience)

  var holders = blocks.flat_map(block => block.holders).sorted()
  holders.dedup()
  @slots[operator].begin_wait(:in_kernel(blocks))
  :blocked(holders)
}

// Picks the waits that another console is holding up.
fn Sessions.blocks(self, waiter: Operator, waits: [LockWait]) -> List<Block> {
  var blocks = List<Block>()
  for wait in waits {
    wanted = wanted_by(wait)
    holders = @holders(waiter, wait, wanted)
    if not holders.is_empty() { blocks.push(Block { wait, wanted, holders }) }
  }

  blocks
}

// Takes a silent session to be waiting, if there are locks that it could be waiting for. It's
// frozen first, so that its files stay as they are, and stays so until it's woken or hung up.
fn Sessions.hold_silent(edit self, operator: Operator) -> Rest {
  @session(operator).processes.freeze(@patience)
  var locks = retry(() => @locks_on_open_files(operator))
  if not locks.is_empty() {
    finish_try(edit @session(operator).processes, @patience)
    locks = retry(() => @locks_on_open_files(operator))
  }

  if locks.is_empty() { return :silent }
  @slots[operator].begin_wait(:retrying(locks))
  :blocked(locks.keys())
}

// Lets a frozen session run on to its next sleep, if that comes soon. One that's trying for a lock
// may have taken others for a moment, and to hold it with those would make a false deadlock.
fn finish_try(edit processes: Processes, patience: Duration) {
  if retry(() => held_by(processes.threads())).is_empty() { return }
  _ = wait_until(longest_try, () => {
    processes.thaw()
    threads = processes.threads()
    held_asleep = held_by(threads)
    if not is_asleep(threads) or processes.threads() != threads { return false }
    processes.freeze(patience)
    held_by(processes.threads()) == held_asleep
  })

  processes.freeze(patience)
}

// Whether a blocked session still has the same things in its way.
fn Sessions.is_unchanged(self, waiter: Operator, wait: Wait) -> Bool {
  match wait {
    :in_kernel(blocks) =>
      blocks.all(block => @holders(waiter, block.wait, block.wanted) == block.holders)
    :retrying(locks) => @locks_on_open_files(waiter) == locks
  }
}

// Returns the other operators whose locks are in the way.
fn Sessions.holders(self, waiter: Operator, wait: LockWait, wanted: [Lock]) -> List<Operator> {
  in_the_way = @locks_of_others(waiter, held => {
    held.file == wait.file and wanted.any(lock => held.lock.keeps_out(lock))
  })

  in_the_way.keys()
}

fn Sessions.locks_on_open_files(self, waiter: Operator) -> LocksByHolder {
  files = open_files(@session(waiter).processes.threads())
  @locks_of_others(waiter, held => files.has(held.file))
}

// Returns the locks that matter to a waiter, for each of the other operators who has any.
fn Sessions.locks_of_others(
  self,
  waiter: Operator,
  matters: fn(HeldLock) -> Bool,
) -> LocksByHolder {
  var locks = LocksByHolder()
  for holder, slot in @slots {
    session = slot.session else continue
    if holder == waiter { continue }
    held = held_by(session.processes.threads()).filter(each => matters(each))
    if not held.is_empty() { locks[holder] = held }
  }

  locks
}
