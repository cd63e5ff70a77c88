// The real consoles of one trial.
//
// A console is blocked when the kernel has it waiting for a lock that another console holds. All
// its processes are then frozen until `wake`. Otherwise they'd run as soon as the lock was free,
// alongside the step that freed it, and a schedule wouldn't always have the same outcome.
//
// A console may also wait by sleeping and trying again, which looks just like a hang. So one that
// runs out of time in a step is blocked too, if others have locks on the files that it has open.
part sessions/prompt_check

import error
import ./consoles { Consoles, Reply, Rest }
import ./polling { poll, retry }
import ./procfs/calls { Processor, sleepers_in }
import ./procfs/locks { HeldLock, Lock, LockWait, all_held_by, held_by, open_files, wanted_by }
import ./procfs/threads { Thread, are_unchanged }
import ./prompts { Prompts }
import ./schedule { Operator }
import ./sessions/countdown { Countdown }
import ./sessions/hang_up { hang_up }
import ./sessions/readers { readers_of }
import ./sessions/session { Lull, Session }

data Block { wait: LockWait, wanted: List<Lock>, holders: List<Operator> }

// Why a console is frozen.
type Wait =
  | in_kernel(List<Block>)  // One for each thread that another console is holding up.
  | retrying(locks: Map<Operator, Set<HeldLock>>)  // What the others had locked, of its open files.

// An operator's session, and what's known of it.
type Slot {
  session: Session?,  // None once it has been closed.
  countdown: Countdown,
  prompt: PromptSighting? = none,  // The latest.
  wait: Wait? = none,
}

pub type Sessions {
  command: Command,
  patience: Duration,
  prompts: Prompts,
  processor: Processor,
  slots: List<Slot>,
}

// `command` starts a console. `patience` is how long one may take to come to rest: as it opens, in
// a step, after it has left a prompt, and after its hang-up. It also limits each wait for the
// kernel, as for a process to stop.
pub fn Sessions.new(take command: Command, patience: Duration, take prompts: Prompts) -> Sessions {
  Sessions { command, patience, prompts, processor: Processor.of_this_machine(), slots: [] }
}

pub Sessions is Consoles {
  fn open(edit self) {
    @slots.push(Slot { session: Session.open(@command), countdown: Countdown.start(@patience) })
  }

  fn confirm_prompt(edit self, operator: Operator) -> Reply {
    @slots[operator].countdown.restart()
    if @is_still_at_prompt(operator) { return Reply { output: [], rest: :prompt } }
    rest = @await_another_prompt(operator)
    Reply { output: @session(operator).terminal.take_output(), rest }
  }

  fn send(edit self, operator: Operator, step: Str) {
    @session(operator).terminal.send(step, @patience)
    @slots[operator].countdown.restart()
  }

  fn settle(edit self, operator: Operator) -> Reply {
    var rest = @await_rest(operator)
    if rest is :silent { rest = @hold_silent(operator) }
    Reply { output: @session(operator).terminal.take_output(), rest }
  }

  fn wake(edit self, operator: Operator) -> Bool {
    wait = @slots[operator].wait else panic("only a blocked session is woken")
    if retry(() => @is_unchanged(operator, wait)) { return false }
    @session(operator).processes.thaw()
    @slots[operator].end_wait()
    true
  }

  fn hang_up(edit self, operator: Operator) {
    @slots[operator].countdown.restart()
    hang_up(edit @session(operator), @patience)
  }

  fn see_off(edit self, operator: Operator) -> Rest {
    rest = @await_rest(operator)
    if rest is not :blocked(_) {
      @session(operator).processes.freeze(@patience)
      @slots[operator].close()
    }

    rest
  }
}

// Kills the consoles that are still open, and returns once their processes are gone.
pub fn Sessions.close(take self) {
  for edit slot in @slots { slot.close() }
}

fn Slot.begin_wait(edit self, take wait: Wait) {
  @wait = wait
  @countdown.pause()
}

// One that was retrying had used all of its time to show that, so it gets it again.
fn Slot.end_wait(edit self) {
  if @wait.take() is some(:retrying(_)) { @countdown.restart() } else { @countdown.resume() }
}

fn Slot.close(edit self) {
  if @session.take() is some(session) { session.processes.kill() }
}

fn Sessions.session(self, operator: Operator) -> edit Session {
  @slots[operator].session else panic("a session that has gone isn't used")
}

fn Sessions.await_rest(edit self, operator: Operator) -> Rest {
  poll(@slots[operator].countdown.left(), () => @find_rest(operator)) else @give_up(operator)
}

fn Sessions.find_rest(edit self, operator: Operator) -> Rest? {
  if @session(operator).exit_status() is some(status) { return :ended(status) }
  lull = try @session(operator).find_lull(@processor)
  if not lull.waits.is_empty() { return @hold(operator, lull.waits) }
  @slots[operator].prompt = try @find_prompt(operator, lull)
  :prompt
}

// Says what has become of a session whose time has run out.
fn Sessions.give_up(edit self, operator: Operator) -> Rest {
  if not @session(operator).processes.kill_leftovers(@patience) { return :silent }
  poll(@patience, () => @find_rest(operator)) else fail error.other("a console couldn't be killed")
}

// Returns none if no other console is in the way, since the waits may then end by themselves.
fn Sessions.hold(edit self, operator: Operator, waits: [LockWait]) -> Rest? {
  blocks = @blocks(operator, waits)
  if blocks.is_empty() { return none }
  @session(operator).processes.freeze(@patience)

  var holders = blocks.flat_map(block => block.holders).sorted()
  holders.dedup()
  @slots[operator].begin_wait(:in_kernel(blocks))
  :blocked(holders)
}

// Picks the waits that another console is holding up.
fn Sessions.blocks(self, waiter: Operator, waits: [LockWait]) -> List<Block> {
  var blocks = List<Block>()
  for wait in waits {
    wanted = wanted_by(wait)
    holders = @holders(waiter, wait, wanted)
    if not holders.is_empty() { blocks.push(Block { wait, wanted, holders }) }
  }

  blocks
}

// Takes a silent session to be waiting, if there are locks that it could be waiting for. It's
// frozen first, so that its files stay as they are, and stays so until it's woken or hung up.
fn Sessions.hold_silent(edit self, operator: Operator) -> Rest {
  @session(operator).processes.freeze(@patience)
  var locks = retry(() => @locks_on_open_files(operator))
  if not locks.is_empty() {
    @session(operator).finish_try(@patience)
    locks = retry(() => @locks_on_open_files(operator))
  }

  if locks.is_empty() { return :silent }
  @slots[operator].begin_wait(:retrying(locks))
  :blocked(locks.keys())
}

// Whether a blocked session still has the same things in its way.
fn Sessions.is_unchanged(self, waiter: Operator, wait: Wait) -> Bool {
  match wait {
    :in_kernel(blocks) =>
      blocks.all(block => @holders(waiter, block.wait, block.wanted) == block.holders)
    :retrying(locks) => @locks_on_open_files(waiter) == locks
  }
}

// Returns the other operators who have locks on the files that the waiter has open, with those
// locks.
fn Sessions.locks_on_open_files(self, waiter: Operator) -> Map<Operator, Set<HeldLock>> {
  files = open_files(@session(waiter).processes.threads())
  var locks = Map<Operator, Set<HeldLock>>()
  for holder, slot in @slots {
    session = slot.session else continue
    if holder == waiter { continue }
    held = all_held_by(session.processes.threads()).filter(each => files.has(each.file))
    if not held.is_empty() { locks[holder] = held }
  }

  locks
}

// Returns the other operators whose locks are in the way.
fn Sessions.holders(self, waiter: Operator, wait: LockWait, wanted: [Lock]) -> List<Operator> {
  var holders = List<Operator>()
  for holder, slot in @slots {
    session = slot.session else continue
    if holder == waiter { continue }
    held = held_by(session.processes.threads(), wait.file)
    if held.any(lock => wanted.any(each => lock.keeps_out(each))) { holders.push(holder) }
  }

  holders
}
