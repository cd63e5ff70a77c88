// The real consoles of one trial. Its two parts tell when a console is blocked, and when it's at a
// prompt.
part sessions/blocking, sessions/prompt_check

import error
import ./consoles { Consoles, Reply, Rest }
import ./polling { poll, retry, wait_until }
import ./procfs/calls { Processor, sleepers_in }
import ./procfs/locks { HeldLock, Lock, LockWait, held_by, open_files, wanted_by }
import ./procfs/threads { Thread, are_unchanged, is_asleep }
import ./prompts { Prompts }
import ./schedule { Operator }
import ./sessions/countdown { Countdown }
import ./sessions/hang_up { hang_up }
import ./sessions/processes { Processes }
import ./sessions/readers { readers_of }
import ./sessions/session { Lull, Session }

// An operator's session, and what's known of it.
type Slot {
  session: Session?,  // None once it has been closed.
  countdown: Countdown,
  prompt: PromptSighting? = none,  // The latest.
  wait: Wait? = none,
}

pub type Sessions {
  command: Command,
  patience: Duration,
  prompts: Prompts,
  processor: Processor,
  slots: List<Slot>,
}

// `command` starts a console. `patience` is how long one may take to come to rest: as it opens, in
// a step, after it has left a prompt, and after its hang-up. It also limits each wait for the
// kernel, as for a process to stop.
pub fn Sessions.new(take command: Command, patience: Duration, take prompts: Prompts) -> Sessions {
  Sessions { command, patience, prompts, processor: Processor.of_this_machine(), slots: [] }
}

pub Sessions is Consoles {
  fn open(edit self) {
    @slots.push(Slot { session: Session.open(@command), countdown: Countdown.start(@patience) })
  }

  fn confirm_prompt(edit self, operator: Operator) -> Reply {
    @slots[operator].countdown.restart()
    if @is_still_at_prompt(operator) { return Reply { output: [], rest: :prompt } }
    rest = @await_another_prompt(operator)
    Reply { output: @session(operator).terminal.take_output(), rest }
  }

  fn send(edit self, operator: Operator, step: Str) {
    @session(operator).terminal.send(step, @patience)
    @slots[operator].countdown.restart()
  }

  fn settle(edit self, operator: Operator) -> Reply {
    var rest = @await_rest(operator)
    if rest is :silent { rest = @hold_silent(operator) }
    Reply { output: @session(operator).terminal.take_output(), rest }
  }

  fn wake(edit self, operator: Operator) -> Bool {
    wait = @slots[operator].wait else panic("only a blocked session is woken")
    if retry(() => @is_unchanged(operator, wait)) { return false }
    @session(operator).processes.thaw()
    @slots[operator].end_wait()
    true
  }

  fn hang_up(edit self, operator: Operator) {
    @slots[operator].countdown.restart()
    hang_up(edit @session(operator), @patience)
  }

  fn see_off(edit self, operator: Operator) -> Rest {
    rest = @await_rest(operator)
    if rest is not :blocked(_) {
      @session(operator).processes.freeze(@patience)
      @slots[operator].close()
    }

    rest
  }
}

// Kills the consoles that are still open, and returns once their processes are gone.
pub fn Sessions.close(take self) {
  for edit slot in @slots { slot.close() }
}

fn Slot.begin_wait(edit self, take wait: Wait) {
  @wait = wait
  @countdown.pause()
}

// One that was retrying had used all of its time to show that, so it gets it again.
fn Slot.end_wait(edit self) {
  if @wait.take() is some(:retrying(_)) { @countdown.restart() } else { @countdown.resume() }
}

fn Slot.close(edit self) {
  if @session.take() is some(session) { session.processes.kill() }
}

fn Sessions.session(self, operator: Operator) -> edit Session {
  @slots[operator].session else panic("a session that has gone isn't used")
}

fn Sessions.await_rest(edit self, operator: Operator) -> Rest {
  poll(@slots[operator].countdown.left(), () => @find_rest(operator)) else @give_up(operator)
}

fn Sessions.find_rest(edit self, operator: Operator) -> Rest? {
  if @session(operator).exit_status() is some(status) { return :ended(status) }
  lull = try @session(operator).find_lull(@processor)
  if not lull.waits.is_empty() { return @hold(operator, lull.waits) }
  @slots[operator].prompt = try @find_prompt(operator, lull)
  :prompt
}

// Says what has become of a session whose time has run out.
fn Sessions.give_up(edit self, operator: Operator) -> Rest {
  if not @session(operator).processes.kill_leftovers(@patience) { return :silent }
  poll(@patience, () => @find_rest(operator)) else fail error.other("a console couldn't be killed")
}
