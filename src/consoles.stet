// What a trial needs from the operators' open consoles. Only one console runs at a time: each is
// either at its prompt or held where it blocked, until it's sent a step or woken.
import error
import ./schedule { Operator }

pub type ExitStatus = code(Int) | signal(Int)

// Where a console came to rest. src/ending.stet decides what that means for its session.
pub type Rest =
  | prompt
  | blocked(by: List<Operator>)
  | ended(ExitStatus)
  | silent  // It did none of those in the time allowed.

// The output needn't be UTF-8, and may end in the middle of a character.
pub data Reply { output: List<u8>, rest: Rest }

pub trait Consoles {
  // Starts the next operator's console.
  open(edit self) fails error.Error

  // Makes sure of a console's prompt before its next step. Any other rest means that the console
  // has ended, though what it left running may be blocked.
  confirm_prompt(edit self, operator: Operator) -> Reply fails error.Error

  // Types a step into a console that's at its prompt.
  send(edit self, operator: Operator, step: Str) fails error.Error

  // Waits for a console that was just opened, sent a step or woken to come to rest.
  settle(edit self, operator: Operator) -> Reply fails error.Error

  // Lets a blocked console try again if its lock has changed hands, and returns whether it did.
  wake(edit self, operator: Operator) -> Bool fails error.Error

  // Closes a console's terminal.
  hang_up(edit self, operator: Operator) fails error.Error

  // Waits for a console that was hung up to come to rest. If it's blocked, this is called again
  // after `wake`. Otherwise whatever is left of it is killed, which frees its locks.
  see_off(edit self, operator: Operator) -> Rest fails error.Error
}
