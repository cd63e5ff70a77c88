// How a session ended. The consoles only say where each came to rest, and every ending is decided
// here: after a step, again after the hang-up, and last when the trial is over.
import ./consoles { Rest }

pub type Ending =
  | finished
  | exited(code: Int, steps_left: Int)
  | killed(signal: Int)
  | silent   // It hung in a step.
  | overdue  // It hung on its way out.
  | deadlocked

// What a script is played for.
pub type Role = operator | setup

// Returns none if the session goes on.
pub fn after_step(rest: Rest, steps_left: Int) -> Ending? {
  match rest {
    :prompt => if steps_left == 0 { :finished } else { none }
    :blocked(_) => none
    :ended(:code(0)) if steps_left == 0 => :finished
    :ended(:code(code)) => :exited(code, steps_left)
    :ended(:signal(signal)) => :killed(signal)
    :silent => :silent
  }
}

// Revises an ending by where the console came to rest once it was hung up.
pub fn after_hang_up(so_far: Ending, rest: Rest, role: Role) -> Ending {
  match rest {
    // Nobody can answer a prompt now, so a console is as stuck at one as if it were silent. If it
    // had already hung in a step, that says more.
    :prompt | :silent => if so_far is :silent { :silent } else { :overdue }

    // Only a setup's exit code still counts, since it may mean that the opening state wasn't saved.
    :ended(:code(code)) if role is :setup and so_far is :finished and code != 0 => :exited(code, 0)
    :ended(_) | :blocked(_) => so_far
  }
}

// Once the steps are over, nobody is left to free a session that's still blocked, even on its way
// out.
pub fn after_trial(so_far: Ending?, is_blocked: Bool) -> Ending {
  if is_blocked { return :deadlocked }
  so_far else panic("a session that isn't blocked has ended")
}

test after_step {
  :prompt, 1            => none
  :prompt, 0            => :finished
  :blocked([1]), 0      => none
  :ended(:code(0)), 0   => :finished
  :ended(:code(0)), 2   => :exited(0, 2)
  :ended(:code(3)), 0   => :exited(3, 0)
  :ended(:signal(9)), 0 => :killed(9)
  :silent, 0            => :silent
}

test after_hang_up {
  :finished, :ended(:signal(1)), :operator => :finished
  :finished, :ended(:signal(1)), :setup    => :finished
  :finished, :ended(:code(5)), :operator   => :finished
  :finished, :ended(:code(5)), :setup      => :exited(5, 0)
  :finished, :ended(:code(0)), :setup      => :finished
  :exited(3, 1), :ended(:code(3)), :setup  => :exited(3, 1)
  :silent, :ended(:code(5)), :setup        => :silent
  :finished, :blocked([1]), :operator      => :finished
  :finished, :silent, :operator            => :overdue
  :finished, :prompt, :operator            => :overdue
  :silent, :silent, :operator              => :silent
}

test after_trial {
  none, true       => :deadlocked
  :finished, true  => :deadlocked
  :finished, false => :finished
}
