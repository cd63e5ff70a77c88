// The course that a trial took: who was given each step, and who else could have been.
part proofs/course

import ./schedule { Operator, Schedule, is_one_at_a_time, steps_in }
import ./script { Script, has_divider }

// A step in a schedule, and everyone whose step could have come then. `at_divider` says
// that the step before it was followed by a divider in its script.
pub data Move { operator: Operator, ready: Frozen<List<Operator>>, at_divider: Bool }
pub type Course = List<Move>

pub fn schedule_of(moves: [Move]) -> Schedule { moves.map(move => move.operator) }

// Whether a schedule has the same first `steps` as a course.
pub spec fn agree(schedule: [Operator], moves: [Move], steps: Int) -> Bool {
  0 <= steps <= min(schedule.size, moves.size)
    and every at in 0..steps { schedule[at] == moves[at].operator }
}

pub spec fn is_schedule_of(schedule: [Operator], moves: [Move]) -> Bool {
  schedule.size == moves.size and agree(schedule, moves, moves.size)
}

// Whether an operator could have taken a step after the first `steps`. At the end nobody can.
pub spec fn was_ready(moves: [Move], steps: Int, operator: Int) -> Bool {
  0 <= steps < moves.size and any each in moves[steps].ready { each == operator }
}

// The schedule gives its next step to a session that was blocked or had ended.
pub spec fn overruns(schedule: [Operator], moves: [Move], steps: Int) -> Bool {
  0 <= steps < schedule.size and not was_ready(moves, steps, schedule[steps])
}

// The schedule gives no more steps to a session that was waiting for one.
pub spec fn abandons(schedule: [Operator], moves: [Move], steps: Int) -> Bool {
  0 <= steps < moves.size and any operator in moves[steps].ready {
    every at in steps..schedule.size { schedule[at] != operator }
  }
}

// Whether a trial shows that a schedule is impossible.
pub spec fn rules_out(moves: [Move], schedule: [Operator]) -> Bool {
  any steps in 0..=moves.size {
    agree(schedule, moves, steps)
      and (overruns(schedule, moves, steps) or abandons(schedule, moves, steps))
  }
}

// Each step goes to a session that's ready, and the others stay ready until they get theirs.
pub spec fn is_whole(moves: [Move]) -> Bool {
  every at, move in moves {
    move.ready.has(move.operator)
      and every other in move.ready { other == move.operator or was_ready(moves, at + 1, other) }
  }
}

// Whether a step is taken from someone other than the last operator, who could have gone on.
pub spec fn interrupts(moves: [Move], at: Int, operator: Operator) -> Bool {
  0 < at < moves.size
    and operator != moves[at - 1].operator
    and was_ready(moves, at, moves[at - 1].operator)
}

pub spec fn is_uninterrupted(moves: [Move], from: Int, to: Int) -> Bool {
  every at, move in moves {
    if from <= at < to { not interrupts(moves, at, move.operator) }
  }
}

pub spec fn splits_command(moves: [Move], at: Int, operator: Operator) -> Bool {
  interrupts(moves, at, operator) and not moves[at].at_divider
}

// Whether the first `steps` interrupt operators only at dividers.
pub spec fn keeps_commands_whole(moves: [Move], steps: Int) -> Bool {
  every at, move in moves {
    if at < steps { not splits_command(moves, at, move.operator) }
  }
}

pub spec fn marks_dividers(moves: [Move], scripts: [Script]) -> Bool {
  every at in 1..moves.size {
    moves[at].at_divider
      == has_divider(scripts, moves[at - 1].operator, steps_of(moves, at, moves[at - 1].operator))
  }
}

// Nobody who wasn't ready is ready later, as they would be after a wait.
pub spec fn nobody_returns(moves: [Move]) -> Bool {
  every at in 1..moves.size {
    every operator in moves[at].ready { moves[at - 1].ready.has(operator) }
  }
}

// How many of the first `steps` went to an operator.
pub spec fn steps_of(moves: [Move], steps: Int, operator: Int) -> Int {
  if 0 <= steps <= moves.size { moves[..steps].count(move => move.operator == operator) } else { 0 }
}

// Whoever is ready has a step left, in scripts of these sizes.
pub spec fn fits(moves: [Move], sizes: [Int]) -> Bool {
  every at, move in moves {
    every operator in move.ready {
      operator < sizes.size and steps_of(moves, at, operator) < sizes[operator]
    }
  }
}
