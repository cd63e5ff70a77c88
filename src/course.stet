// The course that a trial took: who was given each step, and who else could have been.
import ./schedule { Operator, Schedule }

// A step that was typed, and everyone whose step could have been typed then.
pub data Move { operator: Operator, ready: Frozen<List<Operator>> }
pub type Course = List<Move>

pub fn schedule_of(moves: [Move]) -> Schedule { moves.map(move => move.operator) }

// Whether a schedule has the same first `steps` as a course.
pub spec fn agree(schedule: [Operator], moves: [Move], steps: Int) -> Bool {
  0 <= steps <= min(schedule.size, moves.size)
    and every at in 0..steps { schedule[at] == moves[at].operator }
}

pub spec fn is_schedule_of(schedule: [Operator], moves: [Move]) -> Bool {
  schedule.size == moves.size and agree(schedule, moves, moves.size)
}
