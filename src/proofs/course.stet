part of course

// Two trials of an exchange that repeats itself have the same sessions ready after the same steps.
spec fn are_consistent(a: [Move], b: [Move], schedule: [Operator]) -> Bool {
  every steps in 0..=schedule.size {
    if agree(schedule, a, steps) and agree(schedule, b, steps) {
      every operator: Operator {
        was_ready(a, steps, operator) == was_ready(b, steps, operator)
      }
    }
  }
}

// No schedule that could be played is ever called impossible, if the exchange repeats itself.
pub proof fn only_the_impossible_is_ruled_out(seen: [Move], other: [Move], schedule: [Operator]) {
  require is_whole(other), is_schedule_of(schedule, other), are_consistent(seen, other, schedule)
  claim not rules_out(seen, schedule)

  prove every steps in 0..other.size {
    every operator in other[steps].ready {
      any at in steps..other.size { other[at].operator == operator }
    }
  }
}

proof fn gets_a_step(moves: [Move], steps: Int, operator: Operator) {
  require is_whole(moves), was_ready(moves, steps, operator)
  claim any at in steps..moves.size { moves[at].operator == operator }
  decreases moves.size - steps

  if moves[steps].operator != operator { gets_a_step(moves, steps + 1, operator) }
}

// The search marks a trial as serial if it splits no command. That's right unless somebody waited.
pub proof fn serial_means_whole_commands(moves: [Move], schedule: [Operator], scripts: [Script]) {
  require is_whole(moves), is_schedule_of(schedule, moves), marks_dividers(moves, scripts)
  claim if is_one_at_a_time(schedule, scripts) { keeps_commands_whole(moves, moves.size) }
  claim if keeps_commands_whole(moves, moves.size) and nobody_returns(moves) {
    is_one_at_a_time(schedule, scripts)
  }

  prove every at in 1..moves.size {
    if splits_command(moves, at, moves[at].operator) { not is_one_at_a_time(schedule, scripts) }
  } by {
    gets_a_step(moves, at, schedule[at - 1])
  }

  if keeps_commands_whole(moves, moves.size) and nobody_returns(moves) {
    prove every at in 1..moves.size {
      every later in at..moves.size {
        if schedule[later] == schedule[at - 1] {
          schedule[at] == schedule[at - 1] or moves[at].at_divider
        }
      }
    } by {
      was_ready_earlier(moves, at, later, schedule[later])
    }
  }
}

proof fn was_ready_earlier(moves: [Move], at: Int, later: Int, operator: Operator) {
  require nobody_returns(moves), 0 <= at <= later, was_ready(moves, later, operator)
  claim was_ready(moves, at, operator)
  decreases later

  if at < later { was_ready_earlier(moves, at, later - 1, operator) }
}

// A serial schedule that leaves someone in the middle of a command would never come back to them.
pub proof fn no_serial_run_splits(
  moves: [Move],
  schedule: [Operator],
  steps: Int,
  scripts: [Script],
) {
  require is_one_at_a_time(schedule, scripts), marks_dividers(moves, scripts)
  require agree(schedule, moves, steps), steps < schedule.size
  claim rules_out(moves, schedule)
    or (keeps_commands_whole(moves, steps) and not splits_command(moves, steps, schedule[steps]))
}
