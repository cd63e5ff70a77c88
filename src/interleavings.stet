// Counts interleavings in a slow and obvious way, for the claims about the report's numbers.
part proofs/interleavings

import ./course { Move, steps_of, was_ready }

// `left` has the number of steps that each operator has left.
pub spec fn after_step(left: [Int], operator: Int) -> [Int] {
  claim if 0 <= operator < left.size { result.sum() == left.sum() - 1 }

  if 0 <= operator < left.size { left.with_item_at(operator, left[operator] - 1) } else { left }
}

// The number of orders in which those steps can be taken.
pub spec fn ways(left: [Int]) -> Int { ways_to_take(left, left.sum()) }

spec fn ways_to_take(left: [Int], count: Int) -> Int {
  decreases max(count, 0)

  if any steps in left { steps < 0 } { return 0 }
  if count <= 0 { return 1 }
  range_list(0, left.size).sum(next => ways_to_take(after_step(left, next), count - 1))
}

// The orders that begin with an operator below `end`.
pub spec fn ways_below(left: [Int], end: Int) -> Int {
  range_list(0, end).sum(next => ways(after_step(left, next)))
}

pub spec fn left_after(sizes: [Int], moves: [Move], steps: Int) -> [Int] {
  range_list(0, sizes.size).map(operator => sizes[operator] - steps_of(moves, steps, operator))
}

// The interleavings that follow a course for some steps, and then give one to `operator`.
pub spec fn ways_via(sizes: [Int], moves: [Move], steps: Int, operator: Int) -> Int {
  ways(after_step(left_after(sizes, moves, steps), operator))
}

// The interleavings that leave a course after some steps, for another operator who was ready, and
// is below `end`.
pub spec fn forks_at(sizes: [Int], moves: [Move], steps: Int, end: Int) -> Int {
  range_list(0, end).sum(operator => {
    if is_passed_over(moves, steps, operator) { ways_via(sizes, moves, steps, operator) } else { 0 }
  })
}

pub spec fn is_passed_over(moves: [Move], steps: Int, operator: Int) -> Bool {
  was_ready(moves, steps, operator) and moves[steps].operator != operator
}

pub spec fn forks_between(sizes: [Int], moves: [Move], from: Int, to: Int) -> Int {
  range_list(from, to).sum(steps => forks_at(sizes, moves, steps, sizes.size))
}

// The orders that begin with an operator who isn't ready, and is below `end`.
pub spec fn overruns(left: [Int], ready: [Int], end: Int) -> Int {
  range_list(0, end).sum(next => if ready.has(next) { 0 } else { ways(after_step(left, next)) })
}
