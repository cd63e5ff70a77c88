part of interleavings

// At each step, an interleaving stays with a course, forks from it or is impossible.
pub proof fn split_at(sizes: [Int], moves: [Move], steps: Int, end: Int) {
  require 0 <= steps < moves.size, was_ready(moves, steps, moves[steps].operator), end >= 0

  spec left = left_after(sizes, moves, steps)
  spec move = moves[steps]
  claim ways_below(left, end)
    == forks_at(sizes, moves, steps, end)
      + overruns(left, move.ready, end)
      + if move.operator < end { ways(after_step(left, move.operator)) } else { 0 }

  decreases end

  if end > 0 { split_at(sizes, moves, steps, end - 1) }
}

pub proof fn one_more_step(sizes: [Int], moves: [Move], steps: Int) {
  require 0 <= steps < moves.size
  claim left_after(sizes, moves, steps + 1)
    == after_step(left_after(sizes, moves, steps), moves[steps].operator)
}

pub proof fn someone_goes_first(left: [Int]) {
  require every steps in left { steps >= 0 }
  claim ways(left) == if left.sum() > 0 { ways_below(left, left.size) } else { 1 }
}

// The share of the orders that begin with an operator is their share of the steps.
pub proof fn share_of(left: [Int], operator: Int) {
  require 0 <= operator < left.size, every steps in left { steps >= 0 }
  claim ways(after_step(left, operator)) * left.sum() == ways(left) * left[operator]
  decreases left.sum()

  if left[operator] == 0 { return }
  rest = after_step(left, operator)
  prove every next in 0..left.size {
    ways(after_step(left, next)) * left[operator]
      == ways(after_step(rest, next)) * rest.sum() + if next == operator { ways(rest) } else { 0 }
  } by {
    if left[next] > 0 { share_of(after_step(left, next), operator) }
  }

  add_up_shares(left, operator, left.size)
  someone_goes_first(left)
}

proof fn add_up_shares(left: [Int], operator: Int, end: Int) {
  require 0 <= operator < left.size, end >= 0

  spec rest = after_step(left, operator)

  require every next in 0..end {
    ways(after_step(left, next)) * left[operator]
      == ways(after_step(rest, next)) * rest.sum() + if next == operator { ways(rest) } else { 0 }
  }

  claim ways_below(left, end) * left[operator]
    == ways_below(rest, end) * rest.sum() + if operator < end { ways(rest) } else { 0 }

  decreases end

  if end > 0 { add_up_shares(left, operator, end - 1) }
}

pub proof fn there_is_a_way(left: [Int]) {
  require every steps in left { steps >= 0 }
  claim ways(left) >= 1
  decreases left.sum()

  if left.find_where(steps => steps > 0) is some(next) {
    there_is_a_way(after_step(left, next))
    share_of(left, next)
  }
}

pub proof fn fork_has_a_way(sizes: [Int], moves: [Move], steps: Int, operator: Int) {
  require course.is_whole(moves), course.fits(moves, sizes), was_ready(moves, steps, operator)
  require every size in sizes { size >= 0 }
  claim ways_via(sizes, moves, steps, operator) >= 1

  prove every other in 0..sizes.size { steps_of(moves, steps, other) <= sizes[other] } by {
    stays_within(sizes, moves, steps, other)
  }

  there_is_a_way(after_step(left_after(sizes, moves, steps), operator))
}

proof fn stays_within(sizes: [Int], moves: [Move], steps: Int, operator: Int) {
  require course.is_whole(moves), course.fits(moves, sizes), 0 <= steps <= moves.size
  require 0 <= operator < sizes.size, sizes[operator] >= 0
  claim steps_of(moves, steps, operator) <= sizes[operator]
  decreases steps

  if steps > 0 { stays_within(sizes, moves, steps - 1, operator) }
}
