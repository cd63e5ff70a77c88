// A slow and obvious account of the model exchange, which shares no code with the tester. It lists
// every interleaving, and plays each for as long as that can be done.
import ./model { Cuts, Step, Team, commands_for }

// `typed` is the part of an interleaving that could be typed. If the next step couldn't be, though
// somebody else's could, then `is_possible` is false. `waiting` has those who were in a queue as
// each step was typed.
pub data Played {
  typed: List<Int>,
  is_possible: Bool,
  number: Int,
  stuck: List<Bool>,
  waiting: List<List<Int>>,
  first_wait: Int?,  // The step after which somebody first had to wait.
}

pub fn interleavings(left: List<Int>) -> List<List<Int>> {
  if left.sum() == 0 { return [List<Int>()] }
  var all = List<List<Int>>()
  for operator in 0..left.size {
    if left[operator] == 0 { continue }
    var rest = copy left
    rest[operator] -= 1
    for tail in interleavings(rest) { all.push([operator] + tail) }
  }

  all
}

pub fn play_all(team: Team) -> List<Played> {
  interleavings(team.map(steps => steps.size)).map(order => play(team, order))
}

const nobody = -1

pub fn play(team: Team, order: [Int]) -> Played {
  var next = List.filled(team.size, 0), seen = List.filled(team.size, 0), number = 0
  var owners = [nobody, nobody], queue = List<(Int, Int)>(), typed = List<Int>()
  var waiting = List<List<Int>>()
  var first_wait: Int? = none
  for operator in order {
    if queue.any(wait => wait.0 == operator) or next[operator] == team[operator].size { break }
    typed.push(operator)
    waiting.push(queue.map(wait => wait.0))
    step: Step = team[operator][next[operator]]
    next[operator] += 1
    match step {
      :read => seen[operator] = number
      :write => number = seen[operator] * 5 + operator + 1
      :lock_a => queue.push((operator, 0))
      :lock_b => queue.push((operator, 1))
      :unlock => for edit owner in owners {
        if owner == operator { owner = nobody }
      }
      :quit => next[operator] = team[operator].size
    }

    // Free the locks of those who are done, and grant each lock that can be granted.
    loop {
      for edit owner in owners {
        if owner != nobody
            and next[owner] == team[owner].size
            and queue.all(wait => wait.0 != owner) {
          owner = nobody
        }
      }

      at = queue.find_where(wait => owners[wait.1] == nobody or owners[wait.1] == wait.0) else break
      (waiter, lock) = queue.remove(at)
      owners[lock] = waiter
    }

    if first_wait is none and not queue.is_empty() { first_wait = typed.size - 1 }
  }

  stuck = List.filled_by(team.size, operator => queue.any(wait => wait.0 == operator))
  var is_possible = true
  for operator, steps in team {
    if not stuck[operator] and next[operator] < steps.size { is_possible = false }
  }

  Played { typed, is_possible, number, stuck, waiting, first_wait }
}

// Whether the steps of each command all come together.
pub fn is_serial(order: [Int], commands: [List<Size>]) -> Bool {
  var turns = List.filled_by(order.size, at => {
    (order[at], commands[order[at]][order[..at].count(each => each == order[at])])
  })

  turns.dedup()
  turns.size == Set.of(turns).size
}

// A command's operator and number, and the first and last steps of a trial that it was under way
// for.
data Span { operator: Int, number: Int, from: Int, to: Int }

// Each overlap, as an operator and a command's number for each side.
pub fn overlaps(team: Team, commands: [List<Size>], played: Played) -> List<(Int, Int, Int, Int)> {
  var spans = List<Span>()
  for at, operator in played.typed {
    step = played.typed[..at].count(each => each == operator)
    number = commands[operator][step]
    var to = at
    if commands[operator].get(step + 1) == number and team[operator][step] is not :quit {
      to = played.typed.size  // Until a later step says otherwise.
    } else {
      while to + 1 < played.typed.size and played.waiting[to + 1].has(operator) { to += 1 }
    }

    match spans.find_where(span => span.operator == operator and span.number == number) {
      some(known) => spans[known].to = to
      none => spans.push(Span { operator, number, from: at, to })
    }
  }

  var pairs = List<(Int, Int, Int, Int)>()
  for right in spans {
    for left in spans.filter(span => span.from < right.from <= span.to) {
      pairs.push((left.operator, left.number, right.operator, right.number))
    }
  }

  pairs
}

// Whether somebody had to wait, though the commands had gone one at a time until then.
pub fn waits_in_serial_run(team: Team, commands: [List<Size>], played: Played) -> Bool {
  last = played.first_wait else return false
  overlaps(team, commands, Played { ..played, typed: played.typed[..last + 1] }).is_empty()
}

// The overlaps, turns and steps of a trial. The simplest has the least.
pub fn complexity(team: Team, cuts: Cuts, played: Played) -> (Int, Int, Int) {
  overlaps = if cuts is none { 0 } else { overlaps(team, commands_for(team, cuts), played).size }

  var turns = copy played.typed
  turns.dedup()
  (overlaps, turns.size, played.typed.size)
}
