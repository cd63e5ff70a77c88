import ./model { Model, Team, scripts_for }
import ./reference
import ./tally { Tally }
import ./trial

fn as_ints(moves: [Move]) -> List<Int> { moves.map(move => Int(move.operator)) }

fn count_interruptions(moves: [Move]) -> Int {
  var count = 0
  for at in 1..moves.size {
    last = moves[at - 1].operator
    if moves[at].operator != last and moves[at].ready.has(last) { count += 1 }
  }

  count
}

// Searches to the end, and compares it with a list of all the interleavings.
fn check_search(team: Team) {
  all = reference.play_all(team)
  possible = Set.of(all.filter(played => played.is_possible).map(played => played.typed))
  serial_runs = possible.count(order => reference.is_serial(order))

  sizes = team.map(steps => Size(steps.size))
  var search = Search.new(sizes), tally = Tally.new(sizes)
  while search.plan() is some(plan) {
    // What's untried is what begins with an open branch.
    prefixes = search.open.map(branch => as_ints(branch.start()))
    if search.tried.size % 50 < 8 {
      orders = reference.interleavings(team.map(steps => steps.size))
      open = orders.count(order => prefixes.any(prefix => order.starts_with(prefix)))
      expect "{tally.untried()}" == "{open}"
    }

    var model = Model.new(team.size)
    played = trial.play(edit model, scripts_for(team), course.schedule_of(plan.start))
    expect plan.is_serial == reference.is_serial(as_ints(played.moves))
    expect plan.is_serial == (search.tried.size < serial_runs)
    search.record(plan, played.moves)
    tally.record(played.moves, plan.start.size)
  }

  expect search.tried.map(moves => count_interruptions(moves)).is_sorted()
  expect Set.of(search.tried.map(moves => as_ints(moves))) == possible
  expect search.tried.size == possible.size and tally.tried == possible.size
  expect "{tally.total}" == "{all.size}" and tally.untried().is_zero()
}

test "the search tries each possible schedule once, and the serial runs first" (team: Team) {
  set_time_limit(120s)
  check_search(team)
}

test "the search copes with deadlocks, queues and early exits" {
  check_search([[:lock_a, :lock_b, :write], [:lock_b, :lock_a, :write], [:lock_a]])
  check_search([[:lock_a, :read, :write], [:lock_a, :write], [:lock_a, :write]])
  check_search([[:lock_a, :quit, :write], [:quit, :read], [:lock_a, :write]])
}
