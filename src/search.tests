import ./model { AnyCuts, Cuts, Model, Team, commands_for, scripts_for }
import ./reference
import ./tally { Tally }
import ./trial

fn as_ints(moves: [Move]) -> List<Int> { moves.map(move => Int(move.operator)) }

fn count_interruptions(moves: [Move]) -> Int {
  var count = 0
  for at in 1..moves.size {
    last = moves[at - 1].operator
    if moves[at].operator != last and moves[at].ready.has(last) { count += 1 }
  }

  count
}

// Searches to the end, and compares it with a list of all the interleavings.
fn check_search(team: Team, cuts: Cuts = none) {
  (scripts, commands) = (scripts_for(team, cuts), commands_for(team, cuts))
  all = reference.play_all(team)
  possible = Set.of(all.filter(played => played.is_possible).map(played => played.typed))
  var search = Search.new(scripts), tally = Tally.new(search.sizes)
  serial_runs = possible.count(order => reference.is_serial(order, commands))
  while search.plan() is some(plan) {
    // What's untried is what begins with an open branch.
    prefixes = search.open.unordered().map(branch => as_ints(branch.start()))
    if search.tried.size % 50 < 8 {
      orders = reference.interleavings(team.map(steps => steps.size))
      open = orders.count(order => prefixes.any(prefix => order.starts_with(prefix)))
      expect "{tally.untried()}" == "{open}"
    }

    var model = Model.new(team.size)
    played = trial.play(edit model, scripts, course.schedule_of(plan.start))

    // An exploration stops here, since a lock was kept across a divider.
    if plan.is_serial and played.events.any(event => event.happening is :blocked(_)) {
      same = all.first_where(each => each.typed == as_ints(played.moves)) else panic("it's listed")
      expect cuts is not none and reference.waits_in_serial_run(team, commands, same)
      return
    }

    expect plan.is_serial == reference.is_serial(as_ints(played.moves), commands)
    expect plan.is_serial == (search.tried.size < serial_runs)
    search.record(plan, played.moves)
    tally.record(played.moves, plan.start.size)
  }

  interruptions = search.tried.map(moves => count_interruptions(moves))
  expect interruptions[..serial_runs].is_sorted() and interruptions[serial_runs..].is_sorted()
  expect cuts is not none or interruptions.is_sorted()
  expect Set.of(search.tried.map(moves => as_ints(moves))) == possible
  expect search.tried.size == possible.size and tally.tried == possible.size
  expect "{tally.total}" == "{all.size}" and tally.untried().is_zero()
}

test "the search tries each possible schedule once, and the serial runs first" (team: Team) {
  set_time_limit(120s)
  check_search(team)
}

test "so it does with dividers, where any order of whole commands is serial" (
  team: Team,
  cuts: AnyCuts,
) {
  set_time_limit(120s)
  check_search(team, cuts)
}

test "the search copes with deadlocks, queues and early exits" {
  check_search([[:lock_a, :lock_b, :write], [:lock_b, :lock_a, :write], [:lock_a]])
  check_search([[:lock_a, :read, :write], [:lock_a, :write], [:lock_a, :write]])
  check_search([[:lock_a, :quit, :write], [:quit, :read], [:lock_a, :write]])
}

test "it copes with those between dividers too" {
  check_search(
    [[:read, :lock_a, :lock_b], [:read, :lock_b, :lock_a], [:write]],
    [:after_first, :after_first, :nowhere],
  )
  check_search(
    [[:lock_a, :unlock, :write], [:lock_a, :unlock, :read], [:read, :write]],
    [:after_second, :after_second, :after_first],
  )
  check_search(
    [[:read, :quit, :write], [:quit, :read, :write], [:read, :write]],
    [:after_second, :after_second, :after_first],
  )
}
