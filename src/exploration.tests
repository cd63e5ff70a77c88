import ./model { AnyCuts, Cuts, Model, Team, commands_for, explore, run_model, scripts_for }
import ./reference { Played }

// The reference's view of an outcome: the number, who is stuck, and how many steps each had left
// if they weren't.
fn outcome_of(played: Played) -> (Int, List<Bool>, List<Int>) {
  steps = List.filled_by(played.stuck.size, operator => {
    if played.stuck[operator] { 0 } else { played.typed.count(each => each == operator) }
  })

  (played.number, played.stuck, steps)
}

fn check_findings(team: Team, budget: Size, cuts: Cuts = none) {
  possible = Map.of(
    reference.play_all(team).filter(played => played.is_possible),
    played => (played.typed, played),
  )

  commands = commands_for(team, cuts)
  all = possible.values()
  if all.any(played => reference.waits_in_serial_run(team, commands, played)) {
    expect cuts is not none
    expect explore(team, budget, cuts) fails error.Error { .. }
    return
  }

  exploration = explore(team, budget, cuts)
  expect exploration.tally.tried == min(budget, possible.size)

  serial = Set.of(all.filter(played => reference.is_serial(played.typed, commands)).map(outcome_of))
  tried = exploration.search.tried.map(moves => possible[moves.map(move => Int(move.operator))])
  odd = tried.filter(played => not serial.has(outcome_of(played)))
  anomalies = exploration.outcomes.anomalies()
  expect exploration.outcomes.serial().size == serial.size
  expect anomalies.size == Set.of(odd.map(outcome_of)).size

  var complexities = List<(Int, Int, Int)>()
  for anomaly in anomalies {
    shown = possible[anomaly.sightings.simplest.schedule.map(each => Int(each))]
    complexities.push(reference.complexity(team, cuts, shown))
    alike = odd.filter(played => outcome_of(played) == outcome_of(shown))
    expect anomaly.outcome.final_state == "{shown.number}"
    expect anomaly.sightings.count == alike.size
    expect alike.min_by(played => reference.complexity(team, cuts, played)) == shown
    expect anomaly.sightings.simplest.overlaps.is_empty() == (cuts is none)

    // The schedule that's printed can be replayed, and tells the same story.
    scripts = exploration.scripts
    printed = schedule.format(anomaly.sightings.simplest.schedule, scripts)
    again = run_model(scripts, schedule.parse(printed, scripts), Model.new(team.size))
    expect again.final_state == anomaly.outcome.final_state
    expect again.trial.endings == anomaly.outcome.endings
    expect again.trial.events == anomaly.sightings.simplest.events
    expect again.trial.overlaps == anomaly.sightings.simplest.overlaps
  }

  expect complexities.is_sorted()
}

test "the anomalies are just the tried outcomes that no serial run has" (team: Team, spare: u8) {
  set_time_limit(120s)
  check_findings(team, 6 + Int(spare))
}

test "lost updates and deadlocks are found among three operators" {
  budget = each(6, 20, 10_000)
  check_findings([[:read, :write], [:read, :write], [:read, :write]], budget)
  check_findings([[:lock_a, :lock_b, :write], [:lock_b, :lock_a, :write], [:read, :write]], budget)
}

test "with dividers, they're those that no order of commands has, from the least budget up" (
  team: Team,
  cuts: AnyCuts,
  spare: u8,
) {
  set_time_limit(120s)
  counts = commands_for(team, cuts).map(commands => Set.of(commands).size)
  orders = reference.interleavings(counts).size
  expect explore(team, orders - 1, cuts) fails error.Error { .. }
  check_findings(team, orders + Int(spare), cuts)
}

test "a turn between two commands is no anomaly, but a turn inside one is" {
  team: Team = [[:read, :write, :write], [:read, :write]]
  expect explore(team).outcomes.anomalies().size == 2
  expect explore(team, cuts: [:after_both, :after_first]).outcomes.anomalies().is_empty()
  expect explore(team, cuts: [:after_second, :nowhere]).outcomes.anomalies().size == 1
  check_findings(team, each(3, 6, 10), [:after_second, :nowhere])
}

test "a lock that's kept across a divider stops the search" {
  team: Team = [[:lock_a, :unlock], [:lock_a]]
  expect explore(team, cuts: [:after_first, :nowhere]) fails error.Error { .. }
  expect explore(team, cuts: [:nowhere, :nowhere]).tally.tried == 3
}

test "updates under a lock have no anomalies, and their waits are counted" {
  exploration = explore([[:lock_a, :read, :write], [:lock_a, :read, :write]])
  expect exploration.outcomes.anomalies().is_empty()
  expect exploration.blockings[Blocking { waiter: 1, holder: 0 }] == 2
  expect exploration.blockings[Blocking { waiter: 0, holder: 1 }] == 2
}

test "the budget has to cover the serial runs" {
  expect explore([[:read], [:read], [:read]], 5) fails error.Error { .. }

  script = Script { name: "ann", steps: ["read"] }
  check_budget(24, List.filled(4, script))
  expect check_budget(23, List.filled(4, script)) fails error.Error { .. }
  expect check_budget(1 << 56, List.filled(30, script)) fails error.Error { .. }
}

test "a serial run that's blocked stops the search" {
  scripts = scripts_for([[:lock_a], [:read]])
  var exploration = Exploration.new(scripts, 10, compares_replies: false)
  locked_at_login = Model { ..Model.new(2), holders: [1, none] }
  expect exploration.run(
    (_, prefix) => run_model(scripts, prefix, locked_at_login)
  ) fails error.Error { .. }

  expect exploration.tally.tried == 0
}

test "an exchange that doesn't repeat itself stops the search, and keeps what was found" {
  scripts = scripts_for([[:read, :write], [:read, :write]])
  var exploration = Exploration.new(scripts, 10, compares_replies: false), plays = 0
  expect exploration.run((_, prefix) => {
    // The third trial is played twice, so this fails the fourth.
    plays += 1
    if plays == 5 { fail NotReady { operator: 0, step: 1 } }
    run_model(scripts, prefix, Model.new(2))
  }) fails error.Error { .. }

  expect exploration.tally.tried == 3 and "{exploration.tally.untried()}" == "3"
  expect exploration.outcomes.anomalies().size == 1
}

test "an anomaly whose schedule can't be played again stays untried" {
  scripts = scripts_for([[:read, :write], [:read, :write]])
  var exploration = Exploration.new(scripts, 10, compares_replies: false), plays = 0, complaint = ""
  exploration.run((_, prefix) => {
    plays += 1
    if plays == 4 { fail NotReady { operator: 0, step: 4 } }
    run_model(scripts, prefix, Model.new(2))
  }) catch e {
    complaint = "{e}"
  }

  expect complaint
    == "the exchange doesn't repeat itself: ann:1,bob:2,ann:1 was possible once, but not again"
  expect exploration.tally.tried == 2 and exploration.outcomes.anomalies().is_empty()
}

// Otherwise the second trial, ann:1,cy:1,ann:1,bob:1, would pass for a serial run.
test "a session that ended once, but not when that's played again, stops the search" {
  scripts = scripts_for([[:read, :write], [:read], [:write]])
  crashing = scripts_for([[:quit, :write], [:read], [:write]])
  var exploration = Exploration.new(scripts, 100, compares_replies: false), trials = 0
  expect exploration.run((_, prefix) => {
    trials += 1
    run_model(if trials == 1 { crashing } else { scripts }, prefix, Model.new(3))
  }) fails error.Error { .. }

  expect trials == 2 and exploration.tally.tried == 1
  expect exploration.outcomes.serial().size == 1
}
