import ./model { AnyCuts, Eviction, Model, Step, Team, scripts_for, scripts_of, uncut }

fn play_model(team: [List<Step>], prefix: [Operator]) -> Trial {
  var model = Model.new(team.size)
  play(edit model, scripts_of(team), prefix)
}

test "after the prefix, each operator goes on for as long as they can" {
  expect play_model([[:read, :write], [:read, :write]], []).schedule() == [0, 0, 1, 1]
  expect play_model([[:read, :write], [:read, :write]], [0, 1]).schedule() == [0, 1, 1, 0]
}

test "a blocked session sits out until its lock is free" {
  trial = play_model([[:lock_a, :read, :unlock, :read], [:lock_a, :write]], [0, 1])
  expect trial.moves.map(move => copy move.ready[..]) == [[0, 1], [0, 1], [0], [0], [0, 1], [1]]
  expect trial.events.has(Event { operator: 1, happening: :blocked([0]) })
  expect trial.endings == [:finished, :finished]
}

test "a schedule can't give a step to a blocked session" {
  expect play_model([[:lock_a, :unlock], [:lock_a, :write]], [0, 1, 1]) fails NotReady {
    operator: 1,
    step: 3,
  }
}

test "the end of a script frees its locks, for whoever has waited longest" {
  trial = play_model([[:lock_a, :read], [:lock_a, :read], [:lock_a, :read]], [0, 2, 1, 0])
  expect trial.schedule() == [0, 2, 1, 0, 2, 1]
}

test "two sessions that wait for each other are deadlocked, and a third goes on" {
  trial = play_model([[:lock_a, :lock_b, :read], [:lock_b, :lock_a], [:write]], [0, 1, 0, 1])
  expect trial.schedule() == [0, 1, 0, 1, 2]
  expect trial.endings == [:deadlocked, :deadlocked, :finished]
}

test "a console that exits gets no more steps" {
  expect play_model([[:quit, :write], [:quit]], []).endings == [:exited(0, 1), :finished]
}

test "a console has to open at a prompt" {
  var model = Model.new(2)
  model.desks[1].rest = :silent
  expect play(edit model, scripts_of([[:read], [:read]]), []) fails error.Error { .. }
}

// The model panics if it's sent a step while it's blocked.
test "whatever the schedule asks, a console gets its own steps in order" (
  team: Team,
  choices: List<u8>,
) {
  scripts = scripts_for(team)
  var model = Model.new(team.size)
  _ = play(edit model, scripts, choices.map(choice => Int(choice) % team.size)) catch NotReady(_) {}
  for operator, desk in model.desks { expect scripts[operator].steps.starts_with(desk.typed) }
}

// Plays a schedule that's made of the choices, each among those who are ready by then.
fn play_choices(model: Model, scripts: [Script], choices: [u8]) -> (Trial, Model) {
  var prefix = List<Operator>()
  loop {
    var used = copy model
    trial = play(edit used, scripts, prefix)
    if prefix.size == min(choices.size, trial.moves.size) { return (trial, used) }
    ready = trial.moves[prefix.size].ready
    prefix.push(ready[Int(choices[prefix.size]) % ready.size])
  }
}

fn shown_as_typed(trial: Trial, operator: Operator) -> List<Text> {
  trial.events.filter_map(event => {
    if event.operator == operator and event.happening is :typed(step) { copy step } else { none }
  })
}

test "whenever and however a console ends, just the steps that it got count as typed" (
  team: Team,
  cuts: AnyCuts,
  choices: List<u8>,
  fates: [(u8, u8); 3],
) {
  ways: List<Rest> = [:ended(:code(0)), :ended(:code(3)), :ended(:signal(15))]
  var evicting = Model.new(team.size), quitting = scripts_for(team, cuts)
  for operator, steps in team {
    (after_steps, way) = (Int(fates[operator].0) % 4, Int(fates[operator].1) % ways.size)
    evicting.desks[operator].eviction = Eviction { after_steps, rest: ways[way] }
    if after_steps < steps.size { quitting[operator].steps[after_steps] = "quit" }
  }

  (trial, model) = play_choices(evicting, scripts_for(team, cuts), choices)
  for operator, desk in model.desks {
    expect shown_as_typed(trial, operator) == desk.typed
    left = team[operator].size - desk.typed.size
    if trial.endings[operator] is :finished { expect left == 0 }
    if trial.endings[operator] is :exited(_, reported) { expect reported == left }
  }

  // Its turn stays in the schedule, as if it had quit in that step.
  (same, _) = play_choices(Model.new(team.size), quitting, choices)
  expect trial.moves == same.moves and trial.overlaps == same.overlaps
}

test "a console that hangs on its way out changes its own ending, and nothing else" (
  team: Team,
  choices: List<u8>,
  stays_on: [Bool; 3],
) {
  scripts = scripts_for(team, uncut)
  var model = Model.new(team.size)
  (sound, _) = play_choices(model, scripts, choices)
  var endings = copy sound.endings
  for operator, steps in team {
    if not stays_on[operator] or steps.has(:quit) or endings[operator] is :deadlocked { continue }
    model.desks[operator].stays_on = true
    endings[operator] = :overdue
  }

  (trial, _) = play_choices(model, scripts, choices)
  expect trial.endings == endings and trial.moves == sound.moves
  for operator, ending in endings {
    expect trial.events.has(Event { operator, happening: :ended(:overdue) }) == (ending is :overdue)
  }
}
