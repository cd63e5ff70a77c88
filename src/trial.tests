import ./model { Model, Step, Team, scripts_for, scripts_of }

fn play_model(team: [List<Step>], prefix: [Operator]) -> Trial {
  var model = Model.new(team.size)
  play(edit model, scripts_of(team), prefix)
}

test "after the prefix, each operator goes on for as long as they can" {
  expect play_model([[:read, :write], [:read, :write]], []).schedule() == [0, 0, 1, 1]
  expect play_model([[:read, :write], [:read, :write]], [0, 1]).schedule() == [0, 1, 1, 0]
}

test "a blocked session sits out until its lock is free" {
  trial = play_model([[:lock_a, :read, :unlock, :read], [:lock_a, :write]], [0, 1])
  expect trial.moves.map(move => copy move.ready[..]) == [[0, 1], [0, 1], [0], [0], [0, 1], [1]]
  expect trial.events.has(Event { operator: 1, happening: :blocked([0]) })
  expect trial.endings == [:finished, :finished]
}

test "a schedule can't give a step to a blocked session" {
  expect play_model([[:lock_a, :unlock], [:lock_a, :write]], [0, 1, 1]) fails NotReady {
    operator: 1,
    step: 3,
  }
}

test "the end of a script frees its locks, for whoever has waited longest" {
  trial = play_model([[:lock_a, :read], [:lock_a, :read], [:lock_a, :read]], [0, 2, 1, 0])
  expect trial.schedule() == [0, 2, 1, 0, 2, 1]
}

test "two sessions that wait for each other are deadlocked, and a third goes on" {
  trial = play_model([[:lock_a, :lock_b, :read], [:lock_b, :lock_a], [:write]], [0, 1, 0, 1])
  expect trial.schedule() == [0, 1, 0, 1, 2]
  expect trial.endings == [:deadlocked, :deadlocked, :finished]
}

test "a console that exits gets no more steps" {
  expect play_model([[:quit, :write], [:quit]], []).endings == [:exited(0, 1), :finished]
}

test "a console has to open at a prompt" {
  var model = Model.new(2)
  model.desks[1].rest = :silent
  expect play(edit model, scripts_of([[:read], [:read]]), []) fails error.Error { .. }
}

// The model panics if it's sent a line while it's blocked.
test "whatever the schedule asks, a console gets its own steps in order" (
  team: Team,
  choices: List<u8>,
) {
  scripts = scripts_for(team)
  var model = Model.new(team.size)
  _ = play(edit model, scripts, choices.map(choice => Int(choice) % team.size)) catch NotReady(_) {}
  for operator, desk in model.desks { expect scripts[operator].steps.starts_with(desk.typed) }
}
