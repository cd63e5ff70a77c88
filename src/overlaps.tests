import ./model { AnyCuts, Model, Team, commands_for, scripts_for, uncut }
import ./reference
import ./trial

fn overlaps_in(scripts: [Script], order: [Int]) -> List<(Int, Int, Int, Int)> {
  var model = Model.new(scripts.size)
  played = trial.play(edit model, scripts, order.map(each => Operator(each)))
  played.overlaps.map(overlap => {
    (left, right) = (overlap.earlier, overlap.later)
    left_number = scripts[left.operator].commands[left.first_step]
    right_number = scripts[right.operator].commands[right.first_step]
    (Int(left.operator), Int(left_number), Int(right.operator), Int(right_number))
  })
}

fn check_overlaps(team: Team, cuts: AnyCuts) {
  scripts = scripts_for(team, cuts)
  commands = commands_for(team, cuts)
  for played in reference.play_all(team).filter(each => each.is_possible) {
    expect overlaps_in(scripts, played.typed) == reference.overlaps(team, commands, played)
  }
}

test "every schedule has just the overlaps of the reference, in its order" (
  team: Team,
  cuts: AnyCuts,
) {
  set_time_limit(120s)
  check_overlaps(team, cuts)
}

test "overlaps are right in queues, in deadlocks and after early exits" {
  cuts: AnyCuts = each(
    uncut,
    [:after_second, :after_first, :after_first],
    [:after_first, :after_second, :after_second],
    [:after_both, :after_both, :after_both],
  )

  check_overlaps([[:lock_a, :unlock, :write], [:lock_a, :read], [:lock_a, :write]], cuts)
  check_overlaps([[:lock_a, :lock_b, :write], [:lock_b, :lock_a], [:read, :write]], cuts)
  check_overlaps([[:read, :quit, :write], [:quit, :read], [:read, :write]], cuts)
}

test "a command that began earlier is on the left, whoever's it is" {
  scripts = scripts_for([[:read], [:read, :write], [:read, :write]], uncut)
  expect overlaps_in(scripts, [2, 1, 0]) == [(2, 1, 1, 1), (2, 1, 0, 1), (1, 1, 0, 1)]
}

expect overlaps_in(scripts_for([[:read, :write], [:read, :write]]), [0, 1, 0, 1]).is_empty()
