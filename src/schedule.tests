fn team(steps: Size) -> List<Script> {
  ["ann", "bob", "cy"].map(name => Script { name, steps: List.filled(steps + 1, "yes") })
}

type Member = Operator where it < 3

test "a schedule reads back as it was written" (first: Member, rest: List<Member>) {
  var schedule: Schedule = [first]
  for member in rest { schedule.push(member) }
  scripts = team(rest.size)
  text = format(schedule, scripts)
  expect parse(text, scripts) == schedule
  expect count_turns(schedule) == text.count(",") + 1
}

expect format([0, 1, 1, 0], team(1)) == "ann:1,bob:2,ann:1"
expect parse("ann", team(1)) fails Problem.not_a_turn("ann")
expect parse("ann:0", team(1)) fails Problem.not_a_turn("ann:0")
expect parse("dee:1", team(1)) fails Problem.unknown_name("dee")
expect parse("ann:2,bob:1,ann:1", team(1)) fails Problem.too_many_steps("ann")
expect parse("ann:9223372036854775807", team(1)) fails Problem.too_many_steps("ann")
