// A schedule says whose step comes next, from the first to the last. It's written by turns, as in
// ann:1,bob:4,ann:2.
import ./script { Script, has_divider }

pub type Operator = Size  // The position of their script.
pub type Schedule = List<Operator>

pub type Problem = not_a_turn(Text) | unknown_name(Text) | too_many_steps(Text)

pub fn Problem.message(self) -> Text {
  match self {
    :not_a_turn(text) => "expected a turn such as ann:2, but found \"{text}\""
    :unknown_name(name) => "no operator is called {name}"
    :too_many_steps(name) => "{name} doesn't have that many steps"
  }
}

// A turn is a stretch of one operator's steps.
pub spec fn turns(schedule: [Operator]) -> Int {
  if schedule.size <= 1 { return schedule.size }
  earlier = schedule[..schedule.size - 1]
  turns(earlier) + if earlier.last() == schedule.last() { 0 } else { 1 }
}

// Whether the commands go one at a time: a turn ends at a divider, or is that operator's last.
pub spec fn is_one_at_a_time(schedule: [Operator], scripts: [Script]) -> Bool {
  every at in 1..schedule.size {
    schedule[at] == schedule[at - 1]
      or has_divider(scripts, schedule[at - 1], steps_in(schedule, at, schedule[at - 1]))
      or every later in at..schedule.size { schedule[later] != schedule[at - 1] }
  }
}

// How many of the first `steps` are an operator's.
pub spec fn steps_in(schedule: [Operator], steps: Int, operator: Int) -> Int {
  if 0 <= steps <= schedule.size { schedule[..steps].count(each => each == operator) } else { 0 }
}

pub fn count_turns(schedule: [Operator]) -> Int {
  claim result == turns(schedule)

  var count = 0
  for at, operator in schedule {
    if at == 0 or schedule[at - 1] != operator { count += 1 }
  }

  count
}

pub fn format(schedule: [Operator], scripts: [Script]) -> Text {
  var parts = List<Text>()
  for turn in schedule.chunks_by(operator => operator) {
    parts.push("{scripts[turn[0]].name}:{turn.size}")
  }

  parts.join(",")
}

pub fn parse(text: Str, scripts: [Script]) -> Schedule {
  var schedule = Schedule()
  for turn in text.split(',') {
    (name, digits) = turn.cut(':')
    steps = digits?.to_int() else fail Problem.not_a_turn(turn)
    if steps < 1 { fail Problem.not_a_turn(turn) }
    operator =
      scripts.find_where(script => script.name == name) else fail Problem.unknown_name(name)
    steps_left = scripts[operator].steps.size - schedule.count(each => each == operator)
    if steps > steps_left { fail Problem.too_many_steps(name) }
    schedule.grow_by(steps, operator)
  }

  schedule
}
