// A tiny exchange in memory, with one number and two locks.
import ./consoles { Consoles, Reply, Rest }
import ./exploration { Exploration }
import ./schedule { Operator }
import ./script { Script }
import ./trial { Run }

pub type Step = read | write | lock_a | lock_b | unlock | quit

pub fn scripts_of(team: [List<Step>]) -> List<Script> {
  names = ["ann", "bob", "cy", "dee"]
  List.filled_by(team.size, at => Script {
    name: names[at],
    steps: team[at].map(step => step.name),
  })
}

// A console that ends by itself, at the prompt that follows so many steps.
pub data Eviction { after_steps: Int, rest: Rest }

pub data Desk {
  rest: Rest = :prompt,
  seen: Int = 0,
  wants: Int? = none,
  typed: List<Text> = [],
  eviction: Eviction? = none,
  stays_on: Bool = false,  // After it's hung up.
}

pub data Model { desks: List<Desk>, number: Int = 0, holders: [Operator?; 2] = [none, none] }

pub fn Model.new(operators: Size) -> Model { Model { desks: List.filled(operators, Desk {}) } }

fn Model.try_lock(edit self, operator: Operator, lock: Int) {
  if @holders[lock] is some(holder) and holder != operator {
    @desks[operator].rest = :blocked([holder])
    @desks[operator].wants = lock
  } else {
    @holders[lock] = operator
    @desks[operator].rest = :prompt
    @desks[operator].wants = none
  }
}

fn Model.unlock(edit self, operator: Operator) {
  for edit holder in @holders {
    if holder == operator { holder = none }
  }
}

pub Model is Consoles {
  fn open(edit self) {}

  fn confirm_prompt(edit self, operator: Operator) -> Reply {
    Reply { output: [], rest: @desks[operator].rest }
  }

  fn send(edit self, operator: Operator, step: Str) {
    if @desks[operator].rest is not :prompt { panic("a console that wasn't ready was sent a step") }
    @desks[operator].typed.push(step)
    match Step.from_name(step) else panic("a script has only steps") {
      :read => @desks[operator].seen = @number
      :write => @number = @desks[operator].seen * 5 + operator + 1
      :lock_a => @try_lock(operator, 0)
      :lock_b => @try_lock(operator, 1)
      :unlock => @unlock(operator)
      :quit => @desks[operator].rest = :ended(:code(0))
    }
  }

  fn settle(edit self, operator: Operator) -> Reply {
    edit desk = @desks[operator]
    reply = Reply { output: [], rest: desk.rest }
    if desk.rest is :prompt and desk.eviction is some(end) and end.after_steps == desk.typed.size {
      desk.rest = end.rest
    }

    reply
  }

  fn wake(edit self, operator: Operator) -> Bool {
    lock = @desks[operator].wants else panic("a console that wasn't blocked was woken")
    if @holders[lock] is some(holder) and @desks[operator].rest == :blocked([holder]) {
      return false
    }

    @try_lock(operator, lock)
    true
  }

  fn hang_up(edit self, operator: Operator) { @desks[operator].rest = :ended(:signal(1)) }

  fn see_off(edit self, operator: Operator) -> Rest {
    @unlock(operator)
    if @desks[operator].stays_on { :silent } else { @desks[operator].rest }
  }
}

// A generated team is small enough that all of its interleavings can be listed.
pub type Steps = List<Step> where 1 <= it.size <= 3
pub type Team = List<Steps> where 1 <= it.size <= 3

// Which of an operator's steps a divider follows, and so which command each step is in.
pub table Dividers | commands: [Size; 3] {
  nowhere          | [1, 1, 1]
  after_first      | [1, 2, 2]
  after_second     | [1, 1, 2]
  after_both       | [1, 2, 3]
}

// Each operator's dividers. None stands for running without `--divider`.
pub type Cuts = [Dividers]?

// What a test draws, which is enough for any team.
pub type AnyCuts = [Dividers; 3]

pub const uncut: AnyCuts = [:nowhere, :nowhere, :nowhere]

pub fn commands_for(team: Team, cuts: Cuts) -> List<List<Size>> {
  List.filled_by(team.size, operator => {
    dividers: Dividers = if cuts is some(given) { given[operator] } else { :nowhere }
    copy dividers.commands[..team[operator].size]
  })
}

pub fn scripts_for(team: Team, cuts: Cuts = none) -> List<Script> {
  var scripts = scripts_of(team.map(steps => copy steps[..]))
  if cuts is none { return scripts }
  for operator, commands in commands_for(team, cuts) { scripts[operator].commands = commands }
  scripts
}

pub fn run_model(scripts: [Script], prefix: [Operator], take model: Model) -> Run {
  played = trial.play(edit model, scripts, prefix)
  Run { trial: played, final_state: "{model.number}" }
}

pub fn explore(team: Team, budget: Size = 10_000, cuts: Cuts = none) -> Exploration {
  scripts = scripts_for(team, cuts)
  var exploration = Exploration.new(scripts, budget, compares_replies: false)
  exploration.run((_, prefix) => run_model(scripts, prefix, Model.new(team.size)))
  exploration
}
