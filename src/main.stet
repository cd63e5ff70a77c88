import cli
import error
import io
import sockets
import system
import tasks
import ./exchange { Exchange, ShowFailed }
import ./exploration { Exploration }
import ./prompts { Prompts }
import ./report
import ./schedule
import ./script { Script }
import ./toy/console
import ./toy/engine { Engine }
import ./trial { NotReady }

// Tries operators' console scripts in every order, and reports what no serial run produces.
type Action =
  | explore(scripts: ScriptFiles, Explore)                // try the scripts' interleavings
  | replay(schedule: Text, scripts: ScriptFiles, Replay)  // play one schedule, such as ann:1,bob:4
  | toy(Toy)                                              // the toy exchange

type ScriptFiles = List<cli.File> where it.size > 0, "give a script for each operator"
type Patience = Duration where it > 0s, "has to be more than 0s"
type PromptTexts = List<cli.AnyText> where it.all(each => each.text() != ""), "can't be empty"

data Explore {
  budget: Size = 1000,       // the most trials to run, including the serial ones
  replies: Bool,             // also compare what each console printed
  exchange: cli.Setting?,    // test this program in place of the toy exchange
  patience: Patience = 10s,  // how long a console may take over a step
  prompts: PromptTexts,      // what a prompt ends in, in place of "> "
  divider: cli.AnyText?,     // the line that divides a script into commands
  setup: cli.File?,          // a script to type before the operators' consoles open
}

data Replay {
  exchange: cli.Setting?,    // test this program in place of the toy exchange
  patience: Patience = 10s,  // how long a console may take over a step
  prompts: PromptTexts,      // what a prompt ends in, in place of "> "
  divider: cli.AnyText?,     // the line that divides a script into commands
  setup: cli.File?,          // a script to type before the operators' consoles open
}

type Toy =
  | init(folder: cli.File)     // put a clean exchange in the folder
  | console(folder: cli.File)  // open an operator's console on it
  | show(folder: cli.File)     // print its state

Action is cli.Cli

Explore is cli.Cli {
  exchange as "--exchange PROGRAM",
  prompts as "--prompt TEXT",
  divider as "--divider TEXT",
  setup as "--setup FILE"
}

Replay is cli.Cli {
  exchange as "--exchange PROGRAM",
  prompts as "--prompt TEXT",
  divider as "--divider TEXT",
  setup as "--setup FILE"
}

Toy is cli.Cli

const exit_anomalies: u8 = 1
const exit_trouble: u8 = 2

fn read_scripts(files: [cli.File], divider: cli.AnyText?) -> List<Script> {
  line = divider.map(text => system.raw_name_bytes(text.text()))
  var scripts = List<Script>()
  for file in files {
    name = script.name_for(file.text(), scripts.map(each => each.name))
    parsed = script.parse(name, io.read_text(file.path()), line) catch script.Problem(problem) {
      fail error.other("{file.text()}: {system.unquoted_line(problem.message())}")
    }

    scripts.push(parsed)
  }

  scripts
}

// It's read by itself, so it takes no name from an operator.
fn read_setup(file: cli.File?, divider: cli.AnyText?) -> Script? {
  read_scripts([try file], divider)[0]
}

fn exchange_program(chosen: cli.Setting?) -> Command {
  if chosen is some(program) { "{program.setting()}" } else { "/proc/self/exe toy" }
}

fn named_prompts(texts: PromptTexts) -> Prompts {
  Prompts { named: texts.map(text => system.raw_name_bytes(text.text())) }
}

fn explore(scripts: List<Script>, options: Explore) -> u8 {
  setup = read_setup(options.setup, options.divider)
  var explored = Exploration.new(scripts, options.budget, options.replies)
  io.with_temp_folder(scratch => {
    program = exchange_program(options.exchange)
    prompts = named_prompts(options.prompts)
    var exchange = Exchange.new(program, scratch, options.patience, prompts, setup)
    explored.run((team, prefix) => {
      exchange.run(team, prefix) catch ShowFailed { reason, .. } { fail reason }
    })
  }) catch e {
    // What was found before the search had to stop is still true.
    if explored.tally.tried > 0 { print_report(explored) }
    fail e
  }

  print_report(explored)
  if explored.outcomes.anomalies().is_empty() { 0 } else { exit_anomalies }
}

// It's printed even after a signal.
fn print_report(explored: Exploration) {
  as_cleanup(() => io.write_stdout(report.of_exploration(explored)))
}

fn replay(turns: Str, scripts: [Script], options: Replay) -> u8 {
  setup = read_setup(options.setup, options.divider)
  prefix = schedule.parse(turns, scripts) catch problem {
    fail error.other("{system.unquoted_line(problem.message())}")
  }

  played = io.with_temp_folder(scratch => {
    program = exchange_program(options.exchange)
    prompts = named_prompts(options.prompts)
    var exchange = Exchange.new(program, scratch, options.patience, prompts, setup)
    exchange.run(scripts, prefix) catch NotReady { operator, step } {
      name = system.unquoted_line(scripts[operator].name)
      fail error.other("{name} can't take step {step}: that session is blocked or has ended")
    }
  }) catch ShowFailed { trial: unshown, reason } {
    io.write_stdout(report.of_story(unshown, scripts))
    fail reason
  }

  io.write_stdout(report.of_trial(played, scripts))
  0
}

fn run_toy(action: Toy) -> u8 {
  match action {
    :init(folder) => Engine { folder: folder.path() }.init()
    :console(folder) => console.run(Engine { folder: folder.path() })
    :show(folder) => Engine { folder: folder.path() }.show()
  }

  0
}

// A signal cancels `test`, which then ends its consoles, removes their folder and reports.
fn until_interrupted(test: fn() -> u8 fails error.Error | io.Error) -> u8 {
  (exit_code, received) = sockets.until_signal([:int, :term, :hup], 10s, () => {
    test() catch e {
      if tasks.is_canceled() { fail error.other("interrupted") }
      fail e
    }
  })

  if received is some(signal) { Signals.exit_with_signal(signal) }
  exit_code
}

fn run(action: Action) -> u8 {
  match action {
    :explore(files, options) =>
      until_interrupted(() => explore(read_scripts(files, options.divider), options))
    :replay(turns, files, options) =>
      until_interrupted(() => replay(turns, read_scripts(files, options.divider), options))
    :toy(toy) => run_toy(toy)
  }
}

fn main() -> u8 {
  action = cli.read<Action>("keystrokes") catch e { return cli.report(e) }
  run(action) catch e { io.report(exit_trouble, "keystrokes: {e}") }
}
