import cli
import error
import io
import sockets
import system
import tasks
import ./exchange { Exchange, ShowFailed }
import ./exploration { Exploration }
import ./prompts { Prompts }
import ./report
import ./schedule
import ./script { Script }
import ./toy/console
import ./toy/engine { Engine }
import ./trial { NotReady }

// Tries operators' console scripts in every order, and reports what no serial run produces.
type Action =
  // try the scripts' interleavings
  | explore(scripts: ScriptFiles, SearchOptions, TrialOptions)
  // play one schedule, such as ann:1,bob:4
  | replay(schedule: Text, scripts: ScriptFiles, TrialOptions)
  // the toy exchange
  | toy(Toy)

type ScriptFiles = List<cli.File> where it.size > 0, "give a script for each operator"
type Patience = Duration where it > 0s, "has to be more than 0s"
type PromptTexts = List<cli.AnyText> where it.all(each => each.text() != ""), "can't be empty"

data SearchOptions {
  budget: Size = 1000,  // the most trials to run, including the serial ones
  replies: Bool,        // also compare what each console printed
}

data TrialOptions {
  exchange: cli.Setting?,    // test this program in place of the toy exchange
  patience: Patience = 10s,  // how long a console may take over a step
  prompts: PromptTexts,      // what a prompt ends in, in place of "> "
  divider: cli.AnyText?,     // the line that divides a script into commands
  setup: cli.File?,          // a script to type before the operators' consoles open
}

type Toy =
  | init(folder: cli.File)     // put a clean exchange in the folder
  | console(folder: cli.File)  // open an operator's console on it
  | show(folder: cli.File)     // print its state

Action is cli.Cli
SearchOptions is cli.Cli

TrialOptions is cli.Cli {
  exchange as "--exchange PROGRAM",
  prompts as "--prompt TEXT",
  divider as "--divider TEXT",
  setup as "--setup FILE"
}

Toy is cli.Cli

const exit_anomalies: u8 = 1
const exit_trouble: u8 = 2

fn read_scripts(files: [cli.File], divider: cli.AnyText?) -> List<Script> {
  line = divider.map(text => system.raw_name_bytes(text.text()))
  var scripts = List<Script>()
  for file in files {
    name = script.name_for(file.text(), scripts.map(each => each.name))
    parsed = script.parse(name, io.read_text(file.path()), line) catch script.Problem(problem) {
      fail error.other("{file.text()}: {system.unquoted_line(problem.message())}")
    }

    scripts.push(parsed)
  }

  scripts
}

// The setup is read by itself, so it takes no name from an operator.
fn read_scripts_and_setup(files: ScriptFiles, options: TrialOptions) -> (List<Script>, Script?) {
  scripts = read_scripts(files, options.divider)
  file = options.setup else return (scripts, none)
  (scripts, read_scripts([file], options.divider)[0])
}

// Hands `use` the exchange that the options describe, in a folder that's removed afterward.
fn with_exchange<T: Owned, E>(
  options: TrialOptions,
  setup: Script?,
  use: fn(edit Exchange) -> T fails E,
) -> T {
  program: Command = if options.exchange is some(chosen) {
    "{chosen.setting()}"
  } else {
    "/proc/self/exe toy"
  }

  prompts = Prompts { named: options.prompts.map(text => system.raw_name_bytes(text.text())) }
  io.with_temp_folder(scratch => {
    var exchange = Exchange.new(program, scratch, options.patience, prompts, setup)
    use(edit exchange)
  })
}

fn explore(files: ScriptFiles, search: SearchOptions, options: TrialOptions) -> u8 {
  (scripts, setup) = read_scripts_and_setup(files, options)
  var explored = Exploration.new(scripts, search.budget, search.replies)
  with_exchange(options, setup, (edit exchange) => {
    explored.run((team, prefix) => {
      exchange.run(team, prefix) catch ShowFailed { reason, .. } { fail reason }
    })
  }) catch e {
    // What was found before the search had to stop is still true.
    if explored.tally.tried > 0 { print_report(explored) }
    fail e
  }

  print_report(explored)
  if explored.outcomes.anomalies().is_empty() { 0 } else { exit_anomalies }
}

// It's printed even after a signal.
fn print_report(explored: Exploration) {
  as_cleanup(() => io.write_stdout(report.of_exploration(explored)))
}

fn replay(turns: Str, files: ScriptFiles, options: TrialOptions) -> u8 {
  (scripts, setup) = read_scripts_and_setup(files, options)
  prefix = schedule.parse(turns, scripts) catch problem {
    fail error.other("{system.unquoted_line(problem.message())}")
  }

  played = with_exchange(options, setup, (edit exchange) => {
    exchange.run(scripts, prefix) catch NotReady { operator, step } {
      name = system.unquoted_line(scripts[operator].name)
      fail error.other("{name} can't take step {step}: that session is blocked or has ended")
    }
  }) catch ShowFailed { trial: unshown, reason } {
    io.write_stdout(report.of_trial(unshown, scripts, final_state: none))
    fail reason
  }

  io.write_stdout(report.of_trial(played.trial, scripts, played.final_state))
  0
}

fn run_toy(action: Toy) -> u8 {
  match action {
    :init(folder) => Engine { folder: folder.path() }.init()
    :console(folder) => console.run(Engine { folder: folder.path() })
    :show(folder) => Engine { folder: folder.path() }.show()
  }

  0
}

// A signal cancels `test`, which then ends its consoles, removes their folder and reports.
fn until_interrupted(test: fn() -> u8 fails error.Error | io.Error) -> u8 {
  (exit_code, received) = sockets.until_signal([:int, :term, :hup], 10s, () => {
    test() catch e {
      if tasks.is_canceled() { fail error.other("interrupted") }
      fail e
    }
  })

  if received is some(signal) { Signals.exit_with_signal(signal) }
  exit_code
}

fn run(action: Action) -> u8 {
  match action {
    :explore(files, search, options) => until_interrupted(() => explore(files, search, options))
    :replay(turns, files, options) => until_interrupted(() => replay(turns, files, options))
    :toy(toy) => run_toy(toy)
  }
}

fn main() -> u8 {
  action = cli.read<Action>("keystrokes") catch e { return cli.report(e) }
  run(action) catch e { io.report(exit_trouble, "keystrokes: {e}") }
}
