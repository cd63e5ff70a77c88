import cli
import error
import io
import system
import ./exchange { Exchange }
import ./schedule
import ./script { Script }
import ./toy/console
import ./toy/engine { Engine }
import ./transcript
import ./trial { NotReady }

// Tries operators' console scripts in every order, and reports what no serial run produces.
type Action =
  | replay(schedule: Text, scripts: ScriptFiles, Replay)  // play one schedule, such as ann:1,bob:4
  | toy(Toy)                                              // the toy exchange

type ScriptFiles = List<cli.File> where it.size > 0, "give a script for each operator"
type Patience = Duration where it > 0s, "has to be more than 0s"

data Replay {
  exchange: cli.Setting?,    // test this program in place of the toy exchange
  patience: Patience = 10s,  // how long a console may take over a step
}

type Toy =
  | init(folder: cli.File)     // put a clean exchange in the folder
  | console(folder: cli.File)  // open an operator's console on it
  | show(folder: cli.File)     // print its state

Action is cli.Cli
Replay is cli.Cli { exchange as "--exchange PROGRAM" }
Toy is cli.Cli

const exit_trouble: u8 = 2

fn read_scripts(files: [cli.File]) -> List<Script> {
  var scripts = List<Script>()
  for file in files {
    name = script.name_for(file.text(), scripts.map(each => each.name))
    parsed = script.parse(name, io.read_text(file.path())) catch script.Problem(problem) {
      fail error.other("{file.text()}: {system.unquoted_line(problem.message())}")
    }

    scripts.push(parsed)
  }

  scripts
}

fn exchange_program(chosen: cli.Setting?) -> Command {
  if chosen is some(program) { "{program.setting()}" } else { "/proc/self/exe toy" }
}

fn replay(turns: Str, scripts: [Script], options: Replay) {
  prefix = schedule.parse(turns, scripts) catch problem {
    fail error.other("{system.unquoted_line(problem.message())}")
  }

  played = io.with_temp_folder(scratch => {
    var exchange = Exchange.new(exchange_program(options.exchange), scratch, options.patience)
    exchange.run(scripts, prefix) catch NotReady { operator, step } {
      name = system.unquoted_line(scripts[operator].name)
      fail error.other("{name} can't take step {step}: that session is blocked or has ended")
    }
  })

  for line in transcript.lines(played.trial.events, scripts) { Console.print(line) }
  Console.print("\nFinal state:")
  for line in played.final_state.lines() { Console.print("  {transcript.printable(line)}") }
}

fn run_toy(action: Toy) {
  match action {
    :init(folder) => Engine { folder: folder.path() }.init()
    :console(folder) => console.run(Engine { folder: folder.path() })
    :show(folder) => Engine { folder: folder.path() }.show()
  }
}

fn run(action: Action) -> u8 {
  match action {
    :replay(turns, files, options) => replay(turns, read_scripts(files), options)
    :toy(toy) => run_toy(toy)
  }

  0
}

fn main() -> u8 {
  action = cli.read<Action>("keystrokes") catch e { return cli.report(e) }
  run(action) catch e { io.report(exit_trouble, "keystrokes: {e}") }
}
