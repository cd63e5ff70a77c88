import cli
import io
import ./toy/console
import ./toy/engine { Engine }

// Tries operators' console scripts in every order, and reports what no serial run produces.
type Command =
  | toy(Toy)  // the toy exchange

type Toy =
  | init(folder: cli.File)     // put a clean exchange in the folder
  | console(folder: cli.File)  // open an operator's console on it
  | show(folder: cli.File)     // print its state

Command is cli.Cli
Toy is cli.Cli

const exit_trouble: u8 = 2

fn run_toy(command: Toy) {
  match command {
    :init(folder) => Engine { folder: folder.path() }.init()
    :console(folder) => console.run(Engine { folder: folder.path() })
    :show(folder) => Engine { folder: folder.path() }.show()
  }
}

fn run(command: Command) -> u8 {
  match command {
    :toy(toy) => run_toy(toy)
  }

  0
}

fn main() -> u8 {
  command = cli.read<Command>("keystrokes") catch e { return cli.report(e) }
  run(command) catch e { io.report(exit_trouble, "keystrokes: {e}") }
}
