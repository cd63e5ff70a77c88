// The exchange under test: a program with the commands `init`, `console` and `show`, each of which
// takes the folder that holds its state.
import error
import exec { any_argument }
import io
import system
import ./prompts { Prompts }
import ./schedule { Operator }
import ./script { Script }
import ./sessions { Sessions }
import ./trial { Run }

pub type Exchange {
  program: Command,
  folder: Path,
  patience: Duration,
  prompts: Prompts,
  clean_state: Text? = none,  // What `show` printed before the first trial.
}

// Every trial uses the same path, so that an exchange may print it.
pub fn Exchange.new(
  take program: Command,
  scratch: Path,
  patience: Duration,
  take prompts: Prompts,
) -> Exchange {
  Exchange { program, folder: "{scratch}/exchange", patience, prompts }
}

// Plays one trial on a fresh exchange.
pub fn Exchange.run(edit self, scripts: [Script], prefix: [Operator]) -> Run {
  claim if succeeds { result.trial.is_play_of(scripts, prefix.size) }
  claim before Sessions.new(_, _, _) { Exchange.reset returned _ }

  @reset()
  var sessions = Sessions.new("{@program} console {any_argument(@folder)}", @patience, @prompts)
  played = trial.play(edit sessions, scripts, prefix) catch e {
    sessions.close()
    fail e
  }

  sessions.close()
  Run { trial: played, final_state: @show() }
}

fn Exchange.reset(edit self) {
  {
    io.remove_tree(@folder, durable: false)
    io.make_folders(@folder, durable: false)
  } catch e {
    fail error.other("can't clear the exchange's folder: {e}")
  }

  _ = @call("init", "{@program} init {any_argument(@folder)}")
  state = @show()
  if @clean_state is some(first) and first != state {
    fail error.other("the exchange didn't start in the same state as for the first trial")
  }

  @clean_state = state
}

fn Exchange.show(self) -> Text { @call("show", "{@program} show {any_argument(@folder)}") }

fn Exchange.call(self, name: Str, command: Command) -> Text {
  result = exec.run(command, exec.Start { group: :tree(0s) }, timeout: @patience) catch e {
    fail error.other("the exchange's {name} failed: {e}")
  }

  output = result.output_if_ok() else {
    complaint = system.unquoted_line(result.error.utf8_lossy().trim())
    fail error.other("the exchange's {name} failed with code {result.code()}: {complaint}")
  }

  // Unlike a lossy conversion, this keeps different bytes different.
  system.decode_file_name(output)
}
