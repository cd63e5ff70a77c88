// The exchange under test: a program with the commands `init`, `console` and `show`, each of which
// takes the folder that holds its state.
import error
import exec { any_argument }
import io
import system
import ./ending { Role }
import ./prompts { Prompts }
import ./schedule { Operator }
import ./script { Script }
import ./sessions { Sessions }
import ./transcript
import ./trial { NotReady, Run, Trial }

pub type Exchange {
  program: Command,
  folder: Path,
  patience: Duration,
  prompts: Prompts,
  setup: Script?,
  clean_state: Text? = none,  // What `show` printed before the first trial.
}

// A trial was played, but `show` then failed. The reason names the trial's schedule.
pub data ShowFailed { trial: Trial, reason: error.Error }

// Every trial uses the same path, so that an exchange may print it.
pub fn Exchange.new(
  take program: Command,
  scratch: Path,
  patience: Duration,
  take prompts: Prompts,
  take setup: Script?,
) -> Exchange {
  Exchange { program, folder: "{scratch}/exchange", patience, prompts, setup }
}

// Plays one trial on a fresh exchange.
pub fn Exchange.run(edit self, scripts: [Script], prefix: [Operator]) -> Run {
  claim if succeeds { result.trial.is_play_of(scripts, prefix.size) }
  claim if succeeds { Exchange.reset returned _ }

  // Only the setup has a console before the reset is over.
  claim before Sessions.new(_, _, _) {
    Exchange.reset returned _ or (old @setup is not none and Sessions.new never called)
  }

  claim before trial.play(_, team, _) {
    Exchange.reset returned _ or (old @setup is some(setup) and team == [setup])
  }

  // A step is sent only to the console whose prompt was the last to be confirmed.
  claim before Sessions.send(_, sent_to, _) {
    last Sessions.confirm_prompt(_, asked) returned seen
      and asked == sent_to
      and seen.rest is :prompt
  }

  @reset()
  played = @play(scripts, prefix, :operator)
  final_state = @show() catch e {
    turns = system.unquoted_line(schedule.format(played.schedule(), scripts))
    fail ShowFailed { trial: played, reason: error.other("after the schedule {turns}, {e}") }
  }

  Run { trial: played, final_state }
}

// Plays the scripts on consoles of their own, which are closed however that goes.
fn Exchange.play(self, scripts: [Script], prefix: [Operator], role: Role) -> Trial {
  command: Command = "{@program} console {any_argument(@folder)}"
  var sessions = Sessions.new(command, @patience, @prompts)
  played = trial.play(edit sessions, scripts, prefix, role) catch e {
    sessions.close()
    fail e
  }

  sessions.close()
  played
}

fn Exchange.reset(edit self) {
  claim if succeeds and old @setup is some(setup) { Exchange.set_up(_, setup) returned _ }

  {
    io.remove_tree(@folder, durable: false)
    io.make_folders(@folder, durable: false)
  } catch e {
    fail error.other("can't clear the exchange's folder: {e}")
  }

  _ = @call("init", "{@program} init {any_argument(@folder)}")
  if @setup is some(setup) {
    @set_up(setup) catch e { fail error.other("the setup failed: {e}") }
  }

  state = @show()
  if @clean_state is some(first) and first != state {
    if @setup is not none {
      fail error.other(
        "after the setup, the exchange wasn't in the same state as for the first trial"
      )
    }

    fail error.other("the exchange didn't start in the same state as for the first trial")
  }

  @clean_state = state
}

// The setup is played like a trial of one script, of which only the ending matters.
fn Exchange.set_up(self, setup: Script) {
  // All of it was played, by itself, and then its session was closed.
  claim if succeeds {
    any trial.play(_, team, _, role) returned played {
      team == [setup]
        and role is :setup
        and played.count_steps(0) == setup.steps.size
        and played.endings[0] is :finished
    }
  }

  claim if succeeds {
    after trial.play returned _ { Sessions.close returned _ }
  }

  played = @play([setup], [], :setup) catch NotReady(_) {
    panic("an empty schedule can always be followed")
  }

  ending = played.endings[0]
  if ending is not :finished {
    fail error.other(system.unquoted_line(transcript.describe(ending)))
  }
}

fn Exchange.show(self) -> Text { @call("show", "{@program} show {any_argument(@folder)}") }

fn Exchange.call(self, name: Str, command: Command) -> Text {
  result = exec.run(command, exec.Start { group: :tree(0s) }, timeout: @patience) catch e {
    fail error.other("the exchange's {name} failed: {e}")
  }

  output = result.output_if_ok() else {
    complaint = system.unquoted_line(result.error.utf8_lossy().trim())
    fail error.other("the exchange's {name} failed with code {result.code()}: {complaint}")
  }

  // Unlike a lossy conversion, this keeps different bytes different.
  system.decode_file_name(output)
}
