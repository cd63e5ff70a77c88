// Tells a trial as the operators saw it, with the tester's own remarks in brackets.
import printf
import ./ending { Ending }
import ./script { Script }
import ./trial { Event }

pub fn lines(events: [Event], scripts: [Script]) -> List<Text> {
  width = scripts.map(script => script.name.char_count()).max() else 0
  var told = List<Text>()

  // A prompt is held back, to be shown with what's typed at it.
  var unfinished = List.filled(scripts.size, List<u8>())
  for event in events {
    edit screen = unfinished[event.operator]
    match event.happening {
      :said(output) => screen.extend(output)
      :typed(step) => screen.extend("{step}\n")
      :blocked(holders) =>
        remark(edit screen, "blocked by {holders.map(at => scripts[at].name).join(" and ")}")
      :woken => remark(edit screen, "woken")
      :missed | :ended(:finished) => screen.clear()
      :ended(ending) => remark(edit screen, describe(ending))
    }

    (whole, some(rest)) = screen.cut_last('\n') else continue
    name = scripts[event.operator].name.pad_end(width)
    for line in whole.utf8_lossy().split('\n') {
      told.push("{name} | {printable(line)}".trim_end())
    }

    screen = copy rest
  }

  told
}

fn remark(edit screen: List<u8>, text: Str) {
  if not screen.is_empty() { screen.extend("\n") }
  screen.extend("[{text}]\n")
}

pub fn describe(ending: Ending) -> Text {
  match ending {
    :finished => "finished"
    :exited(code, 0) => "exited with code {code}"
    :exited(code, left) => "exited with code {code} and {left.with_noun("step", "steps")} left"
    :killed(signal) => "killed by signal {signal}"
    :silent => "gave no prompt in time"
    :overdue => "didn't end in time"
    :deadlocked => "deadlocked"
  }
}

// An exchange's output mustn't control the terminal that the report is read on.
pub fn printable(line: Str) -> Text {
  printf.replace_control_chars(line.trim_suffix("\r").replace("\t", " "))
}

test "a prompt is shown with its step, and a remark has a line of its own" {
  scripts = ["ann", "bo"].map(name => Script { name, steps: ["go"] })
  events = [
    Event { operator: 0, happening: :said("Hello\r\nready> ".bytes) },
    Event { operator: 1, happening: :said("ready> ".bytes) },
    Event { operator: 1, happening: :typed("go") },
    Event { operator: 1, happening: :said("\u{1b}[2Jwait".bytes) },
    Event { operator: 1, happening: :blocked([0]) },
    Event { operator: 0, happening: :typed("go") },
    Event { operator: 0, happening: :said("ready> ".bytes) },
    Event { operator: 0, happening: :ended(:finished) },
    Event { operator: 1, happening: :woken },
    Event { operator: 1, happening: :ended(:exited(3, 1)) },
  ]

  expect lines(events, scripts) == [
    "ann | Hello",
    "bo  | ready> go",
    "bo  | \u{fffd}[2Jwait",
    "bo  | [blocked by ann]",
    "ann | ready> go",
    "bo  | [woken]",
    "bo  | [exited with code 3 and 1 step left]",
  ]
}
