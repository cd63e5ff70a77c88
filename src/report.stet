// What the tester prints.
import big { Nat }
import ./exploration { Exploration }
import ./outcomes { Example, Finding }
import ./overlaps { CommandId }
import ./schedule
import ./script { Script }
import ./transcript
import ./trial { Trial }

// The summary comes last, where it's still on the screen.
pub fn of_exploration(explored: Exploration) -> Text {
  var lines = List<Text>()
  serial = explored.outcomes.serial()
  for index, finding in serial {
    lines.push(heading("Serial outcome {index + 1}", finding, explored.scripts))
    lines.append(indented(state_lines(finding.outcome.final_state)))
    for operator, ending in finding.outcome.endings {
      if ending is :finished { continue }
      lines.push("  {explored.scripts[operator].name} {transcript.describe(ending)}")
    }

    lines.push("")
  }

  anomalies = explored.outcomes.anomalies()
  for index, finding in anomalies {
    lines.push(heading("Anomaly {index + 1}", finding, explored.scripts))
    shown = finding.sightings.simplest
    lines.append(indented(trial_lines(shown, explored.scripts, finding.outcome.final_state)))
    lines.push("")
  }

  lines.append(summary(explored, anomalies.size))
  lines.join("\n") + "\n"
}

// There's no final state if the exchange couldn't show it.
pub fn of_trial(played: Trial, scripts: [Script], final_state: Str?) -> Text {
  trial_lines(Example.of(played), scripts, final_state).join("\n") + "\n"
}

fn heading(title: Str, finding: Finding, scripts: [Script]) -> Text {
  simplest = schedule.format(finding.sightings.simplest.schedule, scripts)
  "{title}, from {schedules(finding.sightings.count)}. Simplest: {simplest}"
}

fn trial_lines(shown: Example, scripts: [Script], final_state: Str?) -> List<Text> {
  var lines = transcript.lines(shown.events, scripts)
  for overlap in shown.overlaps {
    lines.push("Overlap: {label(overlap.earlier, scripts)} and {label(overlap.later, scripts)}")
  }

  state = final_state else return lines
  lines + ["Final state:"] + indented(state_lines(state))
}

fn label(command: CommandId, scripts: [Script]) -> Text {
  script = scripts[command.operator]
  first_step = transcript.printable(script.steps[command.first_step])
  "{script.name} {script.commands[command.first_step]} ({first_step})"
}

fn state_lines(state: Str) -> List<Text> { state.lines().map(line => transcript.printable(line)) }

fn summary(explored: Exploration, anomalies: Int) -> List<Text> {
  var lines = List<Text>()
  for blocking, count in explored.blockings {
    waiter = explored.scripts[blocking.waiter].name
    holder = explored.scripts[blocking.holder].name
    lines.push("{waiter} was blocked by {holder} in {schedules(count)}.")
  }

  lines.sort()
  tally = explored.tally
  accounts = "{tally.tried.with_commas()} tried, {with_commas(tally.ruled_out)} impossible"
  lines.push(
    "Schedules: {with_commas(tally.total)} in all, {accounts}, {with_commas(tally.untried())} untried."
  )
  lines.push(verdict(anomalies, tally.untried().is_zero()))
  lines
}

table verdict(anomalies: Int, is_complete: Bool) -> Text {
  0 | true  => "Every outcome matches a serial run."
  0 | false => "Every outcome so far matches a serial run."
  1 | _     => "1 outcome differs from every serial run."
  _ | _     => "{anomalies} outcomes differ from every serial run."
}

fn schedules(count: Int) -> Text { count.with_noun("schedule", "schedules") }

fn with_commas(count: Nat) -> Text { count.decimal().with_commas() }

fn indented(lines: [Text]) -> List<Text> { lines.map(line => "  {line}".trim_end()) }
