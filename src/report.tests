import ./model { Model, Team, scripts_for }
import ./trial { Run }

fn report_on(team: Team, budget: Size) -> Text {
  scripts = scripts_for(team)
  var explored = Exploration.new(scripts, budget, compares_replies: false)
  explored.run((_, prefix) => {
    var model = Model.new(team.size)
    played = trial.play(edit model, scripts, prefix)
    Run { trial: played, final_state: "{model.number}" }
  })

  of_exploration(explored)
}

test "a report has the serial outcomes, each anomaly's story and the counts" {
  expect report_on([[:read, :write], [:write, :quit, :read]], 100).lines() == [
    "Serial outcome 1, from 1 schedule. Simplest: ann:2,bob:2",
    "  2",
    "  bob exited with code 0 and 1 step left",
    "",
    "Serial outcome 2, from 3 schedules. Simplest: bob:2,ann:2",
    "  11",
    "  bob exited with code 0 and 1 step left",
    "",
    "Anomaly 1, from 2 schedules. Simplest: ann:1,bob:2,ann:1",
    "  ann | read",
    "  bob | write",
    "  bob | quit",
    "  bob | [exited with code 0 and 1 step left]",
    "  ann | write",
    "  Final state:",
    "    1",
    "",
    "Schedules: 10 in all, 6 tried, 4 impossible, 0 untried.",
    "1 outcome differs from every serial run.",
  ]
}

test "a search that was cut short says how much is left, and gives no all-clear" {
  expect report_on([[:read, :write], [:read, :write]], 2).lines().last_items(2) == [
    "Schedules: 6 in all, 2 tried, 0 impossible, 4 untried.",
    "Every outcome so far matches a serial run.",
  ]
}
