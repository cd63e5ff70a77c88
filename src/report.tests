import ./model { explore }

test "a report has the serial outcomes, each anomaly's story and the counts" {
  explored = explore([[:read, :write], [:write, :quit, :read]], budget: 100)
  expect of_exploration(explored).lines() == [
    "Serial outcome 1, from 1 schedule. Simplest: ann:2,bob:2",
    "  2",
    "  bob exited with code 0 and 1 step left",
    "",
    "Serial outcome 2, from 3 schedules. Simplest: bob:2,ann:2",
    "  11",
    "  bob exited with code 0 and 1 step left",
    "",
    "Anomaly 1, from 2 schedules. Simplest: ann:1,bob:2,ann:1",
    "  ann | read",
    "  bob | write",
    "  bob | quit",
    "  bob | [exited with code 0 and 1 step left]",
    "  ann | write",
    "  Final state:",
    "    1",
    "",
    "Schedules: 10 in all, 6 tried, 4 impossible, 0 untried.",
    "1 outcome differs from every serial run.",
  ]
}

test "a search that was cut short says how much is left, and gives no all-clear" {
  explored = explore([[:read, :write], [:read, :write]], budget: 2)
  expect of_exploration(explored).lines().last_items(2) == [
    "Schedules: 6 in all, 2 tried, 0 impossible, 4 untried.",
    "Every outcome so far matches a serial run.",
  ]
}
