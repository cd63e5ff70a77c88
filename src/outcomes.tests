fn Outcomes.see(edit self, final_state: Str, schedule: Schedule, overlap_count: Size = 0) {
  command = overlaps.CommandId { operator: 0, first_step: 0 }
  found = List.filled(overlap_count, Overlap { earlier: command, later: command })
  outcome = Outcome { final_state, endings: [], replies: [] }
  @record(
    outcome,
    Example { schedule, events: [], overlaps: found },
    is_serial: false,
    scripts: proof_only([]),
  )
}

test "anomalies are listed by turns and then steps, however often or early they were seen" {
  var outcomes = Outcomes.new()
  outcomes.see("rare", [0, 1, 0, 1])
  for _ in 0..3 { outcomes.see("common", [0, 1, 1, 1, 0]) }
  for _ in 0..2 { outcomes.see("short", [0, 1, 0]) }
  expect outcomes.anomalies().map(found => found.outcome.final_state) == ["short", "common", "rare"]
}

test "of equally simple schedules, the first is kept" {
  var outcomes = Outcomes.new()
  outcomes.see("odd", [0, 1, 0, 1])
  outcomes.see("odd", [1, 0, 0, 1])
  outcomes.see("odd", [0, 1, 1, 0])
  expect outcomes.anomalies().map(found => found.sightings.simplest.schedule) == [[1, 0, 0, 1]]
}

test "fewer overlaps count for more than fewer turns, in what's kept and in the order" {
  var outcomes = Outcomes.new()
  outcomes.see("tangled", [0, 1, 0], 2)
  outcomes.see("odd", [0, 1, 1, 0], 3)
  outcomes.see("odd", [1, 0, 1, 0, 1], 1)
  outcomes.see("odd", [1, 0, 1], 2)
  expect outcomes.anomalies().map(found => found.sightings.simplest.schedule)
    == [[1, 0, 1, 0, 1], [0, 1, 0]]
}
