import /src/procfs/calls { Call }

fn sleeper(id: Int, call: Call, wakes: Int) -> Sleeper {
  Sleeper { thread: Thread { process: id, id, state: :asleep, switches: (wakes, 0) }, call }
}

test "a nudge finds a reader only if it went back to its wait, and nothing else happened" {
  reading = Call.input(0, 0)
  before = [sleeper(10, reading, 1), sleeper(11, :other, 1)]
  expect only_readers_stirred(before, [sleeper(10, reading, 2), before[1]])
  expect not only_readers_stirred(before, before)
  expect not only_readers_stirred(before, [sleeper(10, reading, 2)])
  expect not only_readers_stirred(before, [sleeper(12, reading, 2), before[1]])
  expect not only_readers_stirred(before, [sleeper(10, :input(0, 3), 2), before[1]])
  expect not only_readers_stirred(before, [sleeper(10, reading, 2), sleeper(11, :other, 2)])
}
