import ./machine { machine, status }

test "a process's descendants are found, with their states"
    with Fs, Disk, FileInfo, FileControl = machine() {
  expect descendants_of(9).map(thread => thread.id) == [10, 11]
  expect descendants_of(19) == [Thread { process: 20, id: 20, state: :stopped, switches: (4, 2) }]
  expect has_stopped(20) and has_stopped(30) and not has_stopped(11)
}

expect parse_status(1, 1, status("D (disk sleep)")).state == :running
