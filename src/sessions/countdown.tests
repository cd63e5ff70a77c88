import /src/polling { sleep }

test "the time before a pause and after it is added up, and the pause is free" {
  var countdown = Countdown.start(10s)
  sleep(3s)
  countdown.pause()
  sleep(1h)
  expect countdown.left() == 7s
  countdown.resume()
  sleep(8s)
  expect countdown.left() == -1s
}

test "a restart gives the whole patience again, even during a pause" {
  var countdown = Countdown.start(10s)
  sleep(11s)
  if each(false, true) { countdown.pause() }
  countdown.restart()
  sleep(1s)
  expect countdown.left() == 9s
}
