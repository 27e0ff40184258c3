test "a driver is hung once it has missed four heartbeats" {
  start = 1m
  var dog = Watchdog.new(1s, start)
  dog.note_beat(start + 3s)
  expect dog.deadline() == start + 7s
  expect dog.fault(start + 6999ms) is none
  expect dog.fault(start + 7s) == :silent
}

test "heartbeats don't excuse a missing acknowledgement" {
  start = 1m
  var dog = Watchdog.new(1s, start)
  dog.note_command(start + 1s)
  dog.note_beat(start + 4s)
  expect dog.deadline() == start + 5s
  expect dog.fault(start + 4999ms) is none
  expect dog.fault(start + 5s) == :unresponsive

  dog.note_ack()
  expect dog.fault(start + 5s) is none
}

test "acknowledgements don't excuse missing heartbeats" {
  start = 1m
  var dog = Watchdog.new(1s, start)
  dog.note_command(start + 3s)
  dog.note_ack()
  expect dog.fault(start + 4s) == :silent
}
