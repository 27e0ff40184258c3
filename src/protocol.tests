test "a message reads back as it was written" (message: Message) {
  expect parse_message(message.line()) == message
}

test "a command reads back as it was written" (command: Command) {
  expect parse_command(command.name) == command
}

test "the lines are as documented" {
  expect parse_message("beat") == :beat
  expect parse_message("ack stop 17") == :ack(Ack { command: :stop, counter: 17 })
}

test "a damaged line is no message" {
  line = each(
    "",
    "beat 1",
    "ack stop",
    "ack stop ",
    "ack stop -1",
    "ack stop 1 2",
    "ack halt 1",
    "ack stop 99999999999999999999",
  )
  expect parse_message(line) is none
}
