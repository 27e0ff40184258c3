// The line protocol between the supervisor and a driver.
//
// The supervisor sends one command at a time, as its name. The driver carries it out, and answers
// with "ack COMMAND COUNTER", where COUNTER is how many strokes the pump has made in its life. The
// driver also sends "beat" at a regular interval.

// `start` switches the pump on, `stroke` has it make one stroke, and `stop` switches it off.
pub type Command = start | stroke | stop

pub data Ack { command: Command, counter: Size }

// What a driver sends.
pub type Message = beat | ack(Ack)

// No line of the protocol comes near this.
pub const max_line_bytes = 256

pub fn parse_command(line: [u8]) -> Command? { Command.from_name(try line.utf8()) }

pub fn parse_message(line: [u8]) -> Message? {
  match line.split(' ').list() {
    ["beat"] => :beat
    ["ack", command, counter] => :ack(Ack {
      command: try parse_command(command),
      counter: try Size.of(try counter.parse_digits(10)),
    })
    else => none
  }
}

pub fn Message.line(self) -> Text {
  match self {
    :beat => "beat"
    :ack(ack) => "ack {ack.command.name} {ack.counter}"
  }
}
