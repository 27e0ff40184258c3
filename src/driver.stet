// The driver of one pump. It takes commands on standard input, and answers on standard output.
import error
import io
import streams
import tasks
import ./protocol { Command, Message }

// Drives the pump until the input ends or the task is canceled. However that comes about, it then
// switches the pump off, since nobody is left to ask for that. `perform` carries out a command on
// the pump, and returns its stroke counter.
pub fn run<E>(heartbeat: Duration, perform: fn(Command) -> Size fails E) {
  serve(heartbeat, perform) catch e {
    if not tasks.is_canceled() {
      switch_off(perform)
      fail e
    }
  }

  switch_off(perform)
}

fn switch_off<E>(perform: fn(Command) -> Size fails E) { _ = as_cleanup(() => perform(:stop)) }

// Heartbeats come from the same loop that obeys commands, so a driver that's stuck sends none.
fn serve<E>(heartbeat: Duration, perform: fn(Command) -> Size fails E) {
  var lines = streams.LineReader.new_fail_fast(protocol.max_line_bytes)
  var beat_at = Clock.monotonic()
  while not tasks.is_canceled() {
    if Clock.monotonic() >= beat_at {
      send(:beat)
      beat_at = Clock.monotonic() + heartbeat
    }

    var chunk = match take tasks.limit_waits(beat_at - Clock.monotonic(), () => Stdin.read(4096)) {
      :ok(bytes) => bytes
      :timed_out | :canceled => continue
      :closed => return
      :failed(_) | :malformed => fail error.other("the commands can't be read")
    }

    while lines.next_from_buffer(edit chunk, false) { obey(lines.line(), perform) }
  }
}

fn obey<E>(line: [u8], perform: fn(Command) -> Size fails E) {
  command = protocol.parse_command(line) else fail error.other("that isn't a command")
  counter = perform(command)
  send(:ack(protocol.Ack { command, counter }))
}

fn send(message: Message) { io.write_stdout("{message.line()}\n") }
