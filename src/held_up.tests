// These tests leave the supervisor's log or its output unread, while its drivers run on.
import exec { Script, ScriptStep }
import net { Net }
import sim { Sim }
import tasks
import server/scenarios { start_command, wait }
import ./main
import ./plans { rivals }
import ./rig { device, driver_of, events, fake_next_driver, with_plant }

with scenarios

// The acid makes one stroke, and then stays on.
const endless_feed =
  rivals.with_target("acid", 500_000).with_stroke_ms("acid", 60_000).with_stroke_ms("hypo", 60_000)

type StallingLog { lines_before_stall: Int }

StallingLog is Log {
  forward is_enabled, record

  fn line(self, line: LogLine) {
    if Countdown.tick() == @lines_before_stall { sim.pause(Sim.caller(), 10s) }
    Log.line(line)
  }
}

type Counter { count: Int = 0 }

fn Counter.tick(edit self) -> Int { replace(edit @count, @count + 1) }

shared port Countdown = Counter { tick }

test "at whichever line the log stalls, only a hung driver is killed, and a quit stops every pump"
    with Countdown = Counter {} {
  lines_before_stall = each(0..24)
  with_plant(
    endless_feed,
    program: () => {
      with Log = StallingLog { lines_before_stall } { main.main() }
    },
    () => {
      fake_next_driver("hypo", Script { runnable: false })
      skid = start_command("run plant")
      wait(20s)
      expect device("acid") == "on 1"
      driver_of("acid", skid).signal(:stop)
      skid.type_text("quit\n")
      expect skid.wait_for_exit(20s) == 1 and device("acid") == "off 1"
      log = events(skid.stderr())
      expect log.size <= 24
        and log.filter(event => event.ends_with("restart")) == ["hypo restart", "acid restart"]
    },
  )
}

// What the supervisor writes to its drivers and to the operator, as calls in one order.
port Wire {
  note(text: Str)
}

data PipeTap {}
data OutputTap {}

PipeTap is Net {
  forward listen, listen_as, accept, connect, connect_public, read, write, write_pieces
  forward write_counted, read_some, peek, wait_for_any, wait_for_close, bytes_written
  forward unacked_bytes, peer_key, cancel_on_close, shutdown, cancel_holder, close, reset_on_close
  forward is_open, keep_open, attach_to_task

  fn write_some(self, pipe: net.Conn, bytes: [u8]) -> Net.write_some {
    Wire.note(bytes.utf8_lossy())
    Net.write_some(pipe, bytes)
  }
}

OutputTap is Stdout {
  forward write, flush

  fn write_unbuffered(self, data: [u8], more_ms: Int) -> Stdout.write_unbuffered {
    Wire.note(data.utf8_lossy())
    Stdout.write_unbuffered(data, more_ms)
  }
}

// A command is logged before it's written to its driver, so a stall lets the line arrive between.
test "at whichever line the log stalls, no start or stroke is written after the answer to park"
    with Countdown = Counter {} {
  lines_before_stall = each(0..12)
  with_plant(
    rivals.with_target("hypo", 0),
    program: () => {
      with Log = StallingLog { lines_before_stall }, Net = PipeTap {}, Stdout = OutputTap {} {
        main.main()
      }
    },
    () => {
      skid = start_command("run plant")
      wait(5s)
      skid.type_text("park acid\n")
      skid.close_input()
      exit_code = skid.wait_for_exit(1m)
      expect exit_code == if device("acid") == "off 2" { 0 } else { 1 }
      expect skid.stdout().contains(" 500  parked\n")

      written = Wire.note.calls.map(call => call.args.text)
      answer = written.find_where(text => text.starts_with("ok\n")) else panic("park is answered")
      expect not written[answer..].any(text => text is "start\n" | "stroke\n")
      log = events(skid.stderr())
      expect written.count(text => text == "stroke\n")
        == log.count(event => event == "acid command stroke")
    },
  )
}

// A log that takes one heartbeat over one of the acid's commands.
type SlowLog { commands_before_delay: Int }

SlowLog is Log {
  forward is_enabled, record

  fn line(self, line: LogLine) {
    is_command = "{line}".contains(`"msg":"command","pump":"acid"`)
    if is_command and Countdown.tick() == @commands_before_delay { sim.block_core(250ms) }
    Log.line(line)
  }
}

test "the time that the log takes over a command isn't taken from its driver"
    with Countdown = Counter {} {
  dialogue = [("stop", 0), ("start", 0), ("stroke", 1), ("stroke", 2), ("stop", 2)]
  commands_before_delay = each(0..dialogue.size)

  // It beats on, and acknowledges each command three and a half heartbeats after it gets it.
  var steps = List<ScriptStep>()
  for (command, counter) in dialogue {
    steps.push(:read_until("{command}\n"))
    for _ in 0..7 { steps.extend([:stdout("beat\n"), :sleep(125ms)]) }
    steps.push(:stdout("ack {command} {counter}\nbeat\n"))
  }

  steps.push(:read_to_end)
  with_plant(
    rivals,
    program: () => {
      with Log = SlowLog { commands_before_delay } { main.main() }
    },
    () => {
      fake_next_driver("acid", Script { steps })
      skid = start_command("run plant", piped_input: "")
      expect skid.wait_for_exit(1m) == 0 and Countdown.tick() == dialogue.size
      expect not skid.stderr().contains("restart")
    },
  )
}

// An output whose reader takes nothing before this time.
type LateReader { reads_from: MonotonicTime }

LateReader is Stdout {
  forward write, flush

  fn write_unbuffered(self, data: [u8], more_ms: Int) -> Stdout.write_unbuffered {
    delay = @reads_from - Clock.monotonic()
    if delay > 0s and tasks.sleep(delay) is not :woke { return :canceled }
    Stdout.write_unbuffered(data, more_ms)
  }
}

fn with_late_reader(scene: fn()) {
  with_plant(
    endless_feed,
    program: () => {
      with Stdout = LateReader { reads_from: Clock.monotonic() + 1m } { main.main() }
    },
    scene,
  )
}

table Typed | line: Str       | reply_lines: Int {
  status    | "status"        | 3
  target    | "target hypo 0" | 1
  mistake   | "dance"         | 1
}

type Session = List<Typed> where it.size <= 8

test "whatever is typed while the output isn't read, the skid is supervised and no reply is lost" (
  session: Session,
) {
  with_late_reader(() => {
    skid = start_command("run plant")
    wait(500ms)
    for typed in session { skid.type_text("{typed.line}\n") }
    hung = driver_of("acid", skid)
    hung.signal(:stop)
    expect hung.wait_for_exit(1100ms) == 137
    wait(1s)
    expect device("acid") == "on 1"
    skid.type_text("quit\n")
    wait(100ms)
    expect device("acid") == "off 1" and skid.stdout() == ""

    expect skid.wait_for_exit(1m) == 1
    expect skid.stdout().lines().size == session.sum(typed => typed.reply_lines) + 3
  })
}

test "past a mebibyte of unread replies the input waits, and the skid is still supervised" {
  with_late_reader(() => {
    skid = start_command("run plant")
    wait(500ms)
    skid.type_text("{"status\n".repeat(7000)}quit\n")
    wait(10s)
    expect device("acid") == "on 1"
    hung = driver_of("acid", skid)
    hung.signal(:stop)
    expect hung.wait_for_exit(1100ms) == 137

    expect skid.wait_for_exit(1m) == 1 and device("acid") == "off 1"
    expect skid.stdout().lines().size == 7001 * 3
  })
}
