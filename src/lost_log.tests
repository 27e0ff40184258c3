// These tests lose lines of the supervisor's log.
import exec { Script }
import server/scenarios { HostProcess, start_command, wait, write_file }
import ./losses { FailedLogWrites }
import ./main
import ./plans { rivals }
import ./rig { device, driver_of, events, fake_next_driver, log_warning, rivals_table, with_plant }

port Outage {
  // Has the log take so many more lines, and then refuse so many.
  begin(after_lines: Int, size: Int)
  loses_next() -> Bool
}

shared type Gap { first: Int = 0, size: Int = 0, tried: Int = 0, lost: Int = 0 }

Gap is Outage {
  fn begin(edit self, after_lines: Int, size: Int) {
    @first = @tried + after_lines
    @size = size
  }

  fn loses_next(edit self) -> Bool {
    is_lost = @first <= @tried < @first + @size
    @tried += 1
    if is_lost { @lost += 1 }
    is_lost
  }
}

Gap is FailedLogWrites {
  fn count(self) -> Int { @lost }
}

data LossyLog {}

LossyLog is Log {
  forward is_enabled, record

  fn line(self, line: LogLine) {
    if not Outage.loses_next() { Log.line(line) }
  }
}

with scenarios, Outage, FailedLogWrites = Gap {}

fn with_lossy_log(scene: fn()) {
  with_plant(
    rivals,
    program: () => {
      with Log = LossyLog {} { main.main() }
    },
    scene,
  )
}

const for_good = 1_000_000

// Each pump has a launch, five commands, their acknowledgements and a kill.
const lines_in_run = 24

test "whichever lines are lost, the rest are logged, the doses stand and there's one warning" {
  first = each(0..=lines_in_run)
  size = each(1, for_good)
  lost = min(size, lines_in_run - first)
  with_lossy_log(() => {
    Outage.begin(first, size)
    skid = start_command("run plant", piped_input: "")
    expect skid.wait_for_exit(1m) == if lost == 0 { 0 } else { 101 }
    expect skid.stdout() == if lost == 0 { rivals_table } else { log_warning + rivals_table }
    expect events(skid.stderr()).size == lines_in_run - lost
    expect device("acid") == "off 2" and device("hypo") == "off 2"
  })
}

// Starts a run, and waits until it has reached its targets.
fn start_idle_run() -> HostProcess {
  skid = start_command("run plant")
  wait(2s)
  skid
}

test "the warning comes at once, even in a shutdown that has to wait for a driver" {
  with_lossy_log(() => {
    skid = start_idle_run()
    driver_of("acid", skid).signal(:kill)
    wait(10ms)
    match each(0..3) {
      0 => {}
      1 => skid.type_text("quit\n")
      else => skid.signal(:term)
    }

    // The next line is the restart, 500 ms after the kill, and the new driver won't answer.
    fake_next_driver("acid", Script { steps: [:sleep(1h)] })
    Outage.begin(0, for_good)
    wait(480ms)
    expect skid.stdout() == ""
    wait(30ms)
    expect skid.stdout() == log_warning and skid.exit_code() is none

    skid.close_input()
    expect skid.wait_for_exit(1m) == 101 and skid.stdout() == log_warning + rivals_table
  })
}

test "a lost log doesn't hide a short dose, or a pump that may be on" {
  (state, exit_code) = each(("off 0", 1), ("ajar", 3))
  with_lossy_log(() => {
    write_file("plant/pumps/acid/state", state)
    Outage.begin(0, for_good)
    skid = start_command("run plant")
    wait(100ms)
    if each(false, true) { skid.signal(:term) } else { skid.type_text("quit\n") }
    expect skid.wait_for_exit(1m) == exit_code
    expect skid.stdout().starts_with(log_warning + "pump ")
  })
}

test "a warning that finds the output closed stops the skid" {
  with_lossy_log(() => {
    skid = start_command("run plant")
    skid.close_output()
    wait(100ms)
    expect device("acid") == "on 1"
    Outage.begin(0, 1)
    expect skid.wait_for_exit(1s) == 1
    expect device("acid") == "off 2" and device("hypo") == "off 0"
  })
}
