// These tests have the supervisor's log read all the time, but slowly.
import sim
import server/scenarios { becomes_true, start_command, wait }
import ./main
import ./rig { demo, device, driver_of, events, events_of }

const warning = "warning: the log can't be written\n"
const pumps: List<Text> = ["acid", "hypo", "alum", "trim"]

// How long the log takes over each line.
port Pace {
  set(line_time: Duration)
  get() -> Duration
}

shared type Reader { line_time: Duration = 0s }

Reader is Pace {
  fn set(edit self, line_time: Duration) { @line_time = line_time }
  fn get(self) -> Duration { @line_time }
}

data PacedLog {}

PacedLog is Log {
  forward is_enabled, record

  fn line(self, line: LogLine) {
    if Pace.get() > 0s { sim.block_core(Pace.get()) }
    Log.line(line)
  }
}

with scenarios, Pace = Reader {}

// No pump of this plan gets near its target.
fn endless_demo() -> Text { demo.replace("00}", "00000}") }

fn with_paced_log(plan: Str, scene: fn()) {
  scenarios.run(
    () => {
      with Log = PacedLog {} { main.main() }
    },
    autostart: false,
    files: [("plant/skid.json", plan.bytes)],
    other_programs: _ => main.main(),
    scene,
  )
}

// After a signal, the runtime gives up on a line that has taken 5 s.
type LineMs = Int where 0 <= it <= 4900
type PauseMs = Int where 0 <= it <= 3000

test "however slow the log is, a signal stops every pump within 5 s, and any loss is reported" (
  line_ms: LineMs,
  pause_ms: PauseMs,
  is_after_quit: Bool,
) {
  set_time_limit(120s)
  with_paced_log(endless_demo(), () => {
    skid = start_command("run plant")
    wait(200ms)
    Pace.set(Duration.from_ms(line_ms))
    if is_after_quit { skid.type_text("quit\n") }
    wait(Duration.from_ms(pause_ms))
    skid.signal(each(:int, :term, :hup))

    expect skid.wait_for_exit(5s) == 1
    expect pumps.all(pump => device(pump).starts_with("off"))
    expect skid.stdout().count("stopped short") == 4

    // A whole log ends with the kill of each driver.
    is_whole = events(skid.stderr()).last_items(4) == pumps.map(pump => "{pump} kill")
    expect skid.stdout().starts_with(if is_whole { "pump " } else { warning })
  })
}

test "a log that keeps up loses nothing after a signal, however long the shutdown takes" {
  heartbeat_ms = each(250, 5000)
  plan = endless_demo().replace(`"pumps"`, "\"heartbeat_ms\": {heartbeat_ms}, \"pumps\"")
  with_paced_log(plan, () => {
    // The time that it took before the signal isn't held against it.
    Pace.set(20ms)
    skid = start_command("run plant")
    wait(5s)
    driver_of("acid", skid).signal(:stop)
    skid.signal(:term)

    expect skid.wait_for_exit(1m) == 1 and skid.stdout().starts_with("pump ")
    expect events_of("acid", skid.stderr()).last_items(6).join(", ")
      == "kill, exit, restart, command stop, ack stop, kill"
  })
}
