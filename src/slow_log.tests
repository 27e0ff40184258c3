// These tests have the supervisor's log read all the time, but slowly.
import exec { Script, ScriptStep }
import net { Net }
import sim
import server/scenarios { HostProcess, start_command, wait }
import ./main
import ./plans { PumpEntry, TestPlan, demo, dosing, flushed }
import ./rig {
  demo_pumps, device, driver_of, events, events_of, fake_next_driver, log_warning, with_plant,
}

// How long the log takes over each line.
port Pace {
  set(line_time: Duration)
  get() -> Duration
}

shared type Reader { line_time: Duration = 0s }

Reader is Pace {
  fn set(edit self, line_time: Duration) { @line_time = line_time }
  fn get(self) -> Duration { @line_time }
}

data PacedLog {}

PacedLog is Log {
  forward is_enabled, record

  fn line(self, line: LogLine) {
    if Pace.get() > 0s { sim.block_core(Pace.get()) }
    Log.line(line)
  }
}

with scenarios, Pace = Reader {}

// No pump of this plan gets near its target.
fn endless_demo() -> TestPlan {
  var plan = demo
  for edit pump in plan.pumps {
    pump.target_ul = pump.target_ul.map(target_ul => target_ul * 1000)
  }

  plan
}

fn with_paced_log(plan: TestPlan, scene: fn()) {
  with_plant(
    plan,
    program: () => {
      with Log = PacedLog {} { main.main() }
    },
    scene,
  )
}

// After a signal, the runtime gives up on a line that has taken 5 s.
type LineMs = Int where 0 <= it <= 4900
type PauseMs = Int where 0 <= it <= 3000

test "however slow the log is, a signal stops every pump within 5 s, and any loss is reported" (
  line_ms: LineMs,
  pause_ms: PauseMs,
  is_after_quit: Bool,
) {
  set_time_limit(120s)
  with_paced_log(endless_demo(), () => {
    skid = start_command("run plant")
    wait(200ms)
    Pace.set(Duration.from_ms(line_ms))
    if is_after_quit { skid.type_text("quit\n") }
    wait(Duration.from_ms(pause_ms))
    skid.signal(each(:int, :term, :hup))

    expect skid.wait_for_exit(5s) == 1
    expect demo_pumps.all(pump => device(pump).starts_with("off"))
    expect skid.stdout().count("stopped short") == 4

    // A whole log ends with the kill of each driver.
    is_whole = events(skid.stderr()).last_items(4) == demo_pumps.map(pump => "{pump} kill")
    expect skid.stdout().starts_with(if is_whole { "pump " } else { log_warning })
  })
}

test "the log's time runs out even if the signal has already canceled the round that's logging" {
  with_paced_log(endless_demo(), () => {
    skid = start_command("run plant")
    wait(200ms)
    Pace.set(1649ms)
    wait(69ms)
    skid.signal(:int)
    expect skid.wait_for_exit(2s) == 1 and skid.stdout().starts_with(log_warning)
  })
}

test "a log that keeps up loses nothing after a signal, however long the shutdown takes" {
  with_paced_log(endless_demo().with_heartbeat(each(250ms, 5s)), () => {
    // The time that it took before the signal isn't held against it.
    Pace.set(20ms)
    skid = start_command("run plant")
    wait(5s)
    driver_of("acid", skid).signal(:stop)
    skid.signal(:term)

    expect skid.wait_for_exit(1m) == 1 and skid.stdout().starts_with("pump ")
    expect events_of("acid", skid.stderr()).last_items(6).join(", ")
      == "kill, exit, restart, command stop, ack stop, kill"
  })
}

// What a signal finds under way in a run that has reached its targets.
type UnderWay = nothing | quitting | finishing | restart | parking | last_flush_stroke

// All that the log is owed from then on. Between them, these have each kind of entry that a
// shutdown can log on its way to exit code 0.
fn UnderWay.entries(self) -> List<Text> {
  match self {
    :nothing | :quitting | :finishing => ["acid kill", "hypo kill", "water kill"]
    :restart => [
      "water restart",
      "water command stop",
      "water complaint",
      "water ignored",
      "water kill",
      "water exit",
      "water restart",
      "water command stop",
      "water ack stop",
      "acid kill",
      "hypo kill",
      "water kill",
    ]
    :parking => [
      "acid restart",
      "acid command stop",
      "acid ack stop",
      "acid kill",
      "acid parked",
      "hypo kill",
      "water kill",
    ]
    :last_flush_stroke => [
      "water ack stroke",
      "water flushed",
      "water command stop",
      "water ack stop",
      "acid kill",
      "hypo kill",
      "water kill",
    ]
  }
}

// Brings the run to just before the first of those entries.
fn UnderWay.prepare(self, skid: HostProcess) {
  match self {
    :nothing | :quitting | :finishing => {}
    :restart => {
      steps: List<ScriptStep> = [
        :read_until("stop\n"),
        :stderr("jammed\n"),
        :sleep(10ms),
        :stdout("what?\n"),
        :sleep(1h),
      ]
      fake_next_driver("water", Script { steps })
      driver_of("water", skid).signal(:kill)
    }
    :parking => {
      driver_of("acid", skid).signal(:kill)
      wait(10ms)
      skid.type_text("park acid\n")
    }
    :last_flush_stroke => {
      // This is the run's third flush of three strokes, so the ninth is its last.
      skid.type_text("flush inlet\n")
      while not skid.stderr().contains(`"strokes":8`) { wait(10ms) }
      driver_of("water", skid).signal(:stop)
    }
  }

  wait(200ms)
}

test "wherever the log's time runs out after a signal, a run exits with 0 just if its log is whole" {
  set_time_limit(120s)
  under_way = each(UnderWay.all)
  owed = under_way.entries()
  lines_in_time = each(1..=owed.size)
  with_paced_log(flushed, () => {
    skid = start_command("run plant")
    wait(5s)
    under_way.prepare(skid)
    (printed, logged) = (skid.stdout(), skid.stderr())

    Pace.set(1s / lines_in_time + 1ms)
    if under_way is :quitting { skid.type_text("quit\n") }
    if under_way is :finishing { skid.close_input() }
    wait(10ms)
    skid.signal(each(:int, :term, :hup))
    if under_way is :last_flush_stroke { driver_of("water", skid).signal(:cont) }

    is_whole = lines_in_time == owed.size
    expect skid.wait_for_exit(1m) == if is_whole { 0 } else { 101 }
    expect events(skid.stderr()[logged.size..]) == owed[..lines_in_time]
    expect skid.stdout()[printed.size..]
      .starts_with(if is_whole { "pump " } else { log_warning + "pump " })
  })
}

// A real wait reads only a few dozen pipes, in the order that they became ready, where a simulated
// one reads them all. This lets only so many be read at one instant.
type Turns {
  batch_size: Int,
  ready: List<net.ConnKey> = [],
  batch: List<net.ConnKey> = [],
  batch_at: MonotonicTime? = none,
}

fn Turns.may_read(edit self, pipe: net.ConnKey, now: MonotonicTime) -> Bool {
  if @batch_at != now { @batch.clear() }
  @batch_at = now
  if not @batch.has(pipe) { @ready.push_unique(pipe) }
  while @batch.size < @batch_size and not @ready.is_empty() { @batch.push(@ready.remove(0)) }
  @batch.has(pipe)
}

shared port Batches = Turns { may_read }

data BatchedPipes {}

BatchedPipes is Net {
  forward listen, listen_as, accept, connect, connect_public, read, write, write_pieces, write_some
  forward write_counted, peek, wait_for_any, wait_for_close, bytes_written, unacked_bytes, peer_key
  forward cancel_on_close, shutdown, cancel_holder, close, reset_on_close, is_open, keep_open
  forward attach_to_task

  fn read_some(self, pipe: net.Conn, edit into: List<u8>, max_bytes: Int) -> Net.read_some {
    if Net.peek(pipe) is :has_input and not Batches.may_read(pipe.id().key(), Clock.monotonic()) {
      return :ok(0)
    }

    Net.read_some(pipe, edit into, max_bytes)
  }
}

const crowd = 12

// So many pumps, named p0 and up, with two strokes each to make.
fn crowded_plan() -> TestPlan {
  TestPlan {
    headers: ["h"],
    chemicals: ["c"],
    pumps: List.filled_by(crowd, number => PumpEntry {
      ..dosing("p{number}", "c", "h", 1, 2),
      stroke_ms: 100,
    }),
  }
}

type BatchSize = Int where 1 <= it <= 4
type SlowLineMs = Int where 0 <= it <= 1000
type LineCount = Int where 0 <= it <= 100
type Ending = finish | quit

test "however slow the log is, and however few drivers a wait reads, just the hung one is replaced" (
  line_ms: SlowLineMs,
  batch_size: BatchSize,
  lines_before: LineCount,
  has_hang: Bool,
  ending: Ending,
) {
  set_time_limit(120s)
  with Batches = Turns { batch_size } {
    with_plant(
      crowded_plan(),
      program: () => {
        with Log = PacedLog {}, Net = BatchedPipes {} { main.main() }
      },
      () => {
        Pace.set(Duration.from_ms(line_ms))
        skid = start_command("run plant")

        // This is after the launches, and before the run has done all that it has to.
        while skid.stderr().count("\n") < crowd + lines_before { wait(Pace.get() + 5ms) }
        if has_hang { driver_of("p7", skid).signal(:stop) }
        if ending is :quit { skid.type_text("quit\n") }
        skid.close_input()
        exit_code = skid.wait_for_exit(1h)

        devices = List.filled_by(crowd, number => device("p{number}"))
        expect devices.all(state => state.starts_with("off"))
        expect exit_code == if devices.all(state => state == "off 2") { 0 } else { 1 }
        expect ending is :quit or exit_code == 0

        // An idle pump needs no driver to end the run, so the hung one may be left until then.
        blamed = events(skid.stderr()).filter(event => event.ends_with("exit"))
        expect blamed.is_empty() or (has_hang and blamed == ["p7 exit"])
      },
    )
  }
}
