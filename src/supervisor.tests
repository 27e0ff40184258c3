import exec { Script, ScriptStep }
import server/scenarios { CommandResult, run_command, start_command, wait, write_file }
import ./plans { demo, rivals }
import ./rig {
  demo_devices, demo_pumps, device, driver_of, events, events_of, fake_next_driver, with_plant,
}

with scenarios

test "every pump doses the whole strokes that fit its target, and is left off" {
  with_plant(demo, () => {
    expect run_command("run plant").exit_code == 0
    expect demo_devices() == ["off 20", "off 10", "off 12", "off 15"]
  })
}

test "the log has every command and acknowledgement" {
  with_plant(demo.with_target("trim", 200), () => {
    expect events_of("trim", run_command("run plant").stderr).join(", ")
      == "launch, command stop, ack stop, command start, ack start, command stroke, ack stroke, "
        + "command stroke, ack stroke, command stop, ack stop, kill"
  })
}

test "compatible feeds run together, each at its own pace" {
  with_plant(demo, () => {
    _ = start_command("run plant", piped_input: "")
    wait(1280ms)  // The first strokes come after about 70 ms, and each takes 16 ms.
    expect demo_devices() == ["on 11", "off 0", "on 6", "on 11"]
  })
}

test "a pump that an earlier run left on is stopped before a conflicting feed starts" {
  with_plant(demo, () => {
    write_file("plant/pumps/hypo/state", "on 100\n")
    log = events(run_command("run plant").stderr)
    expect log.find("hypo ack stop") is some(stop)
      and log.find("acid command start") is some(start)
      and stop < start
    expect device("hypo") == "off 110"
  })
}

test "a driver that exits or can't start is restarted" {
  with_plant(demo, () => {
    fake_next_driver("acid", each(Script { code: 1 }, Script { runnable: false }))
    run = run_command("run plant")
    expect run.exit_code == 0 and device("acid") == "off 20"
    expect events_of("acid", run.stderr)
      .join(", ")
      .contains("exit, restart, command stop, ack stop")
  })
}

test "a driver that breaks the protocol is killed and restarted" {
  line = each("hello", "ack start 0", "x".repeat(1000))
  with_plant(demo, () => {
    fake_next_driver("acid", Script { steps: [:stdout("{line}\n"), :sleep(1h)] })
    run = run_command("run plant")
    expect run.exit_code == 0 and device("acid") == "off 20"
    expect events_of("acid", run.stderr).join(", ").contains("kill, exit, restart")
  })
}

test "a driver that hangs in a feed is replaced, and the dose is still exact" {
  with_plant(demo, () => {
    skid = start_command("run plant", piped_input: "")
    wait(580ms)
    hung = driver_of("acid", skid)
    hung.signal(:stop)

    // Its last heartbeat was at about 520 ms.
    wait(900ms)
    expect hung.exit_code() is none
    wait(70ms)
    expect hung.exit_code() == 137 and skid.stderr().contains("it missed its heartbeats")
    expect device("acid") == "on 5" and device("hypo") == "off 0" and device("alum") == "on 7"

    expect skid.wait_for_exit(1m) == 0
    expect device("acid") == "off 20" and device("hypo") == "off 10"
    expect events_of("acid", skid.stderr())
      .join(", ")
      .contains("command stroke, kill, exit, restart, command stop, ack stop, command start")
  })
}

test "a feed pauses while the driver of an idle pump that clashes with it restarts" {
  with_plant(demo, () => {
    skid = start_command("run plant", piped_input: "")
    wait(100ms)
    driver_of("hypo", skid).signal(:stop)
    wait(1200ms)
    expect device("acid").starts_with("off") and device("alum").starts_with("on")
    expect skid.wait_for_exit(1m) == 0
    expect device("acid") == "off 20" and device("hypo") == "off 10"
  })
}

test "a driver that beats but doesn't answer is killed" {
  with_plant(demo, () => {
    steps =
      List.filled(100, [ScriptStep.stdout("beat\n"), :sleep(250ms)]).flat_map(pair => copy pair[..])
    fake_next_driver("acid", Script { steps })
    run = run_command("run plant")
    expect run.stderr.contains("it didn't acknowledge a command")
    expect run.exit_code == 0 and device("acid") == "off 20"
  })
}

test "whichever driver beats on and leaves a command unanswered is replaced, and its rival feeds" {
  pump = each("acid", "hypo")
  dialogue = [("stop", 0), ("start", 0), ("stroke", 1), ("stroke", 2), ("stop", 2)]
  answered = each(0..dialogue.size)
  var steps = List<ScriptStep>()
  for (command, counter) in dialogue[..answered] {
    steps.extend([:read_until("{command}\n"), :stdout("ack {command} {counter}\n")])
  }

  for _ in 0..100 { steps.extend([:stdout("beat\n"), :sleep(250ms)]) }
  with_plant(rivals, () => {
    // The pump has made the strokes that the script reports.
    strokes = dialogue[..answered].count(((command, _)) => command == "stroke")
    write_file("plant/pumps/{pump}/state", "on {strokes}\n")
    fake_next_driver(pump, Script { steps })
    skid = start_command("run plant", piped_input: "")
    while events_of(pump, skid.stderr()).size < 2 + answered * 2 { wait(5ms) }
    wait(980ms)
    expect not skid.stderr().contains("kill")
    wait(40ms)
    expect skid.stderr().contains("\"pump\":\"{pump}\",\"reason\":\"it didn't acknowledge")

    expect skid.wait_for_exit(5s) == 0 and device("acid") == "off 2" and device("hypo") == "off 2"
    expect events_of(pump, skid.stderr()).join(", ").contains("kill, exit, restart, command stop")
  })
}

test "drivers aren't blamed for a pause of the supervisor's" {
  with_plant(demo, () => {
    skid = start_command("run plant", piped_input: "")
    wait(500ms)
    skid.signal(:stop)
    wait(10s)
    skid.signal(:cont)
    expect skid.wait_for_exit(1m) == 0
    expect not skid.stderr().contains("restart")
  })
}

test "a bad plan starts nothing" {
  with_plant(demo.with_pump("trim", pump => pump.header = "out"), () => {
    expect run_command("run plant") == CommandResult {
      exit_code: 2,
      stderr: "skid: skid.json: \"out\" isn't listed in headers\n",
    }

    expect run_command("run nowhere").exit_code == 2
    expect Exec.calls.is_empty()
  })
}

test "a skid has one supervisor at a time" {
  with_plant(demo, () => {
    _ = start_command("run plant", piped_input: "")
    wait(1s)
    expect run_command("run plant")
      == CommandResult { exit_code: 2, stderr: "skid: another supervisor is running this skid\n" }
  })
}

test "a stop that's acknowledged after its driver was killed isn't believed" {
  with_plant(demo, () => {
    steps: List<ScriptStep> = [:read_until("stop\n"), :stdout("hello\nack stop 7\n"), :sleep(1h)]
    fake_next_driver("hypo", Script { steps })
    run = run_command("run plant")
    expect run.exit_code == 0 and device("hypo") == "off 10"
    expect events_of("hypo", run.stderr)
      .join(", ")
      .starts_with("launch, command stop, ignored, kill, ignored, exit, restart, command stop, ack")

    log = events(run.stderr)
    expect log.find("hypo restart") is some(restart)
      and log.find("acid command start") is some(start)
      and restart < start
  })
}

test "a driver that never ends its line is killed at once" {
  with_plant(demo, () => {
    steps: List<ScriptStep> = [:read_until("stop\n"), :stdout("x".repeat(1000)), :sleep(1h)]
    fake_next_driver("acid", Script { steps })
    skid = start_command("run plant", piped_input: "")
    wait(100ms)
    expect events_of("acid", skid.stderr()) == ["launch", "command stop", "ignored", "kill", "exit"]
    expect skid.wait_for_exit(1m) == 0 and device("acid") == "off 20"
  })
}

// Watches the pump itself until its counter reaches this number.
fn wait_for_stroke(pump: Str, counter: Int) -> MonotonicTime {
  for _ in 0..10_000 {
    if device(pump).ends_with(" {counter}") { return Clock.monotonic() }
    wait(1ms)
  }

  panic("{pump} never made stroke {counter}")
}

test "strokes keep their distance when a driver is late, hangs or dies" {
  with_plant(demo.with_stroke_ms("acid", 3000), () => {
    skid = start_command("run plant", piped_input: "")
    first = wait_for_stroke("acid", 1)

    // Before the acknowledgement, after it, or near the next command.
    wait(each(0ms, 100ms, 2900ms))
    driver = driver_of("acid", skid)
    match each(0..3) {
      0 => driver.signal(:kill)
      1 => driver.signal(:stop)
      else => {
        driver.signal(:stop)
        wait(500ms)
        driver.signal(:cont)
      }
    }

    second = wait_for_stroke("acid", 2)
    third = wait_for_stroke("acid", 3)
    expect 3s <= second - first < 5s
    expect 3s <= third - second < 3050ms
  })
}

test "a driver that answers but doesn't beat is killed" {
  with_plant(demo, () => {
    var steps: List<ScriptStep> = [:read_until("stop\n"), :stdout("ack stop 0\n")]
    steps.extend([:read_until("start\n"), :stdout("ack start 0\n")])
    for counter in 1..=20 {
      steps.extend([:read_until("stroke\n"), :stdout("ack stroke {counter}\n")])
    }

    fake_next_driver("acid", Script { steps })
    skid = start_command("run plant", piped_input: "")
    wait(950ms)
    expect events_of("acid", skid.stderr()).count(event => event == "ack stroke") == 9
    expect not skid.stderr().contains("kill")
    wait(100ms)
    expect skid.stderr().contains(`"msg":"kill","pump":"acid","reason":"it missed its heartbeats"`)
  })
}

test "the plan's heartbeat sets both how often a driver beats and how long it may be silent" {
  heartbeat = each(40ms, 2s)
  with_plant(demo.with_heartbeat(heartbeat), () => {
    skid = start_command("run plant")
    wait(10s)
    expect not skid.stderr().contains("kill")

    // Its last heartbeat was at most one interval ago.
    hung = driver_of("acid", skid)
    hung.signal(:stop)
    expect hung.wait_for_exit(heartbeat * 3 - 5ms) is none
    expect hung.wait_for_exit(heartbeat + 30ms) == 137
  })
}

type Microseconds = Int where 0 <= it <= 3000
type NameSize = Int where 1 <= it <= 400

test "a plan is either refused or has drivers that can start" (
  heartbeat: Microseconds,
  name_size: NameSize,
) {
  plan = demo.with_pump("trim", pump => pump.name = "t".repeat(name_size))
  with_plant(plan.with_heartbeat(1us * heartbeat), () => {
    skid = start_command("run plant")
    wait(50ms)
    expect not skid.stderr().contains("complaint")
    expect skid.exit_code() == 2 or skid.stderr().contains("launch")
  })
}

test "hung drivers are killed on time even if none is left to wake the supervisor" {
  with_plant(demo, () => {
    skid = start_command("run plant")
    wait(10s)
    hung = demo_pumps.map(pump => driver_of(pump, skid))
    for driver in hung { driver.signal(:stop) }
    wait(745ms)
    expect hung.all(driver => driver.exit_code() is none)
    wait(290ms)
    expect hung.all(driver => driver.exit_code() == 137)
  })
}
