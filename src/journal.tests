// These tests read every field of the log that the whole program writes.
import exec { Script, ScriptStep }
import json
import server/scenarios { run_command, start_command, wait, write_file }
import ./plans { demo }
import ./rig { fake_next_driver, with_plant }

with scenarios

// This pump's entries, with all that they say apart from the time and the pid.
fn entries_of(pump: Str, log: Str) -> List<Text> {
  log.lines().filter_map(line => {
    entry = json.parse(line) catch e { panic("{line} isn't JSON: {e}") }
    if entry.at("pump").as_text() != pump { return none }
    fields = line.trim_prefix(`{`).trim_suffix(`}`).split(',')
    fields
      .filter(field => field.cut(':').0 is not `"time"` | `"pump"` | `"pid"`)
      .join(" ")
      .replace(`"`, "")
  })
}

test "an acknowledgement is logged with the pump's counter and the run's strokes" {
  with_plant(demo.with_target("trim", 200), () => {
    write_file("plant/pumps/trim/state", "off 40\n")
    expect entries_of("trim", run_command("run plant").stderr) == [
      "level:info msg:launch",
      "level:info msg:command command:stop",
      "level:info msg:ack command:stop counter:40 strokes:0",
      "level:info msg:command command:start",
      "level:info msg:ack command:start counter:40 strokes:0",
      "level:info msg:command command:stroke",
      "level:info msg:ack command:stroke counter:41 strokes:1",
      "level:info msg:command command:stroke",
      "level:info msg:ack command:stroke counter:42 strokes:2",
      "level:info msg:command command:stop",
      "level:info msg:ack command:stop counter:42 strokes:2",
      "level:info msg:kill reason:the supervisor is ending",
    ]
  })
}

test "each trace that goes is logged once, after the stroke that ends it" {
  var plan = plans.flushed.with_pump("water", pump => pump.flush_ul = 1001)
  plan.chemicals.push("acid")  // It's now listed twice.
  with_plant(plan, () => {
    entries = entries_of("water", run_command("run plant").stderr)
    expect entries.filter(
      entry => entry.contains("flushed") or entry.contains("ack command:stroke")
    )
      == [
        "level:info msg:ack command:stroke counter:1 strokes:1",
        "level:info msg:ack command:stroke counter:2 strokes:2",
        "level:info msg:flushed chemical:acid",
        "level:info msg:flushed chemical:hypochlorite",
        "level:info msg:flushed chemical:coagulant",
        "level:info msg:ack command:stroke counter:3 strokes:3",
        "level:info msg:ack command:stroke counter:4 strokes:4",
        "level:info msg:flushed chemical:acid",
      ]
  })
}

test "an acknowledgement that isn't believed is logged, with the kill and the restart" {
  line = each("ack stop 8", "ack stroke 8", "ack start 6", "ack start")
  with_plant(demo, () => {
    write_file("plant/pumps/trim/state", "off 7\n")
    steps: List<ScriptStep> = [
      :read_until("stop\n"),
      :stdout("ack stop 7\n"),
      :read_until("start\n"),
      :stdout("{line}\nack start 7\n"),
      :sleep(1h),
    ]
    fake_next_driver("trim", Script { steps })
    expect entries_of("trim", run_command("run plant").stderr)[3..11] == [
      "level:info msg:command command:start",
      "level:warn msg:ignored line:{line}",
      "level:warn msg:kill reason:it broke the protocol",
      "level:warn msg:ignored line:ack start 7",
      "level:warn msg:exit status:canceled",
      "level:warn msg:restart",
      "level:info msg:command command:stop",
      "level:info msg:ack command:stop counter:7 strokes:0",
    ]
  })
}

test "a pump is logged as parked once, after its stop and the kill of its driver" {
  pause = each(0ms, 1s)
  with_plant(demo, () => {
    skid = start_command("run plant")
    wait(pause)
    skid.type_text("park hypo\npark hypo\n")
    wait(100ms)
    skid.type_text("park hypo\n")
    skid.close_input()
    expect skid.wait_for_exit(1m) == 1
    expect entries_of("hypo", skid.stderr()) == [
      "level:info msg:launch",
      "level:info msg:command command:stop",
      "level:info msg:ack command:stop counter:0 strokes:0",
      "level:info msg:kill reason:its pump is parked",
      "level:info msg:parked",
    ]
  })
}

test "a pump that's never confirmed stopped is logged as an error" {
  with_plant(demo, () => {
    write_file("plant/pumps/trim/state", "ajar\n")
    skid = start_command("run plant")
    wait(1s)
    skid.type_text("quit\n")
    expect skid.wait_for_exit(1m) == 3
    expect entries_of("trim", skid.stderr()).has("level:error msg:unconfirmed")
  })
}

test "an acknowledgement is logged even after a line that's too long" {
  with_plant(demo, () => {
    write_file("plant/pumps/trim/state", "off 7\n")
    output = "ack stop 7\n{"x".repeat(300)}\nack start 7\n"
    fake_next_driver("trim", Script { steps: [:read_until("stop\n"), :stdout(output), :sleep(1h)] })
    entries = entries_of("trim", run_command("run plant").stderr)
    expect entries[2] == "level:info msg:ack command:stop counter:7 strokes:0"
    expect entries[3].starts_with("level:warn msg:ignored line:xxx")
    expect entries[4] == "level:warn msg:ignored line:ack start 7"
    expect entries[5] == "level:warn msg:kill reason:it broke the protocol"
  })
}
