// These tests run the real driver on a simulated machine, and play the supervisor.
import server/scenarios { CommandResult, read_file, run_command, start_command, wait, write_file }
import ./main

with scenarios

fn with_pump(state: Str, scene: fn()) {
  scenarios.run(main.main, autostart: false, files: [("pump/state", state.bytes)], scene)
}

test "each command is acknowledged with the pump's counter" {
  with_pump("off 7\n", () => {
    expect run_command("driver pump", input: "start\nstroke\nstroke\nstop\n")
      == CommandResult { stdout: "beat\nack start 7\nack stroke 8\nack stroke 9\nack stop 9\n" }
    expect read_file("pump/state") == "off 9\n"
  })
}

test "a new pump is off, and has made no strokes" {
  with_pump("", () => {
    expect run_command("driver other", input: "stop\n").stdout == "beat\nack stop 0\n"
  })
}

test "an idle driver sends heartbeats" {
  with_pump("off 0\n", () => {
    process = start_command("driver pump --heartbeat 1s")
    wait(3500ms)
    expect process.stdout() == "beat\n".repeat(4)
  })
}

test "a driver that loses its supervisor switches the pump off" {
  with_pump("off 0\n", () => {
    process = start_command("driver pump")
    process.type_text("start\n")
    wait(1s)
    expect read_file("pump/state") == "on 0\n"
    match each(0..3) {
      0 => process.close_input()
      1 => process.close_output()
      else => process.signal(:hup)
    }

    expect process.wait_for_exit(1s) is not none
    expect read_file("pump/state") == "off 0\n"
  })
}

test "a pump has one driver at a time, and stays on when that one is killed" {
  with_pump("off 0\n", () => {
    first = start_command("driver pump")
    first.type_text("start\n")
    wait(1s)
    second = run_command("driver pump", input: "stop\n")
    expect second.exit_code == 1 and second.stdout == ""

    first.signal(:kill)
    wait(1s)
    expect read_file("pump/state") == "on 0\n"
    expect run_command("driver pump", input: "stop\n").stdout == "beat\nack stop 0\n"
  })
}

test "what can't be done isn't acknowledged" {
  with_pump("off 3\n", () => {
    refused = run_command("driver pump", input: each("stroke\n", "dance\n"))
    expect refused.exit_code == 1 and refused.stdout == "beat\n"
    expect read_file("pump/state") == "off 3\n"

    write_file("pump/state", "ajar 3\n")
    damaged = run_command("driver pump", input: "stop\n")
    expect damaged.exit_code == 1 and damaged.stdout == "beat\n"
  })
}

test "a pump that was left on fails its check, until a driver has come and gone" {
  with_pump("on 7\n", () => {
    expect run_command("check pump") == CommandResult { exit_code: 1 }
    expect run_command("driver pump --heartbeat 60s", input: "stroke\nstroke\n")
      == CommandResult { stdout: "beat\nack stroke 8\nack stroke 9\n" }
    expect run_command("check pump") == CommandResult {}
  })
}

test "a driver obeys nothing after a stroke that can't be made" {
  with_pump("off 3\n", () => {
    run = run_command("driver pump --heartbeat 60s", input: "start\nstroke\nstop\nstroke\nstart\n")
    expect run.exit_code == 1 and run.stdout == "beat\nack start 3\nack stroke 4\nack stop 4\n"
  })
}
