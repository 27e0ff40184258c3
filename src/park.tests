// These tests run the whole program, and park its pumps.
import exec { Script, ScriptStep }
import server/scenarios { HostProcess, run_command, start_command, wait, write_file }
import ./plans { demo, flushed, longer_rivals, rivals }
import ./rig { demo_devices, device, driver_of, events_of, fake_next_driver, with_plant }

with scenarios

test "a run doesn't wait for a parked pump, and the next run uses it as usual" {
  with_plant(longer_rivals, () => {
    run = run_command("run plant", input: "park hypo\n")
    expect run.exit_code == 1 and run.stdout == """
      ok
      pump  header  chemical      strokes  dosed_ul  target_ul  state
      acid  inlet   acid                5      1250       1250  done
      hypo  inlet   hypochlorite        0         0        800  parked

      """

    next = run_command("run plant")
    expect next.exit_code == 0 and next.stdout == """
      pump  header  chemical      strokes  dosed_ul  target_ul  state
      acid  inlet   acid                5      1250       1250  done
      hypo  inlet   hypochlorite        2       800        800  done

      """
  })
}

test "a parked pump is short only if a whole stroke would have fitted in its target" {
  (target_ul, exit_code) = each((399, 0), (400, 1))
  with_plant(longer_rivals, () => {
    run = run_command("run plant", input: "target hypo {target_ul}\npark hypo\n")
    expect run.exit_code == exit_code and run.stdout == """
      ok
      ok
      pump  header  chemical      strokes  dosed_ul  target_ul  state
      acid  inlet   acid                5      1250       1250  done
      hypo  inlet   hypochlorite        0         0        {target_ul}  parked

      """
  })
}

test "no flush is run for a parked pump, and parking it again adds nothing" {
  with_plant(flushed, () => {
    run = run_command("run plant", input: "park hypo\npark hypo\n")
    expect run.exit_code == 1 and run.stdout == """
      ok
      ok
      pump   header  chemical      strokes  dosed_ul  target_ul  state
      acid   inlet   acid                2       500        500  done
      hypo   inlet   hypochlorite        0         0        800  parked
      water  inlet   water               3      3000          -  standing by

      """
  })
}

test "a parked pump holds up no other pump, and no typed flush" {
  with_plant(flushed, () => {
    run = run_command("run plant", input: "flush inlet\npark acid\n")
    expect run.exit_code == 1 and run.stdout == """
      ok
      ok
      pump   header  chemical      strokes  dosed_ul  target_ul  state
      acid   inlet   acid                0         0        500  parked
      hypo   inlet   hypochlorite        2       800        800  done
      water  inlet   water               6      6000          -  standing by

      """
  })
}

test "only a dosing pump can be parked, and it then takes no target" {
  with_plant(flushed.with_target("hypo", 0), () => {
    input = "park water\npark inlet\npark\npark hypo\ntarget hypo 800\ntarget hypo lots\n"
    run = run_command("run plant", input: input)
    expect run.exit_code == 0 and run.stdout == """
      error: a flush pump can't be parked
      error: there's no such pump
      error: the commands are: target PUMP MICROLITRES, flush HEADER, park PUMP, status, quit
      ok
      error: that pump is parked
      error: that pump is parked
      pump   header  chemical      strokes  dosed_ul  target_ul  state
      acid   inlet   acid                2       500        500  done
      hypo   inlet   hypochlorite        0         0          0  parked
      water  inlet   water               3      3000          -  standing by

      """
  })
}

// Asks for the status, and returns this pump's row with single spaces.
fn row_of(pump: Str, skid: HostProcess) -> Text {
  skid.type_text("status\n")
  wait(20ms)
  row = skid.stdout().lines().last_where(line => line.starts_with("{pump} "))
  (row else panic("{pump} has no row")).words().list().join(" ")
}

test "a pump that's parked in its feed is left off and free, while the others dose on" {
  with_plant(demo, () => {
    skid = start_command("run plant")
    wait(580ms)
    driver = driver_of("acid", skid)
    skid.type_text("park acid\n")
    expect driver.wait_for_exit(50ms) == 137 and device("acid") == "off 5"
    expect row_of("acid", skid) == "acid inlet acid 5 1250 5000 parked"
    expect run_command("driver plant/pumps/acid").exit_code == 0

    wait(10s)
    skid.close_input()
    expect skid.wait_for_exit(50ms) == 1
    expect demo_devices() == ["off 5", "off 10", "off 12", "off 15"]
    expect events_of("acid", skid.stderr()).last_items(4).join(", ")
      == "command stop, ack stop, kill, parked"
  })
}

test "parking an idle pump doesn't pause its rival, or leave a trace" {
  with_plant(flushed.with_target("acid", 5000), () => {
    skid = start_command("run plant")
    wait(1s)
    skid.type_text("park hypo\n")
    skid.close_input()
    expect skid.wait_for_exit(1m) == 1 and device("acid") == "off 20" and device("water") == "off 3"
    expect events_of("acid", skid.stderr()).count(event => event == "command start") == 1
  })
}

test "what a parked pump has fed is flushed for a rival or a typed flush, and not otherwise" {
  (line, water) = each(("", "off 6"), ("park hypo", "off 3"), ("park hypo\nflush inlet", "off 6"))
  with_plant(flushed.with_target("acid", 5000), () => {
    skid = start_command("run plant")
    wait(1s)
    expect device("acid").starts_with("on")
    skid.type_text("park acid\n{line}\n")
    skid.close_input()
    expect skid.wait_for_exit(1m) == 1 and device("water") == water
  })
}

test "a pump that's parked with a hung or dead driver gets a fresh one, only to be stopped" {
  with_plant(demo, () => {
    skid = start_command("run plant")
    wait(580ms)
    driver_of("acid", skid).signal(each(:stop, :kill))
    wait(10ms)
    skid.type_text("park acid\n")
    wait(400ms)
    expect skid.stdout() == "ok\n" and device("acid") == "on 5" and device("hypo") == "off 0"
    expect row_of("acid", skid).ends_with("counts as feeding")
    expect not skid.stderr().contains("parked")

    // A shutdown finishes the parking too.
    (line, hypo) = each(("", "off 10"), ("quit", "off 0"))
    skid.type_text("{line}\n")
    skid.close_input()
    expect skid.wait_for_exit(1m) == 1 and device("acid") == "off 5" and device("hypo") == hypo
    expect skid.stdout().contains(" 5000  parked\n")
    expect events_of("acid", skid.stderr()).last_items(6).join(", ")
      == "exit, restart, command stop, ack stop, kill, parked"
  })
}

test "parking doesn't hide a pump that can't be confirmed stopped" {
  with_plant(demo, () => {
    write_file("plant/pumps/acid/state", "ajar\n")
    skid = start_command("run plant", piped_input: "park acid\n")
    expect skid.wait_for_exit(10s) is none and device("hypo") == "off 0"
    skid.signal(:term)
    expect skid.wait_for_exit(5s) == 3 and skid.stdout().lines()[2].ends_with("counts as feeding")
    expect not skid.stderr().contains("parked")
  })
}

test "what a parked pump's driver says after confirming the stop doesn't bring it back" {
  line = each("ack start 0", "hello", "x".repeat(300))
  with_plant(demo, () => {
    steps: List<ScriptStep> = [:sleep(100ms), :stdout("ack stop 0\n{line}\n"), :sleep(1h)]
    fake_next_driver("hypo", Script { steps })
    run = run_command("run plant", input: "park hypo\n")
    expect run.exit_code == 1 and device("acid") == "off 20"
    expect events_of("hypo", run.stderr).join(", ")
      == "launch, command stop, ack stop, kill, parked, ignored"
  })
}

test "a run whose pumps are all parked still hears the operator" {
  with_plant(rivals, () => {
    skid = start_command("run plant")
    skid.type_text("park acid\npark hypo\n")
    wait(10s)
    expect row_of("hypo", skid) == "hypo inlet hypochlorite 0 0 1000 parked"
    expect skid.exit_code() is none
    skid.type_text("quit\n")
    expect skid.wait_for_exit(50ms) == 1
  })
}
