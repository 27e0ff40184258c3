// How a run begins and ends.
import file_details
import server/scenarios {
  CommandResult, main_host, read_file, run_command, start_command, wait, write_file,
}
import ./plans { TestPlan, demo, rivals }
import ./rig { demo_devices, device, driver_of, events, with_plant }

with scenarios

test "quit or a signal stops every feed, and starts no other" {
  with_plant(demo, () => {
    skid = start_command("run plant")
    wait(580ms)
    match each(0..4) {
      0 => skid.type_text("quit\ntarget hypo 1\n")
      1 => skid.signal(:int)
      2 => skid.signal(:term)
      else => skid.signal(:hup)
    }

    expect skid.wait_for_exit(100ms) == 1
    expect demo_devices() == ["off 5", "off 0", "off 3", "off 5"]
    expect skid.stdout().starts_with("pump ") and skid.stdout().count("stopped short") == 4
  })
}

table QuitAtOnce  | acid_ul: Int? | hypo_ul: Int? | hypo_state: Str | exit_code: Int {
  no_targets      | none          | none          | "done"          | 0
  no_stroke_fits  | 249           | 399           | "done"          | 0
  one_stroke_fits | 249           | 400           | "stopped short" | 1
}

test "a run that's quit with its log whole exits with 0, unless another stroke would have fitted" {
  run = each(QuitAtOnce.all)
  plan = rivals
    .with_pump("acid", pump => pump.target_ul = run.acid_ul)
    .with_pump("hypo", pump => pump.target_ul = run.hypo_ul)
  acid_ul = "{run.acid_ul else 0}".pad_start(3)
  hypo_ul = "{run.hypo_ul else 0}".pad_start(3)
  with_plant(plan, () => {
    result = run_command("run plant", input: "quit\n")
    expect result.exit_code == run.exit_code
    expect result.stdout == """
      pump  header  chemical      strokes  dosed_ul  target_ul  state
      acid  inlet   acid                0         0        {acid_ul}  done
      hypo  inlet   hypochlorite        0         0        {hypo_ul}  {run.hypo_state}

      """
  })
}

test "a run that's quit with its targets lowered to 0 exits with 0, even if a pump was left on" {
  with_plant(rivals, () => {
    write_file("plant/pumps/hypo/state", "on 3\n")
    result = run_command("run plant", input: "target acid 0\ntarget hypo 0\nquit\n")
    expect result.exit_code == 0 and device("hypo") == "off 3"
    expect result.stdout == """
      ok
      ok
      pump  header  chemical      strokes  dosed_ul  target_ul  state
      acid  inlet   acid                0         0          0  done
      hypo  inlet   hypochlorite        0         0          0  done

      """
  })
}

test "a shutdown replaces a hung driver to get its pump stopped" {
  with_plant(demo, () => {
    skid = start_command("run plant")
    wait(580ms)
    driver_of("acid", skid).signal(:stop)
    skid.signal(:term)
    expect skid.wait_for_exit(3s) == 1
    expect demo_devices() == ["off 5", "off 0", "off 3", "off 5"]
  })
}

test "a pump that's never confirmed stopped holds up its rivals, and is reported at the end" {
  with_plant(demo, () => {
    write_file("plant/pumps/acid/state", "ajar\n")
    skid = start_command("run plant")
    wait(10s)
    expect demo_devices() == ["ajar", "off 0", "off 12", "off 15"]
    expect skid.stderr().contains("the pump's state is damaged")

    skid.type_text("quit\n")
    expect skid.wait_for_exit(5s) == 3
    expect skid.stdout().lines()[1].ends_with("counts as feeding")
    expect events(skid.stderr()).filter(event => event.ends_with("unconfirmed"))
      == ["acid unconfirmed"]
  })
}

test "if the supervisor is killed, its drivers switch the pumps off" {
  with_plant(demo, () => {
    skid = start_command("run plant")
    wait(580ms)
    skid.signal(:kill)
    wait(1s)
    expect demo_devices() == ["off 5", "off 0", "off 3", "off 5"]
  })
}

test "a skid with no pumps has nothing to do" {
  with_plant(TestPlan { headers: [], chemicals: [] }, () => {
    expect run_command("run plant").exit_code == 0
    heading = "pump  header  chemical  strokes  dosed_ul  target_ul  state\n"
    expect run_command("run plant", input: "status\n")
      == CommandResult { stdout: heading.repeat(2) }
  })
}

test "a table with a misspelled chemical is refused by that name" {
  with_plant(TestPlan { ..rivals, incompatible: [("acid", "hypochlorit")] }, () => {
    expect run_command("run plant") == CommandResult {
      exit_code: 2,
      stderr: "skid: skid.json: \"hypochlorit\" isn't listed in chemicals\n",
    }
  })
}

test "a pump that may be on is reported, even if every target was reached" {
  with_plant(demo, () => {
    write_file("plant/pumps/trim/state", "ajar\n")
    skid = start_command("run plant")
    skid.type_text("target trim 0\n")
    wait(10s)
    skid.close_input()
    wait(10s)
    expect demo_devices() == ["off 20", "off 10", "off 12", "ajar"] and skid.exit_code() is none

    skid.signal(:term)
    expect skid.wait_for_exit(5s) == 3
  })
}

test "a shutdown waits twelve heartbeats and a second for a stop to be confirmed" {
  with_plant(demo, () => {
    write_file("plant/pumps/acid/state", "ajar\n")
    skid = start_command("run plant")
    wait(1s)
    skid.signal(:term)
    expect skid.wait_for_exit(3990ms) is none
    expect skid.wait_for_exit(100ms) == 3
  })
}

test "a pump that was left on, and then taken out of the plan, keeps the skid from starting" {
  with_plant(demo, () => {
    write_file("plant/pumps/old-acid/state", "on 5\n")
    expect run_command("run plant") == CommandResult {
      exit_code: 2,
      stderr: "skid: the pump old-acid isn't in the plan, and may still be on\n",
    }

    expect device("hypo") == "off 0"

    // A driver that's run by hand switches it off.
    expect run_command("driver plant/pumps/old-acid").exit_code == 0
    expect run_command("run plant").exit_code == 0 and device("old-acid") == "off 5"
  })
}

test "an unplanned pump that's on is found behind a planned one and one that's off" {
  is_on = each(true, false)
  with_plant(rivals, () => {
    write_file("plant/pumps/acid/state", "off 4\n")
    write_file("plant/pumps/aged/state", "off 9\n")
    write_file("plant/pumps/retired/state", if is_on { "on 3\n" } else { "off 3\n" })
    run = run_command("run plant")
    if is_on {
      expect run == CommandResult {
        exit_code: 2,
        stderr: "skid: the pump retired isn't in the plan, and may still be on\n",
      }
    } else {
      expect run.exit_code == 0 and device("acid") == "off 6" and device("hypo") == "off 2"
    }
  })
}

// What has a name in pumps/ that isn't in the plan.
type Leftover = file | off | on | damaged

test "a run is refused just when some unplanned pump may be on, wherever it's listed" {
  // These come before, between and after the planned pumps.
  leftovers = ["able", "gone", "retired"].map(name => (name, each(Leftover.all)))
  with_plant(rivals, () => {
    for pump in ["acid", "hypo"] { write_file("plant/pumps/{pump}/state", "on 4\n") }
    for (name, leftover) in leftovers {
      match leftover {
        :file => write_file("plant/pumps/{name}", "a note\n")
        :off | :on | :damaged => write_file("plant/pumps/{name}/state", "{leftover.name} 3\n")
      }
    }

    may_be_on = leftovers.any(((_, leftover)) => leftover is :on | :damaged)
    expect run_command("run plant").exit_code == if may_be_on { 2 } else { 0 }
    expect device("acid") == if may_be_on { "on 4" } else { "off 6" }
  })
}

// Where an unplanned pump's folder is, and what its name in pumps/ links to.
table Place | folder: Str       | link: Path? {
  plain     | "plant/pumps/old" | none
  nearby    | "plant/spare"     | "../spare"
  elsewhere | "depot/old"       | "../../depot/old"
}

table Condition | state: Str? | may_be_on: Bool {
  unused        | none        | false
  off           | "off 3\n"   | false
  on            | "on 3\n"    | true
  damaged       | "ajar\n"    | true
  driven        | "off 3\n"   | true
}

fn link_old_pump(target: Path) {
  write_file("plant/pumps/acid/state", "off 0\n")
  main_host().run_function(() => {
    file_details.make_symlink(target, "plant/pumps/old") catch e { panic("{e}") }
  })
}

test "an unplanned pump is judged alike wherever its folder is, and is left as it was" {
  place = each(Place.all)
  condition = each(Condition.all)
  with_plant(rivals, () => {
    write_file("{place.folder}/note", "This makes the folder.\n")
    if condition.state is some(state) { write_file("{place.folder}/state", state) }
    if place.link is some(target) { link_old_pump(target) }
    if condition is :driven { _ = start_command("driver {place.folder}") }
    wait(100ms)

    expect run_command("run plant").exit_code == if condition.may_be_on { 2 } else { 0 }
    expect read_file("{place.folder}/state") == condition.state
  })
}

test "an unplanned pump whose link leads to no folder can't be read" {
  with_plant(rivals, () => {
    write_file("depot/note", "off 3\n")
    link_old_pump(each<Path>("../../depot/old", "../../depot/note", "old"))
    expect run_command("run plant").exit_code == 2
  })
}

test "a pump that was left on may come back on another header" {
  with_plant(demo.with_pump("acid", pump => pump.header = "outlet"), () => {
    write_file("plant/pumps/acid/state", "on 7\n")
    run = run_command("run plant")
    expect run.exit_code == 0 and run.stdout.lines()[1].starts_with("acid  outlet  acid ")
    expect demo_devices() == ["off 27", "off 10", "off 12", "off 15"]
  })
}

test "a pause of the supervisor's doesn't use up a shutdown's time" {
  with_plant(demo, () => {
    skid = start_command("run plant")
    wait(580ms)
    driver_of("acid", skid).signal(:stop)
    skid.type_text("quit\n")
    wait(100ms)
    skid.signal(:stop)
    wait(10s)
    skid.signal(:cont)
    expect skid.wait_for_exit(5s) == 1
    expect demo_devices() == ["off 5", "off 0", "off 3", "off 5"]
  })
}

test "a pump that may be on is reported by the exit code, even if the output is closed" {
  with_plant(demo, () => {
    write_file("plant/pumps/acid/state", "ajar\n")
    skid = start_command("run plant")
    wait(1s)
    skid.close_output()
    skid.type_text(each("quit\n", "status\n"))
    expect skid.wait_for_exit(1m) == 3
    expect device("alum").starts_with("off")
  })
}

test "a run whose table is lost doesn't exit with 0" {
  with_plant(demo, () => {
    skid = start_command("run plant", piped_input: "")
    skid.close_output()
    expect skid.wait_for_exit(1m) == 101
    expect demo_devices() == ["off 20", "off 10", "off 12", "off 15"]
  })
}
