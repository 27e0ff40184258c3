// These tests run the whole program on headers that have flush pumps.
import server/scenarios { run_command, start_command, wait, write_file }
import ./plans { PumpEntry, dosing, flushed, flushing }
import ./rig { device, events, with_plant }

with scenarios

test "a header is flushed before each feed that clashes, and its other feeds go on as before" {
  plan = flushed.with_pumps([
    dosing("acid", "acid", "inlet", 250, 500),
    dosing("hypo", "hypochlorite", "inlet", 400, 800),
    dosing("alum", "coagulant", "inlet", 1000, 4500),
    flushing("water", "water", "inlet", 1000, 2500),
    dosing("trim", "hypochlorite", "outlet", 100, 300),
  ])
  with_plant(plan, () => {
    run = run_command("run plant")
    expect run.exit_code == 0 and run.stdout == """
      pump   header  chemical      strokes  dosed_ul  target_ul  state
      acid   inlet   acid                2       500        500  done
      hypo   inlet   hypochlorite        2       800        800  done
      alum   inlet   coagulant           4      4000       4500  done
      water  inlet   water               6      6000          -  standing by
      trim   outlet  hypochlorite        3       300        300  done

      """

    log = events(run.stderr)
    expect log.find("{each("alum", "trim")} ack stroke") is some(dose)
      and log.find("water flushed") is some(flush)
      and dose < flush
  })
}

test "a run flushes out a chemical that none of its pumps has" {
  plan = flushed.with_pumps([
    dosing("hypo", "hypochlorite", "inlet", 400, 800),
    flushing("water", "water", "inlet", 1000, 4000),
  ])
  with_plant(plan, () => {
    write_file("plant/pumps/acid/state", "off 20\n")
    write_file("plant/pumps/water/state", "on 7\n")
    run = run_command("run plant")
    expect run.exit_code == 0 and device("water") == "off 11" and run.stdout == """
      pump   header  chemical      strokes  dosed_ul  target_ul  state
      hypo   inlet   hypochlorite        2       800        800  done
      water  inlet   water               4      4000          -  standing by

      """
  })
}

test "each header has its own flushes, and two pumps of one chemical share one" {
  var plan = flushed.with_pumps([
    dosing("acid", "acid", "inlet", 250, 500),
    dosing("hypo", "hypochlorite", "inlet", 400, 800),
    dosing("acid2", "acid", "inlet", 100, 700),
    dosing("amm", "ammonia", "inlet", 50, 100),
    flushing("water", "water", "inlet", 1000, 2500),
    dosing("trim", "hypochlorite", "outlet", 100, 300),
    flushing("rinse", "water", "outlet", 300, 1),
  ])
  plan.chemicals = ["acid", "hypochlorite", "ammonia", "water"]
  plan.incompatible.extend([("ammonia", "hypochlorite"), ("acid", "ammonia")])
  with_plant(plan.with_stroke_ms("water", 100), () => {
    run = run_command("run plant")
    expect run.exit_code == 0 and run.stdout == """
      pump   header  chemical      strokes  dosed_ul  target_ul  state
      acid   inlet   acid                2       500        500  done
      hypo   inlet   hypochlorite        2       800        800  done
      acid2  inlet   acid                7       700        700  done
      amm    inlet   ammonia             2       100        100  done
      water  inlet   water               9      9000          -  standing by
      trim   outlet  hypochlorite        3       300        300  done
      rinse  outlet  water               1       300          -  standing by

      """
  })
}

test "a plan with an unfit flush pump is refused by that pump's name" {
  (name, unfit) = each(
    ("rinse", flushing("rinse", "water", "inlet", 300, 900)),
    ("chaser", flushing("chaser", "hypochlorite", "outlet", 300, 900)),
    ("drip", PumpEntry { ..flushing("drip", "water", "outlet", 300, 900), target_ul: 1 }),
  )
  with_plant(flushed.with_pumps([flushing("water", "water", "inlet", 1000, 2500), unfit]), () => {
    run = run_command("run plant")
    expect run.exit_code == 2 and run.stdout == "" and run.stderr.contains(name)
  })
}

test "a typed flush follows the doses, and asking again adds nothing" {
  with_plant(flushed, () => {
    run = run_command("run plant", input: "flush inlet\nflush inlet\n")
    expect run.exit_code == 0 and run.stdout == """
      ok
      ok
      pump   header  chemical      strokes  dosed_ul  target_ul  state
      acid   inlet   acid                2       500        500  done
      hypo   inlet   hypochlorite        2       800        800  done
      water  inlet   water               9      9000          -  standing by

      """
  })
}

test "a dose of the flush pump's own chemical flushes nothing, and a chemical may be listed twice" {
  var plan = flushed.with_pumps([
    dosing("acid", "acid", "inlet", 250, 500),
    PumpEntry { ..dosing("hypo", "hypochlorite", "inlet", 400, 0), target_ul: none },
    dosing("dilution", "water", "inlet", 500, 1000),
    flushing("water", "water", "inlet", 1000, 2500),
  ])
  plan.chemicals = ["acid", "hypochlorite", "water", "acid"]
  with_plant(plan, () => {
    run = run_command("run plant", input: "flush inlet\n")
    expect run.exit_code == 0 and run.stdout == """
      ok
      pump      header  chemical      strokes  dosed_ul  target_ul  state
      acid      inlet   acid                2       500        500  done
      hypo      inlet   hypochlorite        0         0          0  done
      dilution  inlet   water               2      1000       1000  done
      water     inlet   water               6      6000          -  standing by

      """
  })
}

const nothing_to_dose = flushed.with_target("acid", 0).with_target("hypo", 0)

test "a run that's stopped before its typed flush is finished is short" {
  with_plant(nothing_to_dose, () => {
    run = run_command("run plant", input: "flush inlet\nquit\n")
    expect run.exit_code == 1 and run.stdout == """
      ok
      pump   header  chemical      strokes  dosed_ul  target_ul  state
      acid   inlet   acid                0         0          0  done
      hypo   inlet   hypochlorite        0         0          0  done
      water  inlet   water               0         0          -  stopped short

      """
  })
}

test "a signal stops a typed flush halfway" {
  with_plant(nothing_to_dose, () => {
    skid = start_command("run plant", piped_input: "flush inlet\n")
    wait(250ms)
    skid.signal(:term)
    expect skid.wait_for_exit(1s) == 1 and device("water") == "off 2"
    expect skid.stdout().ends_with("-  stopped short\n")
  })
}

test "a target that's raised during a typed flush is dosed first, and one after it isn't flushed" {
  (pause, strokes) = each((250ms, 6), (1s, 3))
  with_plant(nothing_to_dose, () => {
    skid = start_command("run plant")
    skid.type_text("flush inlet\n")
    wait(pause)
    skid.type_text("target acid 250\n")
    skid.close_input()
    expect skid.wait_for_exit(1m) == 0
    expect device("acid") == "off 1" and device("water") == "off {strokes}"
  })
}

test "a typed flush of a clean header is finished at once" {
  with_plant(nothing_to_dose, () => {
    skid = start_command("run plant")
    skid.type_text("flush inlet\n")
    wait(1s)
    skid.type_text("flush inlet\nquit\n")
    expect skid.wait_for_exit(1s) == 0 and device("water") == "off 3"
    expect skid.stdout().ends_with("-  standing by\n")
  })
}

test "a flush that can't be asked for is refused, and changes nothing" {
  plan = flushed.with_pumps([
    dosing("acid", "acid", "inlet", 250, 249),
    dosing("hypo", "hypochlorite", "inlet", 400, 0),
    dosing("alum", "coagulant", "inlet", 1000, 2000),
    flushing("water", "water", "inlet", 1000, 2500),
  ])
  with_plant(plan, () => {
    run = run_command("run plant", input: "target water 1000\nflush outlet\nflush water\nflush\n")
    expect run.exit_code == 0 and run.stdout == """
      error: a flush pump has no target
      error: that header has no flush pump
      error: there's no such header
      error: the commands are: target PUMP MICROLITRES, flush HEADER, park PUMP, status, quit
      pump   header  chemical      strokes  dosed_ul  target_ul  state
      acid   inlet   acid                0         0        249  done
      hypo   inlet   hypochlorite        0         0          0  done
      alum   inlet   coagulant           2      2000       2000  done
      water  inlet   water               0         0          -  standing by

      """
  })
}
