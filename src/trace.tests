// These tests run the whole program on headers that have flush pumps.
import server/scenarios { run_command, write_file }
import ./rig { device, events, flushed, with_plant }

with scenarios

fn dosing(name: Str, chemical: Str, header: Str, stroke_ul: Int, target_ul: Int) -> Text {
  pump_entry(name, chemical, header, stroke_ul, "\"target_ul\": {target_ul}")
}

fn flushing(name: Str, chemical: Str, header: Str, stroke_ul: Int, flush_ul: Int) -> Text {
  pump_entry(name, chemical, header, stroke_ul, "\"flush_ul\": {flush_ul}")
}

fn pump_entry(name: Str, chemical: Str, header: Str, stroke_ul: Int, amount: Str) -> Text {
  "\{\"name\": \"{name}\", \"chemical\": \"{chemical}\", \"header\": \"{header}\", "
    + "\"stroke_ul\": {stroke_ul}, \"stroke_ms\": 10, {amount}}"
}

fn plan_with(pumps: [Text]) -> Text {
  "{flushed.cut_text(`"pumps"`).0}\"pumps\": [{pumps.join(", ")}]}"
}

test "a header is flushed before each feed that clashes, and its other feeds go on as before" {
  plan = plan_with([
    dosing("acid", "acid", "inlet", 250, 500),
    dosing("hypo", "hypochlorite", "inlet", 400, 800),
    dosing("alum", "coagulant", "inlet", 1000, 4500),
    flushing("water", "water", "inlet", 1000, 2500),
    dosing("trim", "hypochlorite", "outlet", 100, 300),
  ])
  with_plant(plan, () => {
    run = run_command("run plant")
    expect run.exit_code == 0 and run.stdout == """
      pump   header  chemical      strokes  dosed_ul  target_ul  state
      acid   inlet   acid                2       500        500  done
      hypo   inlet   hypochlorite        2       800        800  done
      alum   inlet   coagulant           4      4000       4500  done
      water  inlet   water               6      6000          -  standing by
      trim   outlet  hypochlorite        3       300        300  done

      """

    log = events(run.stderr)
    expect log.find("{each("alum", "trim")} ack stroke") is some(dose)
      and log.find("water flushed") is some(flush)
      and dose < flush
  })
}

test "a run flushes out a chemical that none of its pumps has" {
  plan = plan_with([
    dosing("hypo", "hypochlorite", "inlet", 400, 800),
    flushing("water", "water", "inlet", 1000, 4000),
  ])
  with_plant(plan, () => {
    write_file("plant/pumps/acid/state", "off 20\n")
    write_file("plant/pumps/water/state", "on 7\n")
    run = run_command("run plant")
    expect run.exit_code == 0 and device("water") == "off 11" and run.stdout == """
      pump   header  chemical      strokes  dosed_ul  target_ul  state
      hypo   inlet   hypochlorite        2       800        800  done
      water  inlet   water               4      4000          -  standing by

      """
  })
}

test "each header has its own flushes, and two pumps of one chemical share one" {
  plan = plan_with([
    dosing("acid", "acid", "inlet", 250, 500),
    dosing("hypo", "hypochlorite", "inlet", 400, 800),
    dosing("acid2", "acid", "inlet", 100, 700),
    dosing("amm", "ammonia", "inlet", 50, 100),
    flushing("water", "water", "inlet", 1000, 2500).replace(": 10,", ": 100,"),
    dosing("trim", "hypochlorite", "outlet", 100, 300),
    flushing("rinse", "water", "outlet", 300, 1),
  ])
  more_pairs = `], ["ammonia", "hypochlorite"], ["acid", "ammonia"]]`
  with_plant(plan.replace("coagulant", "ammonia").replace("]]", more_pairs), () => {
    run = run_command("run plant")
    expect run.exit_code == 0 and run.stdout == """
      pump   header  chemical      strokes  dosed_ul  target_ul  state
      acid   inlet   acid                2       500        500  done
      hypo   inlet   hypochlorite        2       800        800  done
      acid2  inlet   acid                7       700        700  done
      amm    inlet   ammonia             2       100        100  done
      water  inlet   water               9      9000          -  standing by
      trim   outlet  hypochlorite        3       300        300  done
      rinse  outlet  water               1       300          -  standing by

      """
  })
}

test "a plan with an unfit flush pump is refused by that pump's name" {
  (name, unfit) = each(
    ("rinse", flushing("rinse", "water", "inlet", 300, 900)),
    ("chaser", flushing("chaser", "hypochlorite", "outlet", 300, 900)),
    ("drip", flushing("drip", "water", "outlet", 300, 900).replace("}", `, "target_ul": 1}`)),
  )
  with_plant(plan_with([flushing("water", "water", "inlet", 1000, 2500), unfit]), () => {
    run = run_command("run plant")
    expect run.exit_code == 2 and run.stdout == "" and run.stderr.contains(name)
  })
}
