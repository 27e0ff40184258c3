// These tests run the whole program, and park its pumps.
import server/scenarios { run_command }
import ./rig { flushed, with_plant }

const rivals: Str = embed "../test/rivals.json"

with scenarios

// The acid has five strokes to make, and the hypochlorite two.
fn longer_rivals() -> Text {
  rivals.replace(": 500}", ": 1250}").replace(": 1000}", ": 800}")
}

test "a run doesn't wait for a parked pump, and the next run uses it as usual" {
  with_plant(longer_rivals(), () => {
    run = run_command("run plant", input: "park hypo\n")
    expect run.exit_code == 1 and run.stdout == """
      ok
      pump  header  chemical      strokes  dosed_ul  target_ul  state
      acid  inlet   acid                5      1250       1250  done
      hypo  inlet   hypochlorite        0         0        800  parked

      """

    next = run_command("run plant")
    expect next.exit_code == 0 and next.stdout == """
      pump  header  chemical      strokes  dosed_ul  target_ul  state
      acid  inlet   acid                5      1250       1250  done
      hypo  inlet   hypochlorite        2       800        800  done

      """
  })
}

test "a parked pump is short only if a whole stroke would have fitted in its target" {
  (target_ul, exit_code) = each((399, 0), (400, 1))
  with_plant(longer_rivals(), () => {
    run = run_command("run plant", input: "target hypo {target_ul}\npark hypo\n")
    expect run.exit_code == exit_code and run.stdout == """
      ok
      ok
      pump  header  chemical      strokes  dosed_ul  target_ul  state
      acid  inlet   acid                5      1250       1250  done
      hypo  inlet   hypochlorite        0         0        {target_ul}  parked

      """
  })
}

test "no flush is run for a parked pump, and parking it again adds nothing" {
  with_plant(flushed, () => {
    run = run_command("run plant", input: "park hypo\npark hypo\n")
    expect run.exit_code == 1 and run.stdout == """
      ok
      ok
      pump   header  chemical      strokes  dosed_ul  target_ul  state
      acid   inlet   acid                2       500        500  done
      hypo   inlet   hypochlorite        0         0        800  parked
      water  inlet   water               3      3000          -  standing by

      """
  })
}

test "a parked pump holds up no other pump, and no typed flush" {
  with_plant(flushed, () => {
    run = run_command("run plant", input: "flush inlet\npark acid\n")
    expect run.exit_code == 1 and run.stdout == """
      ok
      ok
      pump   header  chemical      strokes  dosed_ul  target_ul  state
      acid   inlet   acid                0         0        500  parked
      hypo   inlet   hypochlorite        2       800        800  done
      water  inlet   water               6      6000          -  standing by

      """
  })
}

test "only a dosing pump can be parked, and it then takes no target" {
  with_plant(flushed.replace(": 800}", ": 0}"), () => {
    input = "park water\npark inlet\npark\npark hypo\ntarget hypo 800\ntarget hypo lots\n"
    run = run_command("run plant", input: input)
    expect run.exit_code == 0 and run.stdout == """
      error: a flush pump can't be parked
      error: there's no such pump
      error: the commands are: target PUMP MICROLITRES, flush HEADER, park PUMP, status, quit
      ok
      error: that pump is parked
      error: that pump is parked
      pump   header  chemical      strokes  dosed_ul  target_ul  state
      acid   inlet   acid                2       500        500  done
      hypo   inlet   hypochlorite        0         0          0  parked
      water  inlet   water               3      3000          -  standing by

      """
  })
}
