import server/scenarios { run_command, start_command, wait }
import ./main
import ./plans { demo, flushed, longer_rivals, rivals }
import ./rig { demo_devices, device, driver_of, with_plant }

with scenarios

test "a run ends with each pump's dose" {
  with_plant(demo, () => {
    expect run_command("run plant").stdout == """
      pump  header  chemical      strokes  dosed_ul  target_ul  state
      acid  inlet   acid               20      5000       5000  done
      hypo  inlet   hypochlorite       10      4000       4000  done
      alum  inlet   coagulant          12     12000      12500  done
      trim  outlet  hypochlorite       15      1500       1500  done

      """
  })
}

test "the status says what each pump is doing" {
  with_plant(demo, () => {
    skid = start_command("run plant")
    wait(2000ms)
    skid.type_text("status\n")
    wait(20ms)
    expect skid.stdout() == """
      pump  header  chemical      strokes  dosed_ul  target_ul  state
      acid  inlet   acid               17      4250       5000  feeding
      hypo  inlet   hypochlorite        0         0       4000  waiting for acid
      alum  inlet   coagulant           9      9000      12500  feeding
      trim  outlet  hypochlorite       15      1500       1500  done

      """
  })
}

test "the status says which feeds are waiting for a flush" {
  with_plant(flushed, () => {
    skid = start_command("run plant")
    wait(250ms)
    skid.type_text("status\n")
    wait(20ms)
    expect skid.stdout() == """
      pump   header  chemical      strokes  dosed_ul  target_ul  state
      acid   inlet   acid                0         0        500  waiting for a flush
      hypo   inlet   hypochlorite        0         0        800  waiting for a flush
      water  inlet   water               2      2000          -  feeding

      """
  })
}

test "the operator can stop a feed, and ask for more later" {
  with_plant(demo, () => {
    skid = start_command("run plant")
    wait(580ms)
    skid.type_text("target acid 0\n")
    wait(10s)
    expect device("acid") == "off 5" and device("hypo") == "off 10"
    expect skid.exit_code() is none

    skid.type_text("target acid 2000\n")
    skid.close_input()
    expect skid.wait_for_exit(1m) == 0 and device("acid") == "off 8"
    expect skid.stdout().starts_with("ok\nok\n")
    expect skid.stderr().contains(`"msg":"target","pump":"acid","target_ul":2000`)
  })
}

test "a mistake is reported, and changes nothing" {
  (line, mistake) = each(
    ("target lye 5", Mistake.unknown_pump),
    ("target acid -5", :bad_volume),
    ("target acid 1.5", :bad_volume),
    ("target acid 99999999999999999999", :bad_volume),
    ("target acid 100000000000000000", :bad_volume),
    ("target acid", :unknown_request),
    ("dance", :unknown_request),
  )
  with_plant(demo, () => {
    run = run_command("run plant", input: "\n{line}\n")
    expect run.stdout.starts_with("error: {mistake.message}\npump ")
    expect device("acid") == "off 20"
  })
}

test "each mistake gets its reply, a blank line gets none, and extra spaces do no harm" {
  with_plant(rivals, () => {
    input = "target acid -5\ntarget acid 1.5\ntarget lye 500\n\n  target   hypo 1599\r\n"
    run = run_command("run plant", input: input)
    expect run.exit_code == 0 and run.stdout == """
      error: a target is a whole number of microlitres
      error: a target is a whole number of microlitres
      error: there's no such pump
      ok
      pump  header  chemical      strokes  dosed_ul  target_ul  state
      acid  inlet   acid                2       500        500  done
      hypo  inlet   hypochlorite        3      1200       1599  done

      """
  })
}

test "a flush pump takes no target, and stands by while nothing needs it" {
  last_word = each("1000", "0", "-5", "much")
  with_plant(flushed.with_target("acid", 249).with_target("hypo", 0), () => {
    run = run_command("run plant", input: "target water {last_word}\n")
    expect run.exit_code == 0 and run.stdout == """
      error: a flush pump has no target
      pump   header  chemical      strokes  dosed_ul  target_ul  state
      acid   inlet   acid                0         0        249  done
      hypo   inlet   hypochlorite        0         0          0  done
      water  inlet   water               0         0          -  standing by

      """
  })
}

test "a target is set for the pump that's named, and for no other" {
  with_plant(demo, () => {
    expect run_command("run plant", input: "target trim 399\ntarget hypo 400\n").exit_code == 0
    expect demo_devices() == ["off 20", "off 1", "off 12", "off 3"]
  })
}

test "the status doesn't call a pump stopped while its stop is unconfirmed" {
  with_plant(demo, () => {
    skid = start_command("run plant")
    wait(580ms)
    driver_of("acid", skid).signal(:stop)
    skid.type_text("target acid 0\n")
    wait(20ms)
    skid.type_text("status\n")
    wait(1100ms)
    skid.type_text("status\n")
    wait(20ms)
    rows = skid.stdout().lines()
    expect rows[2].ends_with(" 0  stop unconfirmed, counts as feeding")
    expect rows[7].ends_with(" 0  no driver, counts as feeding")
    expect rows[each(3, 8)].ends_with("waiting for acid")
  })
}

const too_long = "error: a line can't be over 1024 bytes\n"
const no_newline = "error: the last line has no newline\n"

// Two pumps with nothing to dose, until a line sets a target.
const idle_rivals = rivals.with_target("acid", 0).with_target("hypo", 0)

test "a line may have 1024 bytes, and no part of a longer one is obeyed" {
  (input, replies, acid, hypo) = each(
    ("target acid 750".pad_end(1024) + "\n", "ok\n", "off 3", "off 0"),
    ("target acid 750".pad_end(1025) + "\ntarget hypo 900\n", too_long + "ok\n", "off 0", "off 2"),
    ("target acid 750".pad_end(1024), no_newline + "", "off 0", "off 0"),
    ("target acid 750".pad_end(1025), too_long + "", "off 0", "off 0"),
    (
      " ".repeat(1025) + "\ntarget acid 250\n" + "target hypo 400".pad_end(2000),
      too_long + "ok\n" + too_long,
      "off 1",
      "off 0",
    ),
  )
  with_plant(idle_rivals, () => {
    run = run_command("run plant", input: input)
    expect run.exit_code == 0 and run.stdout.starts_with(replies + "pump ")
    expect device("acid") == acid and device("hypo") == hypo
  })
}

test "a quit at the end of a long line stops nothing" {
  with_plant(rivals, () => {
    run = run_command("run plant", input: "quit\n".pad_start(9005))
    expect run.exit_code == 0 and run.stdout.starts_with(too_long + "pump ")
    expect device("acid") == "off 2" and device("hypo") == "off 2"
  })
}

table Words | text: Str         | reply: Str {
  blank     | ""                | ""
  target    | "target hypo 400" | "ok\n"
  mistake   | "target lye 400"  | "error: there's no such pump\n"
}

// A line's size is so many kibibytes, give or take a little.
type Kibibytes = Int where 0 <= it <= 9
type Excess = Int where -2 <= it <= 2
data PaddedLine { words: Words, kibibytes: Kibibytes, excess: Excess, is_padded_first: Bool }
type PaddedLines = List<PaddedLine> where it.size <= 5
type PieceSize = Int where 200 <= it <= 5000

fn PaddedLine.text(self) -> Text {
  size = max(@kibibytes * 1024 + @excess, 0)
  if @is_padded_first { @words.text.pad_start(size) } else { @words.text.pad_end(size) }
}

test "however lines arrive, a long one is refused before its newline, and the rest are obeyed" (
  lines: PaddedLines,
  piece_size: PieceSize,
) {
  with_plant(idle_rivals, () => {
    skid = start_command("run plant")
    var replies = "", newline = ""
    for line in lines {
      text = line.text()
      for piece in (newline + text).bytes.chunks(piece_size) {
        skid.type_bytes(piece)
        wait(20ms)
      }

      if text.size > 1024 { replies.add(too_long) }
      expect skid.stdout() == replies
      if text.size <= 1024 { replies.add(line.words.reply) }
      newline = "\n"
    }

    skid.type_text(newline)
    skid.close_input()
    expect skid.wait_for_exit(1m) == 0 and skid.stdout().starts_with(replies + "pump ")
    expect device("hypo") == if replies.contains("ok") { "off 1" } else { "off 0" }
  })
}

test "a last line with no newline is refused, whatever it says" {
  (input, replies, hypo_row) = each(
    ("target hypo 80", no_newline, "2       800        800"),
    ("target hypo 1200\npark acid", "ok\n" + no_newline, "3      1200       1200"),
    ("quit", no_newline, "2       800        800"),
    ("target hypo 1200\n   ", "ok\n", "3      1200       1200"),
    ("target hypo 1600".pad_end(1024), no_newline, "2       800        800"),
    ("targ", no_newline, "2       800        800"),
  )
  with_plant(longer_rivals, () => {
    run = run_command("run plant", input: input)
    expect run.exit_code == 0 and run.stdout == replies + """
      pump  header  chemical      strokes  dosed_ul  target_ul  state
      acid  inlet   acid                5      1250       1250  done
      hypo  inlet   hypochlorite        {hypo_row}  done

      """
  })
}

test "a flush with no newline isn't made" {
  with_plant(flushed.with_target("acid", 1250), () => {
    run = run_command("run plant", input: "flush inlet")
    expect run.exit_code == 0 and run.stdout == """
      error: the last line has no newline
      pump   header  chemical      strokes  dosed_ul  target_ul  state
      acid   inlet   acid                5      1250       1250  done
      hypo   inlet   hypochlorite        2       800        800  done
      water  inlet   water               6      6000          -  standing by

      """
  })
}

test "wherever the input is cut, the run is that of its whole lines, with an error for the rest" {
  set_time_limit(120s)
  session = "target hypo 1200\n \t\r\npark acid\r\nstatus\nquit\n"
  input = session.first_bytes(each(0..=session.size))
  rest = input.cut_last('\n').1 else input
  with_plant(idle_rivals, () => {
    whole = run_command("run plant", input: input.trim_suffix(rest))
    var expected = whole.stdout.lines().map(line => "{line}\n")

    // The last table has three lines.
    if not rest.is_blank() { expected.insert(expected.size - 3, no_newline) }
    cut = run_command("run plant", input: input)
    expect cut.stdout == expected.join("") and cut.exit_code == whole.exit_code
  })
}

// An input that breaks where it would have ended.
data BrokenInput {}

BrokenInput is Stdin {
  forward read_into, open_file, stat_file

  fn read(self, max_bytes: Int) -> Stdin.read {
    result = Stdin.read(max_bytes)
    if result is :closed { :malformed } else { result }
  }
}

test "a line is cut short too if the rest of the input can't be read" {
  with_plant(
    idle_rivals,
    program: () => {
      with Stdin = BrokenInput {} { main.main() }
    },
    () => {
      run = run_command("run plant", input: "target hypo 400")
      expect run.exit_code == 0 and run.stdout.starts_with(no_newline + "pump ")
      expect run.stderr.contains("input can't be read") and device("hypo") == "off 0"
    },
  )
}
