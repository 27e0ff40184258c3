# Dosing Skid Supervisor

This program is for water treatment operators whose skid of metering pumps doses chemicals into shared pipes, called headers. It runs each pump to its target, and never lets two incompatible chemicals feed one header at once. Each pump has a driver process, which the supervisor kills and restarts if it hangs. The pumps are simulated for now, and src/device.stet is the module to replace for real ones.

## Running it
    stet build
    tmp/main run demo < /dev/null 2>> skid.log

That reads the plan in demo/skid.json, doses for about three seconds, and prints:

    pump  header  chemical      strokes  dosed_ul  target_ul  state
    acid  inlet   acid               20      5000       5000  done
    hypo  inlet   hypochlorite       10      4000       4000  done
    alum  inlet   coagulant          12     12000      12500  done
    trim  outlet  hypochlorite       15      1500       1500  done

Volumes are in microlitres, and a pump makes only the whole strokes that fit within its target.

**Each run counts from zero.** If you run it again after a crash, it doses the whole of each target again, unless you lower the targets first.

Without `< /dev/null` it keeps running, and you can type these lines:

| Line | What it does |
|-|-|
| `status` | Prints the table above. |
| `target acid 8000` | Sets that pump's total for this run. A target that's already reached, such as 0, stops its feed. |
| `flush inlet` | Has that header [flushed](#flushing) once its doses are done. |
| `park acid` | Takes that dosing pump out of this run, [so that it can be worked on](#parking). |
| `quit` | Stops every pump and exits, as Ctrl-C, SIGTERM and SIGHUP do. |

At the end of its input (Ctrl-D), it finishes the doses and any typed flush, and exits.

**Press Ctrl-C only once.** A second one kills the supervisor. The working drivers then switch their pumps off, but a pump whose driver is hung or restarting stays on.

| Exit code | Meaning |
|-|-|
| 0 | Every pump is confirmed stopped, the targets were reached, and every typed flush was finished. |
| 1 | Every pump is confirmed stopped, but one is short of its target, or a typed flush is unfinished. |
| 2 | It couldn't start. The plan is wrong, another supervisor has this folder, or a pump that's no longer in the plan may still be on. |
| 3 | **A pump wasn't confirmed stopped, and may still be on.** |
| 101 | It would have been 0, but some of the output or the log couldn't be written. If there's no table, the supervisor may have had a bug, and then no stop is confirmed. |
| 128 and up | It was killed, as by a second Ctrl-C, and **no stop is confirmed.** |

## Flushing
A feed starts as soon as those that clash with it are confirmed stopped, while the pipe still holds their chemicals. To have it flushed between them, give the header a flush pump. The first demo has none, but [this plan](demo/flush/skid.json) does:

    echo 'flush inlet' | tmp/main run demo/flush 2>> skid.log

It prints:

    ok
    pump   header  chemical      strokes  dosed_ul  target_ul  state
    acid   inlet   acid                2       500        500  done
    hypo   inlet   hypochlorite        2       800        800  done
    water  inlet   water               9      9000          -  standing by

The water flushed three times, with three strokes each. The first flush was for whatever an earlier run may have left, the second came between the acid and the hypochlorite, and the third was the typed one.

On such a header, a chemical leaves a *trace* whenever one of its pumps may be on. No pump starts or strokes while a trace clashes with it, and its row says `waiting for a flush`. Other feeds go on meanwhile. A typed flush waits for the header's doses, even those that are raised later, and ends once no trace is left.

A trace that's left after a typed flush has finished isn't flushed for that request. So **exit code 0 doesn't say that the header is clean,** and neither does `standing by`.

## Parking
After `park PUMP`, that pump is never told to start or stroke again in the run, and takes no new target. It's stopped, and its driver is then killed for good. From then on it holds up no other pump and no typed flush, and no flush is run for it. The run doesn't wait for its target, but exits with 1 if it's short. The next run uses it as usual.

**Wait until its row or the log says `parked` before you work on it,** since `ok` only says that the request was heard. Until its stop is confirmed, it may be on, and it holds up its rivals, a typed flush and the end of the run. Once it's `parked`, the supervisor takes it to be off, and won't know if it's switched on by hand.

## The plan
`tmp/main run FOLDER` reads FOLDER/skid.json once, at the start. That lists the `headers`, the `chemicals`, the `incompatible` pairs and the `pumps`, as [the demo's](demo/skid.json) does.

A pump has a `name`, a `chemical`, a `header`, a stroke volume `stroke_ul`, the least time between strokes `stroke_ms`, and optionally a `target_ul`. A pump with `flush_ul` is its header's flush pump, and a flush is the fewest whole strokes that give at least that much. A header can have one flush pump, which has no target, and whose chemical is in no incompatible pair.

The plan's `heartbeat_ms` is 250 unless you set it. A driver is killed if it misses four heartbeats, or takes as long to acknowledge a command.

Each simulated pump keeps its switch and its stroke counter in FOLDER/pumps/NAME/state. A pump that's there and not in the plan has to be off before a run can start. To switch it off, run `tmp/main driver FOLDER/pumps/NAME < /dev/null`. To look at it, run `tmp/main check FOLDER/pumps/NAME`, which exits with 0 if it's off and has no driver, and otherwise with 1.

FOLDER may be a link, and so may one pump's folder. But a skid.json or a pumps folder that's a link to somewhere outside FOLDER is refused.

## The log
The log goes to standard error as lines of JSON, with every command, acknowledgement, kill and restart, and its pump. It has each driver's pid, so you can hang one with `kill -STOP` and watch it be replaced.

If the log or a reply can't be written, as on a full disk, dosing goes on and the run won't exit with 0. A log that's read slowly slows the run down. One that nobody reads holds it up, with any running pumps still on, until a signal.

## What's proved
These rules are proved of the supervisor's record of the pumps, and of the commands that it chooses. A pump *counts as feeding* whenever it may be on: from the start of the run, a start command or the loss of its driver, until its stop is confirmed.

- **Nothing is mixed.** Two incompatible chemicals are never both enabled on one header. A feed is granted just when every chemical that counts as feeding there is compatible with it. A pump whose driver is lost counts as feeding until a fresh driver has acknowledged a stop.
- **Doses are exact.** A pump's dose is its acknowledged strokes times its stroke volume. A dosing pump is told to stroke only if that fits within its target. After a stroke is acknowledged, that pump's next isn't commanded for `stroke_ms`.
- **Flushes come between rivals.** No pump is told to start or stroke while a trace clashes with it. A trace goes only once a whole flush has been commanded and acknowledged since its chemical last counted as feeding. A flush pump is told to start or stroke only for a waiting feed or a typed flush.
- **Parking and quitting hold.** No pump is told to start or stroke once it's parked, or once a shutdown has begun. Neither the table nor the log says `parked` before that pump's stop is confirmed.
- **Drivers get the right commands.** Each is sent exactly those that were chosen for its pump, and every recorded acknowledgement came from that pump's driver. Each round of the loop kills the drivers that count as hung before it sends any command.
- **Bad input is refused.** A plan that uses an unlisted header or chemical, repeats a pump or has an unfit flush pump isn't run. A run starts only if every pump that was found outside its plan was judged to be off. Only a whole typed line of at most 1024 bytes is obeyed.
- **The exit code is honest.** It's 0, 1 or 3 as the table above says. It's 0 only if the last table was written, and after that the run's tally showed no lost reply or line, and the runtime reported no failed write to the log. A line that's dropped after a signal is put in the tally, which shows a loss from then on.

The proofs take a driver's word for what its pump did. **A counter that jumps forward is believed, so a pump can be `done` without its dose.** They also cover only the calls that return, so they don't show that a run ever finishes, or never panics. That a pump has only one driver, and that its position is in range, are checked as the program runs. `stet prove --list-claims` lists every claim.

## What's only tested
Everything else is only tested, including:
- The loop passes each event to the right step, wakes on time, gives a driver four of the plan's heartbeats, restarts drivers and shuts down.
- A correct typed line is accepted and answered, an accepted `target`, `flush` or `quit` takes effect, and a parked pump's driver is killed.
- The plan's JSON is read correctly, and the pumps outside the plan are found and judged correctly.
- The drivers, their protocol (src/protocol.stet) and the simulated pumps work as described.
- The table's figures and the log's entries are right and are written, and a loss of either is noticed.
- A whole run that loses a line of its log doesn't exit with 0. The steps above are proved one by one, but not that they join up.
- A slow log gets no driver killed, and doesn't keep a signal from stopping the pumps.

`stet test --scripts` runs the tests. Most of those in src/ run the whole program on a simulated machine, with hung and killed drivers, crashes, failing disks and slow logs. They try many of the possible faults, but not all. One compares the flushing with a separate model's. The scripts in test/ use real processes and signals, with up to about 100 pumps. slow/slow_log_run.sh has 500, and is run by hand.

NOTES.md has the finer rules.
