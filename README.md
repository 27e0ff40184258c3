# Dosing Skid Supervisor

Runs one driver process for each metering pump, doses to the operator's targets, and kills and restarts a driver that hangs. It never lets two incompatible chemicals feed one header at once, even while a driver restarts, and a header with a flush pump is flushed between them. The pumps are simulated, by src/device.stet.

## Running it
    stet build
    tmp/main run demo < /dev/null 2>> skid.log

That reads the plan in demo/skid.json, doses for about three seconds, and prints:

    pump  header  chemical      strokes  dosed_ul  target_ul  state
    acid  inlet   acid               20      5000       5000  done
    hypo  inlet   hypochlorite       10      4000       4000  done
    alum  inlet   coagulant          12     12000      12500  done
    trim  outlet  hypochlorite       15      1500       1500  done

A pump makes only the whole strokes that fit within its target. **Each run counts from zero.**

The log goes to standard error as lines of JSON, with every command, acknowledgement, kill and restart, and its pump. It has each driver's pid, so you can hang one with `kill -STOP` and watch it be replaced.

If a line of the log can't be written whole, as on a full disk or a closed pipe, dosing goes on and each later line is still tried. `warning: the log can't be written` is printed on standard output at once, and only once in a run, and the run won't exit with 0.

A log that's read slowly slows the run down, but loses nothing and gets no driver killed. But after a signal it gets only about a second more, so that the pumps are stopped promptly, and the lines that it can't take by then count as lost.

If a reply to the operator can't be written whole, dosing goes on too. The log has `a reply was lost`, only once in a run, what's printed next begins on a new line, and the run won't exit with 0.

Without `< /dev/null` it keeps running, and you can type:

| Line | What it does |
|-|-|
| `target acid 8000` | Sets that pump's total for this run, in microlitres. A target that's already reached, such as 0, stops its feed |
| `flush inlet` | Has that header left clean, once its doses are done. It needs a [flush pump](#flushing) |
| `park acid` | Takes that dosing pump out of this run, [so that it can be worked on](#parking) |
| `status` | Prints the table above |
| `quit` | Stops every pump and exits, as Ctrl-C, SIGTERM and SIGHUP do |

A line may have 1024 bytes, not counting its newline. A longer one gets one error, and no part of it is obeyed. A line counts only once its newline has come, so if the input ends partway through one that isn't blank or too long, the reply is `error: the last line has no newline`, and none of it is obeyed.

At the end of its input (Ctrl-D), it finishes any typed flush and the targets of the pumps that aren't parked, and exits.

| Exit code | Meaning |
|-|-|
| 0 | The targets were reached, every typed flush was finished, every pump is confirmed stopped, and the log and the output are whole |
| 1 | Every pump is confirmed stopped, but some are short of their targets, parked or not, or a typed flush is unfinished |
| 2 | It couldn't start: the plan is wrong, another supervisor has this folder, or a pump that's no longer in the plan may still be on |
| 3 | **A pump wasn't confirmed stopped, and may still be on** |
| 101 | It would have been 0, but a reply, the last table or a line of the log couldn't be written whole. Or the supervisor had a bug: it then prints no table, and no stop is confirmed |
| 128 and up | It was killed, as by a second Ctrl-C. Its drivers then switch their pumps off, but no stop is confirmed |

## The plan
FOLDER/skid.json lists the `headers`, the `chemicals`, the `incompatible` pairs and the `pumps`, as [the demo's](demo/skid.json) does. A pump has a `name`, a `chemical`, a `header`, a stroke volume `stroke_ul`, the least time between strokes `stroke_ms`, and optionally a `target_ul`. `heartbeat_ms` is 250 unless you set it. A driver is killed if it misses four heartbeats, or takes as long to acknowledge a command.

Each simulated pump keeps its switch and its stroke counter in FOLDER/pumps/NAME/state. A pump that's there and not in the plan has to be off before a run can start, and `tmp/main driver FOLDER/pumps/NAME < /dev/null` switches it off. A pump's folder may be a link. The supervisor can't itself reach outside FOLDER, so it judges such a pump by running `tmp/main check FOLDER/pumps/NAME`, which exits with 0 if the pump is off and has no driver, and otherwise with 1. src/protocol.stet describes the lines that a driver speaks.

## Flushing
Without a flush, a feed starts as soon as its rival's stop is confirmed, while the pipe still holds the rival. **The demo has no flush pump.** To give its inlet one, list `water` in `chemicals`, and add this pump:

    {"name": "water", "chemical": "water", "header": "inlet", "stroke_ul": 1000, "stroke_ms": 100, "flush_ul": 2500}

A pump with `flush_ul` is its header's flush pump, and the others are dosing pumps. A flush is the fewest whole strokes that give at least that much, here three. A header can have one flush pump, which has no target, and whose chemical is in no incompatible pair.

On such a header, a chemical leaves a trace whenever one of its pumps there counts as feeding, even an idle one that has lost its driver. A run begins with a trace of every listed chemical but the flush pump's own. A trace goes once a flush's strokes have been commanded and acknowledged since its chemical last counted as feeding, and the log then has `flushed`, with the `chemical`. The strokes add up across pauses and restarts, and count toward all such traces at once.

No pump starts or strokes while a trace clashes with it. One that has a stroke to make, isn't parked and is held back by nothing else is `waiting for a flush`, and the flush pump runs only while there is one, or for a typed flush. Other feeds go on meanwhile.

After `flush HEADER`, the header's targets are dosed first, even if they're raised later, unless their pumps are parked. It's then flushed until no trace is left, which ends the request.

In the table, a flush pump has its strokes and volume for the whole run, and `-` for a target. Once it's confirmed stopped it's `standing by`, or `stopped short` if the run was stopped with its typed flush unfinished. `standing by` during a run doesn't say that the header is clean, since the request may still be waiting for the doses.

## Parking
After `park PUMP`, that pump is never told to start or stroke again in the run, and takes no new target. It's stopped, and its driver is then killed for good. The log has `parked`, and so does its row, which keeps its strokes, dose and target. It holds up no other pump and no typed flush, and no flush is run for it. If another whole stroke would have fitted in its target, the run exits with 1. The next run uses it as usual.

**Wait for `parked` before you work on it,** since `ok` only says that the request was heard. Until its stop is confirmed the pump counts as feeding, like any other: it holds up its rivals, a typed flush and the end of the run, and a hung or dead driver is replaced so that it can be stopped. Once it's `parked` the supervisor takes it to be off, and won't know if it's switched on by hand.

## What's proved
A pump *counts as feeding* whenever it may be on: from the start of the run, a start command or the loss of its driver, until its stop is confirmed.

Of the supervisor's record of the pumps and its choice of commands (src/interlock.stet, src/pump.stet, src/trace.stet and src/skid.stet):
- Two incompatible chemicals are never both enabled on one header. A pump is enabled from its start command until its stop is acknowledged.
- A feed request is granted if, and only if, every chemical that counts as feeding its header is compatible with it.
- A pump whose driver is lost counts as feeding until a fresh driver has been attached, told to stop it, and has acknowledged that. No pump that clashes with it is told to start or stroke meanwhile, and one that's feeding gets a stop as its next command.
- An acknowledgement is believed if, and only if, it answers the driver's outstanding command and the pump's stroke counter hasn't gone back. For a stroke, the counter has to have moved.
- A pump's dose is its acknowledged strokes times its stroke volume, and only an acknowledgement changes it.
- A dosing pump's stroke is commanded only if it fits within the target, on top of the acknowledged ones. The target is the plan's until it's set anew.
- A header with a flush pump begins with a trace of every listed chemical but that pump's own. A trace starts over whenever its chemical counts as feeding there, and at no other time.
- A trace goes after the fewest whole strokes that give `flush_ul`. A stroke counts toward it once, and only if it was commanded since its chemical last counted as feeding, and the flush pump's next acknowledgement shows it.
- No pump is told to start or stroke while a trace clashes with it.
- A flush pump is told to start or stroke only for a pump that isn't parked and is held back by traces alone, or for a typed flush on a header whose doses are done or parked. When neither needs it, it's told to stop. Each of its strokes is for a trace that's still there.
- A typed flush ends just when its header has no trace left, and its dosing pumps are confirmed stopped, and have reached their targets or are parked.
- A parked pump stays parked, and is never told to start or stroke. If it's feeding, its next command is a stop. Once that's confirmed it never counts as feeding again.
- Once a shutdown has begun, no pump is told to start or stroke.

Of the steps of the loop (src/supervisor.stet, src/watchdog.stet and src/stopwatch.stet):
- A driver is sent exactly the commands that were chosen for its pump.
- Every acknowledgement in the record came from that pump's driver, and every new target, flush request and parking came from a typed line.
- A pump's driver counts as lost from the moment that it's killed for a fault, or its exit is noted, unless the pump is parked and confirmed stopped. Only a newly started process counts as a fresh one.
- An accepted `park` leaves that pump parked, and changes no pump's target or strokes.
- `parked` is never logged before the pump is both parked and confirmed stopped, and from then on its driver's exit brings no restart. That the driver is then killed, and `parked` logged, is only tested.
- A driver counts as hung if, and only if, it has gone four intervals without a heartbeat, or without acknowledging its command. Each round of the loop kills the hung drivers before it sends any command.
- Every command starts its driver's time to answer, which runs from when that round's commands have all been logged.
- A hold-up of the supervisor's own, however long, counts against a driver as at most one interval. That the interval here and above is the plan's `heartbeat_ms`, and that the loop catches up with the drivers before it calls one hung, is only tested.
- After an acknowledgement that reports a stroke, that pump's next isn't commanded for `stroke_ms`. Nothing shortens that wait, not even a restart.
- The loop asks for a log entry for each command, believed acknowledgement, refused line that isn't too long, kill for a fault and start of a driver. So it does for each trace that goes, and none that stays. That the entries are written is only tested.

Of the command (src/main.stet, src/plan.stet and src/console.stet):
- Once its JSON has been read, a plan is accepted if, and only if, it lists every header and chemical that it uses, repeats no pump, has no chemical that's incompatible with itself, and has only such flush pumps as are allowed above. A run keeps that plan's pumps and table to its end.
- A run's exit code is 0, 1 or 3 as the table above says, and always 3 if a pump is still enabled. Lost output or a lost line of the log changes no code but 0.
- A run exits with 0 only if its last table was written, and no earlier reply and no line of the log was counted as lost. Every reply whose write fails is counted. That every lost line of the log is counted is only tested.
- A run starts only if every pump that was found outside its plan is off. Finding those pumps and reading their switches is only tested.
- A typed line is refused as too long if, and only if, it passes 1024 bytes, and then just once. No more than that is kept of it, and only a whole line within the limit, whose newline was read from the input, is obeyed. The error for a last line with no newline is only tested.
- In the table, a pump's state says that it's feeding, or counts as feeding, unless its stop is confirmed. It's `parked` just when the pump is parked and that stop is confirmed. A run that's stopped doesn't call a flush pump `standing by` if its typed flush is unfinished.

The proofs stop in three places. They take a driver's word for what its pump did. They cover the calls that return, so they don't show that the loop gets anywhere, or never panics. And the program checks at run time, by a panic, that a pump's position is in range and that it has only one driver.

## What's only tested
The rest is:
- the loop that ties those steps together: passing each driver's output and exit, and each typed byte, to the right step, telling the watchdog of acknowledgements, heartbeats and the time, waking when something is due, restarting, and shutting down
- the plan's JSON, the protocol's lines, the drivers and the simulated pumps
- what the log's entries say, and that it has the kills at shutdown, a driver's line that's too long, and the lines after it
- the warning of a lost log, that the doses are the same without the log, and that a slow one doesn't hold up a signal
- the replies to typed lines, that a correct line is accepted, and that an accepted `target`, `flush` or `quit` takes effect
- that a command which was chosen before `park` is written to its driver before the `ok`, and that a run's end doesn't wait for a parked pump's target
- the rest of the printed table, including its doses and `waiting for a flush`, that replies are all written without holding up the loop, and the log's entry and the newline after one that's lost

src/faults.tests runs the whole program with hung and killed drivers, changing targets, crashes and failing disks. With fake pumps, it checks at every simulated step that the header isn't mixed, and afterward that each start followed the other feed's stop acknowledgement. Three of its tests check that the reported doses are what the pumps really gave, and another tries what an earlier run may have left. Three more watch what's left in the pipe, through lost calls, hung drivers and crashes, and from one run to the next. Two park pumps while calls are lost and drivers hang. Its simulations without a flush pump try most of their single faults, and the two with one try about a quarter of theirs. src/flush_model.tests compares each command, trace and typed flush with a model's, while pumps are lost and parked. src/held_up.tests stalls the log at each line of a run, and leaves the output unread. src/lost_log.tests loses each line of the log in turn. src/lost_reply.tests cuts replies short. src/slow_log.tests sends signals and hangs a driver with a log of any speed. The scripts in test/ use real processes and signals, a log and an output that nobody reads, a log that's read slowly, a log that's cut short at each of its lines, an output whose disk is full for a moment, a linked pump, a typed line of 300 MB, and skids of 100 pumps, with and without flush pumps, and with half of them parked. slow/slow_log_run.sh, which is run by hand, has 500 pumps log at a serial line's speed.

NOTES.md has the finer rules.
