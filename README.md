# Dosing Skid Supervisor

Runs one driver process for each metering pump, doses to the operator's targets, and kills and restarts a driver that hangs. It never lets two incompatible chemicals feed one header at once, even while a driver restarts. The pumps are simulated, by src/device.stet.

## Running it
    stet build
    tmp/main run demo < /dev/null 2>> skid.log

That reads the plan in demo/skid.json, doses for about three seconds, and prints:

    pump  header  chemical      strokes  dosed_ul  target_ul  state
    acid  inlet   acid               20      5000       5000  done
    hypo  inlet   hypochlorite       10      4000       4000  done
    alum  inlet   coagulant          12     12000      12500  done
    trim  outlet  hypochlorite       15      1500       1500  done

A pump makes only the whole strokes that fit within its target. **Each run counts from zero.**

The log goes to standard error as lines of JSON, with every command, acknowledgement, kill and restart, and its pump. It has each driver's pid, so you can hang one with `kill -STOP` and watch it be replaced.

Without `< /dev/null` it keeps running, and you can type:

| Line | What it does |
|-|-|
| `target acid 8000` | Sets that pump's total for this run, in microlitres. A target that's already reached, such as 0, stops its feed |
| `status` | Prints the table above |
| `quit` | Stops every pump and exits, as Ctrl-C, SIGTERM and SIGHUP do |

At the end of its input (Ctrl-D), it finishes the targets and exits.

| Exit code | Meaning |
|-|-|
| 0 | The targets were reached, and every pump is confirmed stopped |
| 1 | Every pump is confirmed stopped, but some are short of their targets |
| 2 | It couldn't start: the plan is wrong, or another supervisor has this folder |
| 3 | **A pump wasn't confirmed stopped, and may still be on** |

## The plan
FOLDER/skid.json lists the `headers`, the `chemicals`, the `incompatible` pairs and the `pumps`, as [the demo's](demo/skid.json) does. A pump has a `name`, a `chemical`, a `header`, a stroke volume `stroke_ul`, the least time between strokes `stroke_ms`, and optionally a `target_ul`. `heartbeat_ms` is 250 unless you set it. A driver is killed if it misses four heartbeats, or takes as long to acknowledge a command.

Each simulated pump keeps its switch and its stroke counter in FOLDER/pumps/NAME/state. src/protocol.stet describes the lines that a driver speaks.

## What's proved
These are proved of the supervisor's record of the pumps and its choice of commands (src/interlock.stet, src/pump.stet and src/skid.stet):
- Two incompatible chemicals are never both enabled on one header. A pump is enabled from its start command until its stop is acknowledged.
- A feed request is granted if, and only if, every chemical that's feeding the header is compatible.
- A pump whose driver is lost counts as feeding until a fresh driver has been attached and a stop is acknowledged. No pump that clashes with it is told to start or stroke meanwhile, and one that's feeding gets a stop as its next command.
- A pump's dose is its acknowledged strokes times its stroke volume, and only an acknowledgement changes it.
- A stroke is commanded only if it fits within the target, on top of the acknowledged ones.

## What's only tested
The rest is: reading the plan, the protocol, the drivers, noticing a hang, killing and restarting, shutting down, the log and the printed table. So is the loop that sends the chosen commands and reports each driver's news to that record. The proofs take a driver's word for what its pump did.

src/faults.tests runs the whole program with hung and killed drivers, crashes and failing disks. It checks at every simulated step that the header isn't mixed, that each start follows the other feed's stop acknowledgement, and that the reported doses are what the pumps really gave. The scripts in test/ use real processes and signals, and a skid of 100 pumps.

NOTES.md has the open questions and the finer rules.
