# Reviews

## 2027-01-07, of f5b071d
Two bugs, neither of which mixes a header or changes a dose.

### Bugs
**1. A run that has lost some of its output exits with 0.**
- Input: run the demo with its output in a file. While that file can't grow, type `status` and the mistyped `target acid 8O00`. Give it room again, and end the input. To stand for a disk that's full for a moment, I ignored SIGXFSZ, sent the log to a pipe, and ran `prlimit -p PID --fsize=20:` and then `prlimit -p PID --fsize=unlimited:`.
- Right answer: exit code 101. README.md gives that for a run that "would have been 0, but the output or a line of the log couldn't be written". NOTES.md lets the reply be lost and the dosing go on, but doesn't say that the code may be 0.
- What it did: it exited with 0, with no warning in the output or the log. The error for the refused target was gone, so nothing said that the acid's target hadn't been raised. The last table was joined to the cut one, as `pump  header  chemicpump  header  chemical …`. With a limit of 0 both replies vanish, and the code is 0 too.

**2. A pump that's reached through a link can't be taken out of the plan, even when it's off.**
- Input: make FOLDER/pumps/trim a symbolic link to a folder outside FOLDER, and run the demo's plan, which doses `trim` and exits with 0. Remove `trim` from the plan. Run `tmp/main driver FOLDER/pumps/trim < /dev/null`, as README.md says to, which exits with 0 and leaves `off 15`. Run the plan again.
- Right answer: the run starts. README.md asks only that such a pump be off, and the program has just read and driven it by that same path.
- What it did: it exited with 2 and `the pump trim isn't in the plan, and may still be on`, after advice to edit package.stet. So nothing is dosed until the link is deleted.

### For the owner to decide
All but the last are named in README.md or NOTES.md. I saw each happen, and each could hurt.
- **A broken pump can't be parked** (NOTES.md's open question). With the acid's state cut short to `on`, or its counter reset during the run, `park acid` answers `ok`. But its driver is restarted twice a second, the hypochlorite never starts, and a shutdown exits with 3. The ticket says that a parked pump's driver isn't restarted and that it holds up nothing, and a broken pump is the one that you'd want to park.
- **A parked pump that's tried by hand mixes the header.** After `parked`, I started the acid with a driver of my own while the hypochlorite fed. Both were on. The run exited with 1, "every pump is confirmed stopped", with the acid still on.
- **A changed plan is believed.** With the acid left on, and moved to another header in the plan, the hypochlorite fed the old header before the acid was stopped. With the acid taken out of `chemicals` after it had dosed, the next run fed hypochlorite with no flush, and exited with 0.
- **A log that nobody reads leaves a pump on, and `park` and `quit` unheard,** until it's read or a signal comes.
- **A counter that jumps is believed.** With a pump's counter changed to 5000 in its feed, as if the pump had been swapped, its row said `done` with 500100 of 10000 microlitres. It had made about 4 of its 100 strokes, and the run exited with 0.
- **Exit code 0 after `flush HEADER` doesn't say that the header is clean.** Once the flush has finished, a raised target or an idle pump's lost driver leaves a new trace. It isn't flushed, and the flush pump's row is `standing by`.

### Tried, and found right
- 500 random plans on the built program, with and without flush pumps, and with pumps left on. Drivers were hung, killed and signalled among typed targets, flushes, parkings and quits. A separate model replayed each log for mixing, traces and overdoses, and the tables and exit codes were checked against the pumps' own counters.
- Parking up to 300 pumps in their feeds, under strace, with idle and busy input. No start or stroke was written after the `ok`. Also parking a pump whose idle driver is hung, and parking while the supervisor is suspended.
- Killing the supervisor 96 times, with 3 and 100 pumps. No pump was left on.
- Plans that are cut short, doubled or empty, or have a repeated field or a byte-order mark. Times from 1 ms to 10^15 ms, targets at and past 2^56, and odd names of pumps and folders.
- 2000 pumps (7 s), and 110 pumps with 1994 incompatible pairs (under 1 s).

### What's called proved
In a copy, I made these six slips together, and all 205 claims still proved. I didn't run the tests on them. README.md's proved part also promised 101 for any lost output, which bug 1 disproves.
- `park` tries to end the driver before it parks the pump, so an idle pump keeps its driver and `parked` is never logged.
- `park` is refused for every pump after the fourth.
- `target PUMP 0` is answered with `ok`, and changes nothing.
- A driver gets 400 heartbeats in place of four.
- No command or acknowledgement is written to the log.
- The search for unplanned pumps looks in the wrong folder.
