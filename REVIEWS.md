# Reviews

## 2027-01-07, of dc7888b
Two more bugs, both with a log that's read all the time, but slowly. Together they can leave pumps on. The code hasn't changed since the review below, so its two bugs are still open.

### Bugs
Both use this plan, on one header, with the default heartbeat and every `stroke_ms` at 100: N acid pumps of 100 microlitres a stroke, a hypochlorite pump that clashes with them and has two strokes to make, and a water pump that flushes in three. Standard error goes to a pipe, whose reader sleeps after each read to keep to a given rate. A serial line at 115200 baud takes 11,520 bytes a second.

**1. With a slow log, a large skid's healthy drivers are killed over and over.**
- Input: N = 500, with targets of two strokes and no typed input. Read the log at 11,520 bytes a second, 4096 at a time. Touch no driver.
- Right answer: no driver is killed for a fault, and the run takes about a minute. With a fast reader it takes 2 s and logs 650 KB. SPEC.md kills a driver that misses its heartbeats, and README.md and NOTES.md count a hold-up by the log as at most one of the four.
- What it did: in five minutes it made 6024 kills for `it missed its heartbeats`, and the hypochlorite hadn't made a stroke. I ended it there. N = 300 finished, after 637 such kills and a flush stroke too many. N = 260 had 583, and 230 had none. N = 600 had about 1200 even at 100,000 bytes a second.
- It spoils `quit` too. With N = 600, targets of 1000 strokes, 30,000 bytes a second and `quit` after 30 s, it exited with 3, though every pump was off and no driver had hung.

**2. With a slow log, one signal doesn't bring a clean stop, and the table is lost.**
- Input: N = 100, with targets of 1000 strokes. Read the log at 2000 bytes a second, 64 at a time. After 10 s, send one SIGTERM or SIGINT.
- Right answer: the pumps are stopped, the table is printed, and it exits with 1. README.md says that these signals do as `quit` does, and NOTES.md that when the log holds the supervisor up, a signal is "obeyed within 5 s, and lines are then dropped". If the reader stops altogether, that's what happens: the pumps are off in 0.5 s, and it exits with 1 after 2.5 s.
- What it did: pumps stayed on for 11 to 13 s. After 20 s the supervisor died by the signal (143 or 130), with nothing on its output, so the run's doses were never reported. N = 50 at 960 bytes a second did the same. With N = 100 at that rate, pumps were on until it died.
- **With bug 1, it leaves pumps on for good.** Take N = 500 at bug 1's rate, with targets of 1000 strokes, and send SIGTERM up to 15 s after 200 pumps are on. All four such runs died with 143 and no table. Two left acid pumps on, 238 and 51 of them, with no driver and no `unconfirmed` in the log.

### For the owner to decide
I saw each of these happen.
- **A second Ctrl-C can leave a pump on.** In the demo, hang the acid's driver in its feed, press Ctrl-C, and press it again 1.2 s later, between that driver's kill and its restart. The acid stays on. README.md warns that no stop is confirmed, but also says that the drivers "then switch their pumps off". A hung driver is just what makes a shutdown slow enough for a second press.
- **A last line that's cut short is obeyed.** Input that ends in `target hypo 80` with no newline, as if its writer had died in `8000`, lowers the demo's 4000 to 80. No hypochlorite is dosed at the inlet, its row says `done`, and the run exits with 0. The code means to accept such a line, but neither README.md nor NOTES.md says so.
- **Input that can't be read counts as ended.** With a folder as its input, it doses the plan's targets and exits with 0. Only a line of the log says that any typed targets or parkings went unheard.
- **A skid.json or a pumps folder that's a link to elsewhere is refused,** with 2 and advice to edit package.stet. FOLDER itself may be a link, and so may one planned pump's folder.

### Tried, and found right
- Closed standard streams, `nohup`, `timeout`, an ignored SIGCHLD, SIGQUIT, and 300 pumps with 1024 file descriptors.
- A real terminal, with Ctrl-C in half a line or after Ctrl-S, and a hang-up. Suspending the supervisor for 21 s of a shutdown, and for 5 s with 1000 pumps feeding.
- Floods of blank lines, zero bytes, `status`, `target` and `flush` while 100 pumps dosed, `quit` with 300 pumps at full speed, and the output piped into the input.
- Removing the program, spoiling the plan, moving FOLDER (exit code 3) and deleting its lock during a run. Two rivals that share one folder by a link both wait, and the log says why.
- Rows of the table with one or three chemicals, and numbers with fractions, exponents, quotes or `null`.
- 110 chemicals that all clash, with a flush between each (4 s).
- 534,000 strokes with 2400 killed drivers. Every row matched its pump's counter, and memory, descriptors and temporary files didn't pile up.

## 2027-01-07, of f5b071d
Two bugs, neither of which mixes a header or changes a dose.

### Bugs
**1. A run that has lost some of its output exits with 0.**
- Input: run the demo with its output in a file. While that file can't grow, type `status` and the mistyped `target acid 8O00`. Give it room again, and end the input. To stand for a disk that's full for a moment, I ignored SIGXFSZ, sent the log to a pipe, and ran `prlimit -p PID --fsize=20:` and then `prlimit -p PID --fsize=unlimited:`.
- Right answer: exit code 101. README.md gives that for a run that "would have been 0, but the output or a line of the log couldn't be written". NOTES.md lets the reply be lost and the dosing go on, but doesn't say that the code may be 0.
- What it did: it exited with 0, with no warning in the output or the log. The error for the refused target was gone, so nothing said that the acid's target hadn't been raised. The last table was joined to the cut one, as `pump  header  chemicpump  header  chemical …`. With a limit of 0 both replies vanish, and the code is 0 too.

**2. A pump that's reached through a link can't be taken out of the plan, even when it's off.**
- Input: make FOLDER/pumps/trim a symbolic link to a folder outside FOLDER, and run the demo's plan, which doses `trim` and exits with 0. Remove `trim` from the plan. Run `tmp/main driver FOLDER/pumps/trim < /dev/null`, as README.md says to, which exits with 0 and leaves `off 15`. Run the plan again.
- Right answer: the run starts. README.md asks only that such a pump be off, and the program has just read and driven it by that same path.
- What it did: it exited with 2 and `the pump trim isn't in the plan, and may still be on`, after advice to edit package.stet. So nothing is dosed until the link is deleted.

### For the owner to decide
All but the last are named in README.md or NOTES.md. I saw each happen, and each could hurt.
- **A broken pump can't be parked** (NOTES.md's open question). With the acid's state cut short to `on`, or its counter reset during the run, `park acid` answers `ok`. But its driver is restarted twice a second, the hypochlorite never starts, and a shutdown exits with 3. The ticket says that a parked pump's driver isn't restarted and that it holds up nothing, and a broken pump is the one that you'd want to park.
- **A parked pump that's tried by hand mixes the header.** After `parked`, I started the acid with a driver of my own while the hypochlorite fed. Both were on. The run exited with 1, "every pump is confirmed stopped", with the acid still on.
- **A changed plan is believed.** With the acid left on, and moved to another header in the plan, the hypochlorite fed the old header before the acid was stopped. With the acid taken out of `chemicals` after it had dosed, the next run fed hypochlorite with no flush, and exited with 0.
- **A log that nobody reads leaves a pump on, and `park` and `quit` unheard,** until it's read or a signal comes.
- **A counter that jumps is believed.** With a pump's counter changed to 5000 in its feed, as if the pump had been swapped, its row said `done` with 500100 of 10000 microlitres. It had made about 4 of its 100 strokes, and the run exited with 0.
- **Exit code 0 after `flush HEADER` doesn't say that the header is clean.** Once the flush has finished, a raised target or an idle pump's lost driver leaves a new trace. It isn't flushed, and the flush pump's row is `standing by`.

### Tried, and found right
- 500 random plans on the built program, with and without flush pumps, and with pumps left on. Drivers were hung, killed and signalled among typed targets, flushes, parkings and quits. A separate model replayed each log for mixing, traces and overdoses, and the tables and exit codes were checked against the pumps' own counters.
- Parking up to 300 pumps in their feeds, under strace, with idle and busy input. No start or stroke was written after the `ok`. Also parking a pump whose idle driver is hung, and parking while the supervisor is suspended.
- Killing the supervisor 96 times, with 3 and 100 pumps. No pump was left on.
- Plans that are cut short, doubled or empty, or have a repeated field or a byte-order mark. Times from 1 ms to 10^15 ms, targets at and past 2^56, and odd names of pumps and folders.
- 2000 pumps (7 s), and 110 pumps with 1994 incompatible pairs (under 1 s).

### What's called proved
In a copy, I made these six slips together, and all 205 claims still proved. I didn't run the tests on them. README.md's proved part also promised 101 for any lost output, which bug 1 disproves.
- `park` tries to end the driver before it parks the pump, so an idle pump keeps its driver and `parked` is never logged.
- `park` is refused for every pump after the fourth.
- `target PUMP 0` is answered with `ok`, and changes nothing.
- A driver gets 400 heartbeats in place of four.
- No command or acknowledgement is written to the log.
- The search for unplanned pumps looks in the wrong folder.
