# Notes

## Open questions
None.

## Rules that must always hold
1. Two incompatible chemicals are never both enabled on one header.
2. A pump whose driver is hung or restarting counts as feeding until a fresh driver confirms that it has stopped.
3. A feed is granted only if every chemical already enabled on its header is compatible with it.
4. A pump's reported dose is its acknowledged strokes times its stroke volume, in whole microlitres.
5. A dosing pump is never told to dose past its target, even across restarts of its driver.
6. A driver that misses its heartbeats is killed and restarted. A parked pump has no driver once its stop is confirmed.
7. Every command, acknowledgement, kill and restart is written to the log, with its pump. A run that exits with 0 has lost none of them.
8. Within a run, a pump's strokes are at least `stroke_ms` apart, even if its driver is late or is restarted.
9. A lost log alone changes no dose, and never hides that a pump may still be on.
10. No part of a typed line that's too long is obeyed.
11. On a header with a flush pump, a whole flush comes between a chemical's last counting as feeding and any start or stroke of one that clashes with it, whatever drivers hang, and from one run to the next.
12. A flush pump strokes only while a waiting feed or a typed flush needs it.
13. Once `park` has been answered with `ok`, that pump is never told to start or stroke again in that run.
14. Parking a pump changes no other pump's target, and takes no stroke off any pump's total.
15. However slowly the log is read, one signal stops every pump whose driver answers.
16. A slow log alone never gets a driver killed.
17. Only a whole typed line, with its newline, is obeyed.
18. A run that exits with 0 has written every reply whole.

## Other rules
- A file with a switch and a stroke counter stands for each pump. It stays switched on if its driver dies, and a fresh driver can read its counter. A real pump needs such a counter too, or a stroke that's cut off by a restart could be repeated.
- A header without a flush pump isn't flushed. A feed there starts as soon as those that clash with it are confirmed stopped.
- A feed starts as soon as the traces that clash with it have gone, without waiting for the flush pump's stop. A flush pump whose driver never comes back holds up the feeds that need it for good.
- Each stroke command counts toward a flush at most once, and only if the next acknowledgement shows that the counter moved. That may be a fresh driver's stop. Any other move of the counter is in the table, but flushes nothing.
- A typed flush pauses while any dosing pump on its header counts as feeding, even one of the flush pump's own chemical. On a header that's already clean and has nothing left to dose, it ends at once, with no stroke.
- A flush stroke that's acknowledged during a shutdown still counts, and may finish a typed flush.
- Until its stop is confirmed, a parked pump counts as feeding, and a driver that it loses is restarted, only to stop it. One whose driver never comes back holds up its rivals, its header's typed flush and the end of the run.
- A parked pump's stop may be confirmed during a shutdown, which finishes the parking. The log has its driver's kill and then `parked`, once, and no `exit` after them.
- A start or a stroke that was sent before `park` may still be carried out, and such a stroke counts.
- A parked pump's trace stays until it's flushed for another feed or a typed flush. Parking ends a typed flush that was waiting only for that pump's target.
- A chemical that's listed twice has one trace. A `flush_ul` of 0 or `null` is refused.
- Each run counts from zero, so running again after a crash doses the whole of each target again, unless the operator lowers it first.
- An idle pump's hung driver pauses the feeds that clash with that pump, until a fresh driver has confirmed the stop, and then for a flush if the header has a flush pump. One that never comes back holds them up for good.
- If a pump's chemical or header changes between runs, the new plan is believed. So a pump that was left on holds up only the feeds that clash with it under that plan, and leaves only that plan's trace.
- At the start of a run every pump counts as feeding, since an earlier run may have left it on.
- A run is refused while a pump that isn't in its plan is on, can't be read or still has a driver, since its chemical and header are unknown. Deleting its folder says that the pump is gone. If that's a link, the link has to be deleted, since one that leads to no folder can't be read.
- A feed keeps its header until it reaches its target or is stopped. If two that clash could both start, the earlier one in the plan does.
- A run's strokes are how far the pump's counter has moved since its first acknowledgement. So a stroke that a lost driver made and never reported is acknowledged by the fresh driver's stop.
- A driver is also killed for a line that isn't in the protocol, an acknowledgement that it didn't owe, a counter that goes backward, or a stroke that doesn't move the counter. So a pump whose counter is reset can't be confirmed stopped until the next run.
- A driver's line that isn't believed is logged as `ignored`, and so is an acknowledgement that comes after its driver was killed. The log cuts a long line short.
- A log that nobody reads, as with a full pipe or Ctrl-S, holds up the supervisor. No stroke is made and no feed starts, but pumps that are on stay on, a hung driver isn't killed and `quit` isn't heard. No line is lost until a signal.
- After a signal, the log may hold the supervisor up for a second in all, counting the whole wait of the line that the signal came in. Every later line is dropped, and counts as lost. The runtime gives up on any one line 5 s after it began to wait, so a signal is obeyed within 5 s, or up to 6 if the log's longest wait only begins after it.
- The warning of a lost log is a reply like any other, so it follows those that are still unread. If the log recovers before a signal, its next line says how many were lost.
- The message of a run that can't start isn't a line of the log. If it's lost there's no warning, and the exit code is still 2.
- A hold-up of the supervisor's own, by its log or by Ctrl-Z, counts as at most one heartbeat against a driver or a shutdown. It doesn't wait for less than 5 ms at a time, so with a shorter heartbeat than that, both get longer than their usual time.
- After such a hold-up, a driver that looks hung isn't killed until all that the drivers have sent has been read and logged. So a slow log delays the kill of one that really is, by many seconds on a large skid.
- A driver is restarted half a second after it exits, however often it fails, unless its pump is parked and confirmed stopped. A run whose input has ended keeps waiting for it.
- A shutdown waits up to twelve heartbeats and a second for every pump to be confirmed stopped, and still replaces hung drivers meanwhile. A second Ctrl-C ends it at once.
- Replies that nobody reads are kept, and don't hold up the skid. Past a mebibyte of them, typed lines wait too, even `quit`. At its end a run waits for them and its table to be read, but for only two seconds after a signal.
- A reply to the operator that finds the output closed stops the skid, as `quit` does. One that a full disk refuses is lost, and the dosing goes on.
- A closed output and a last table that can't be written count as lost replies too. A failed write doesn't say how far it got, so if it wrote nothing, the newline after it leaves a blank line.
- A driver that loses its supervisor switches its pump off and exits. A pump has only one driver at a time.
- A header or a chemical that isn't listed in the plan is refused, and so are an unknown field, a repeated pump and a chemical that's incompatible with itself. Names have only lower-case letters, digits, _ and -, and a pump's has at most 255 of them. A time has to be at least 1 ms.
- A typed line that's too long is refused at its 1025th byte, without waiting for its newline. Only LF is a newline, so a CR before it counts toward the limit.
- Input that can't be read counts as ended, so a line that it leaves unfinished is refused for having no newline. An ending is blank if it has only white space.
- The plan, with its table, is read once. During a run, targets can change and pumps can be parked, but nothing else.
- `stroke_ms` is a limit, and not a rate. It counts from the acknowledgement that reports a stroke. So strokes are apart by that and the time that the driver takes, and lost time isn't made up. A run's first stroke doesn't wait for an earlier run's last.
- A counter that jumps forward is believed, so a pump can be `done` without its dose.
- A trace that's left after a typed flush has finished isn't flushed for that request, so exit code 0 doesn't say that the header is clean.
- A skid.json or a pumps folder that's a link to somewhere outside FOLDER is refused.
