# Notes

## Open questions
None.

## Rules that must always hold
1. Two incompatible chemicals are never both enabled on one header. So a feed is granted only if every chemical already enabled there is compatible with it.
2. A pump whose driver is hung or restarting counts as feeding until a fresh driver confirms that it has stopped.
3. A driver that misses its heartbeats is killed and restarted.
4. A pump's reported dose is its acknowledged strokes times its stroke volume, in whole microlitres.
5. A dosing pump is never told to dose past its target, even across restarts of its driver.
6. Within a run, a pump's strokes are at least `stroke_ms` apart, even if its driver is late or is restarted.
7. On a header with a flush pump, a whole flush comes between a chemical's last counting as feeding and any start or stroke of one that clashes with it, whatever drivers hang, and from one run to the next.
8. A flush pump strokes only while a waiting feed or a typed flush needs it.
9. Once `park` has been answered with `ok`, that pump is never told to start or stroke again in that run, and once its stop is confirmed it has no driver. Parking changes no other pump's target, and takes no stroke off any pump's total.
10. Only a whole typed line, with its newline, is obeyed, and no part of one that's too long.
11. Every command, acknowledgement, kill and restart is written to the log, with its pump. A run that exits with 0 has lost none of them, and has written every reply whole.
12. A lost log alone changes no dose, and never hides that a pump may still be on. A slow log alone never gets a driver killed, and however slow it is, one signal stops every pump whose driver answers.

## Other rules

### Starting
- Names have only lower-case letters, digits, _ and -, and a pump's has at most 255 of them. A time has to be at least 1 ms. A plan is also refused for an unknown field, a chemical that's incompatible with itself, or a `flush_ul` of 0 or `null`.
- If a pump's chemical or header changes between runs, the new plan is believed. So a pump that was left on holds up only the feeds that clash with it under that plan, and leaves only that plan's trace.
- A pump outside the plan also keeps a run from starting if it can't be read or still has a driver. Deleting its folder says that the pump is gone. If that's a link, the link has to be deleted, since one that leads to no folder can't be read.

### Dosing
- A feed keeps its header until it reaches its target or is stopped. If two that clash could both start, the earlier one in the plan does.
- `stroke_ms` is a limit, and not a rate. So strokes are apart by that and the time that the driver takes, and lost time isn't made up. A run's first stroke doesn't wait for an earlier run's last.
- A run's strokes are how far the pump's counter has moved since its first acknowledgement. So a stroke that a lost driver made and never reported is acknowledged by the fresh driver's stop. A real pump needs such a counter too, or that stroke could be repeated.

### Drivers
- A pump has only one driver at a time. A driver switches its pump off and exits if its input ends.
- A driver is also killed for a line that isn't in the protocol, an acknowledgement that it didn't owe, a counter that goes backward, or a stroke that doesn't move the counter. So a pump whose counter is reset can't be confirmed stopped until the next run.
- Such a line is logged as `ignored`, and so is an acknowledgement that comes after its driver was killed. The log cuts a long line short.
- A driver is restarted half a second after it exits, however often it fails, and a run whose input has ended keeps waiting for it.
- Even an idle pump's lost driver pauses the feeds that clash with that pump, and leaves a trace. A driver that never comes back holds up for good the feeds that clash with its pump, or that need its flush.
- A shutdown waits up to twelve heartbeats and a second for every pump to be confirmed stopped, and still replaces hung drivers meanwhile.
- The supervisor doesn't wait for less than 5 ms at a time. So with a shorter heartbeat than that, a driver and a shutdown both get longer than their usual time.

### Flushing
- A run begins with a trace of every listed chemical but the flush pump's own. A chemical that's listed twice has one trace.
- Flush strokes add up across pauses and restarts, and count toward all the traces whose chemicals aren't feeding. Each stroke command counts at most once, and only if the next acknowledgement shows that the counter moved, even if that's a fresh driver's stop or comes in a shutdown. Any other move of the counter is in the table, but flushes nothing.
- When a trace goes, the log has `flushed`, with the `chemical`. A feed then starts without waiting for the flush pump's stop.
- A pump is `waiting for a flush` only if it has a stroke to make, isn't parked and is held back by nothing else.
- A typed flush pauses while any dosing pump on its header counts as feeding, even one of the flush pump's own chemical. On a header that's already clean and has nothing left to dose, it ends at once, with no stroke.
- A flush pump's row has its strokes and volume for the whole run. It's `stopped short` if the run was stopped with its typed flush unfinished.

### Parking
- A start or a stroke that was sent before `park` may still be carried out, and such a stroke counts. A driver that's lost before the stop is confirmed is restarted, only to stop the pump, even during a shutdown.
- The log then has the driver's kill and `parked`, once, and no `exit` after them. The row keeps its strokes, dose and target, and the pump is short only if another whole stroke would have fitted.
- A parked pump's trace stays until it's flushed for another feed or a typed flush. Parking ends a typed flush that was waiting only for that pump's target.

### Typed lines and replies
- A line that's too long gets one error, at its 1025th byte, without waiting for its newline. Only LF is a newline, so a CR before it counts toward the limit.
- If the input ends partway through a line that isn't too long and has more than white space, the reply is `error: the last line has no newline`. Input that can't be read counts as ended.
- Replies that nobody reads are kept, and don't hold up the skid. Past a mebibyte of them, typed lines wait too, even `quit`. At its end a run waits for them and its table to be read, but for only two seconds after a signal.
- If a reply or the last table can't be written whole, the log has `a reply was lost`, once in a run, and what's printed next begins on a new line. A failed write doesn't say how far it got, so that may leave a blank line. If the output is closed, the skid also stops, as at `quit`.

### A lost or slow log
- When a line of the log is first lost, `warning: the log can't be written` is printed at once, after any replies that are still unread. Each later line is still tried, and if the log recovers before a signal, its next line says how many were lost.
- A log that's slow or unread, as with a full pipe or Ctrl-S, loses no line until a signal. While it holds the supervisor up, no stroke is made, no feed starts, no hung driver is killed, and `park` and `quit` aren't heard.
- After a signal, the log may hold the supervisor up for a second in all, counting the whole wait of the line that the signal came in. Every later line is dropped, and counts as lost. The runtime gives up on any one line after 5 s, so a signal is obeyed within 5 s, or up to 6 if the log's longest wait only begins after it.
- A hold-up of the supervisor's own, by its log or by Ctrl-Z, counts as at most one heartbeat against a driver or a shutdown. A driver that then looks hung isn't killed until all that the drivers have sent has been read and logged. So a slow log delays the kill of one that really is hung, by many seconds on a large skid.
