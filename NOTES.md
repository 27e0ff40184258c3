# Notes

## Open questions
- **What hardware do the drivers drive?** SPEC.md names none, so each pump is simulated by a file. It stays switched on if its driver dies, and it has a stroke counter that a fresh driver can read. A real pump needs such a counter too, or a stroke that's cut off by a restart could be repeated.
- **Does a header need flushing between incompatible chemicals?** SPEC.md only forbids enabling both at once, so the second starts as soon as the first is confirmed stopped.
- **What if an idle pump's driver hangs while an incompatible chemical is feeding?** SPEC.md says that the idle pump now counts as feeding, and nothing can prevent that. The running feed is stopped at once, and resumes when a fresh driver has confirmed the stop. So one driver that never comes back holds up every feed that conflicts with its pump.
- **Should a target outlast the supervisor?** SPEC.md doesn't say so. Each run counts from zero, so running again after a crash doses the whole of each target again, unless the operator lowers it first.

## Rules that must always hold
1. Two incompatible chemicals are never both enabled on one header.
2. A pump whose driver is hung or restarting counts as feeding until a fresh driver confirms that it has stopped.
3. A feed is granted only if every chemical already enabled on its header is compatible with it.
4. A pump's reported dose is its acknowledged strokes times its stroke volume, in whole microlitres.
5. A pump is never told to dose past its target, even across restarts of its driver.
6. A driver that misses its heartbeats is killed and restarted.
7. Every command, acknowledgement, kill and restart is in the log, with its pump.
