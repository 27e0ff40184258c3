// How long the log may hold up the supervisor. That's for as long as it needs, until a signal. The
// runtime then limits only the wait for each line, so a slow reader could still take minutes.
import sockets { Signals }
import tasks
import unix

// This is for all the lines after a signal, and the one that was being written when it came.
const time_after_signal = 1s

// A line that takes less than this hasn't waited for the reader.
const shortest_hold_up = 100us

// A signal cancels a task only at a later wait, and not at all in a shutdown. This sees it at once.
//
// The runtime keeps those who catch signals on a stack, and calls each entry a level. This one's
// number is the handle for asking what it has caught, and for taking it off the stack again.
unique type SignalWatch { level: Int } cleanup release(level)

// With `failed`, a later exit code other than 0 would be replaced by death from the signal.
fn release(level: Int) { _ = Signals.release(level, failed: false) }

pub type Allowance { signals: SignalWatch?, used: Duration = 0s }

pub shared port LogTime = Allowance { signal_level, spend, has_time_left }

// Takes the signals and the grace period of the `sockets.until_signal` that it's made in. The
// signals aren't muted, since that has to get them too.
pub fn Allowance.new(signals: [unix.SignalKind], grace: Duration) -> Allowance {
  :held(level, _) = Signals.catch(signals, mutes: false, ms: grace.ms())
    else return Allowance { signals: none }
  Allowance { signals: SignalWatch { level } }
}

fn Allowance.signal_level(self) -> Int? { @signals?.level }
fn Allowance.spend(edit self, time: Duration) { @used += time }
fn Allowance.has_time_left(self) -> Bool { @used < time_after_signal }

// Notes how long the log has just taken over a line.
pub fn note_line(time: Duration) {
  if time >= shortest_hold_up and has_had_signal() { LogTime.spend(time) }
}

fn has_had_signal() -> Bool {
  level = LogTime.signal_level() else return false
  tasks.uncanceled(forever, () => Signals.received(level, ms: 0)) is :ok(_)
}
