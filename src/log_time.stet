// How long the log may hold up the supervisor. That's for as long as it needs, until a signal. The
// runtime then limits only the wait for each line, so a slow reader could still take minutes.
import sockets { Signals }
import tasks
import unix

// This is for all the lines after a signal, and the one that was being written when it came.
const time_after_signal = 1s

// A line that takes less than this hasn't waited for the reader.
const shortest_hold_up = 100us

// A signal cancels a task only at a later wait, and not at all in a shutdown. This sees it at once.
unique type SignalWatch { level: Int } cleanup release(level)

fn release(level: Int) { _ = Signals.release(level, false) }

pub type Allowance { signals: SignalWatch?, used: Duration = 0s, has_dropped: Bool = false }

pub shared port LogTime = Allowance { signal_level, spend, admit_line, has_dropped_lines }

// Takes the signals and the grace period of the `sockets.until_signal` that it's made in.
pub fn Allowance.new(signals: [unix.SignalKind], grace: Duration) -> Allowance {
  :held(level, _) = Signals.catch(signals, false, grace.ms())
    else return Allowance { signals: none }
  Allowance { signals: SignalWatch { level } }
}

fn Allowance.signal_level(self) -> Int? { @signals?.level }
fn Allowance.spend(edit self, time: Duration) { @used += time }
fn Allowance.has_dropped_lines(self) -> Bool { @has_dropped }

// Returns false, and counts the line as dropped, if the log's time is up.
fn Allowance.admit_line(edit self) -> Bool {
  if @used >= time_after_signal { @has_dropped = true }
  not @has_dropped
}

// Notes how long the log has just taken over a line.
pub fn note_line(time: Duration) {
  if time < shortest_hold_up { return }
  level = LogTime.signal_level() else return
  if tasks.uncanceled(forever, () => Signals.received(level, 0)) is :ok(_) { LogTime.spend(time) }
}
