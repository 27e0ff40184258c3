// Decides when a driver is hung.

// How many heartbeats in a row a driver has to miss. It has as long to acknowledge a command.
const missed_beats = 4

pub type Fault = silent | unresponsive

pub type Watchdog {
  patience: Duration,
  heard_at: MonotonicTime,
  // When the command that's still to be acknowledged was sent.
  asked_at: MonotonicTime? = none,
}

pub fn patience(heartbeat: Duration) -> Duration { heartbeat * missed_beats }

pub fn Watchdog.new(heartbeat: Duration, now: MonotonicTime) -> Watchdog {
  Watchdog { patience: patience(heartbeat), heard_at: now }
}

pub fn Watchdog.note_beat(edit self, now: MonotonicTime) { @heard_at = now }
pub fn Watchdog.note_command(edit self, now: MonotonicTime) { @asked_at = now }
pub fn Watchdog.note_ack(edit self) { @asked_at = none }

// When there will be a fault, unless the driver is heard from first.
pub fn Watchdog.deadline(self) -> MonotonicTime {
  min(@heard_at, @asked_at else @heard_at) + @patience
}

pub fn Watchdog.fault(self, now: MonotonicTime) -> Fault? {
  if now >= @heard_at + @patience { return :silent }
  if @asked_at is some(asked) and now >= asked + @patience { return :unresponsive }
  none
}
