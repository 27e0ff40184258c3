// Decides when a driver is hung. Its times are readings of the supervisor's Stopwatch.

// How many heartbeats in a row a driver has to miss. It has as long to acknowledge a command.
const missed_beats = 4

pub type Fault = silent | unresponsive

pub type Watchdog {
  patience: Duration,
  heard_at: Duration,
  // When the command that's still to be acknowledged was sent.
  pub readonly asked_at: Duration? = none,
}
  // A heartbeat doesn't excuse an acknowledgement, and nothing else counts as a heartbeat.
  claim every method { @patience == old @patience }
  claim every method except [note_beat] { @heard_at == old @heard_at }
  claim every method except [note_command, note_ack] { @asked_at == old @asked_at }

pub fn patience(heartbeat: Duration) -> Duration { heartbeat * missed_beats }

pub fn Watchdog.new(heartbeat: Duration, now: Duration) -> Watchdog {
  claim result.patience == heartbeat * 4 and result.heard_at == now and result.asked_at is none

  Watchdog { patience: patience(heartbeat), heard_at: now }
}

pub fn Watchdog.note_beat(edit self, now: Duration) {
  claim @heard_at == now

  @heard_at = now
}

pub fn Watchdog.note_command(edit self, now: Duration) {
  claim @asked_at == now

  @asked_at = now
}

pub fn Watchdog.note_ack(edit self) {
  claim @asked_at is none

  @asked_at = none
}

// When there will be a fault, unless the driver is heard from first.
pub fn Watchdog.deadline(self) -> Duration { min(@heard_at, @asked_at else @heard_at) + @patience }

pub fn Watchdog.fault(self, now: Duration) -> Fault? {
  claim (result == :silent) == (now >= @heard_at + @patience)

  // The loop sleeps until the deadline, so there's no fault before that, and always one from then.
  claim (result is not none) == (now >= @deadline())
  claim (result is none)
    == (now < @heard_at + @patience and if @asked_at is some(asked) { now < asked + @patience })

  if now >= @heard_at + @patience { return :silent }
  if @asked_at is some(asked) and now >= asked + @patience { return :unresponsive }
  none
}
