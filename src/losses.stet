// What a run has failed to write: lines of its log, and replies to the operator. Dosing goes on
// without either, but the run can't then exit with 0.
import runtime

pub type Tally { has_lost_line: Bool = false, has_lost_reply: Bool = false }
  // No loss is forgotten.
  claim every method {
    (if old @has_lost_line { @has_lost_line })
      and (if old @has_lost_reply { @has_lost_reply })
      and if (old self).has_any() { @has_any() }
  }

pub shared port Losses = Tally { note_line, note_reply, has_any }

pub fn Tally.new() -> Tally {
  claim not result.has_any()

  Tally {}
}

// Returns true if it's the run's first lost line.
fn Tally.note_line(edit self) -> Bool {
  claim @has_lost_line and result == not old @has_lost_line

  // The harm: the line is noted, and the run still seems to have lost nothing.
  claim @has_any()

  not replace(edit @has_lost_line, true)
}

// Returns true if it's the run's first lost reply.
fn Tally.note_reply(edit self) -> Bool {
  claim @has_lost_reply and result == not old @has_lost_reply
  claim @has_any()

  not replace(edit @has_lost_reply, true)
}

fn Tally.has_any(self) -> Bool { @has_lost_line or @has_lost_reply }

// A write to the log has no result, but the runtime counts the lines that weren't written whole.
// This is a port so that a test can lose lines, which a simulated log never does.
pub port FailedLogWrites {
  count() -> Int
}

default FailedLogWrites = RuntimeCount {}

type RuntimeCount {}

RuntimeCount is FailedLogWrites {
  fn count(self) -> Int {
    runtime.read(:log_lost) else panic("a native program counts them")
  }
}

// This asks the runtime once more, in case a write has failed that nobody noted.
pub fn has_lost_anything() -> Bool { Losses.has_any() or FailedLogWrites.count() != 0 }
