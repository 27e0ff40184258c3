// The log of what passes between the supervisor and its drivers.
import exec
import logging
import ./log_time { LogTime }
import ./losses { FailedLogWrites, Losses }
import ./protocol { Ack, Command }
import ./pump { Pump }
import ./replies { Replies }

pub fn command(pump: Pump, sent: Command) {
  write(:info, "command", pump, [("command", "{sent.name}")])
}

pub fn ack(pump: Pump, received: Ack) {
  numbers: List<(LogLine, Int)> = [("counter", received.counter), ("strokes", pump.strokes)]
  write(:info, "ack", pump, [("command", "{received.command.name}")], numbers)
}

// A line that wasn't believed, or that came after its driver was given up on.
pub fn ignored(pump: Pump, line: [u8]) {
  write(:warn, "ignored", pump, [("line", "{line.utf8_lossy()}")])
}

// The pid is 0 if the driver didn't start.
pub fn launch(pump: Pump, is_restart: Bool, pid: Int) {
  if is_restart {
    write(:warn, "restart", pump, numbers: [("pid", pid)])
  } else {
    write(:info, "launch", pump, numbers: [("pid", pid)])
  }
}

pub table KillReason | level: logging.Level | explanation: LogLine {
  missed_heartbeats  | :warn                | "it missed its heartbeats"
  missed_ack         | :warn                | "it didn't acknowledge a command"
  bad_line           | :warn                | "it broke the protocol"
  parked             | :info                | "its pump is parked"
  shutdown           | :info                | "the supervisor is ending"
}

pub fn kill(pump: Pump, reason: KillReason) {
  write(reason.level, "kill", pump, [("reason", reason.explanation)])
}

pub fn exit(pump: Pump, status: exec.ExitStatus) {
  write(:warn, "exit", pump, [("status", "{status}")])
}

// What a driver wrote to its standard error.
pub fn complaint(pump: Pump, text: [u8]) {
  write(:warn, "complaint", pump, [("text", "{text.trim().utf8_lossy()}")])
}

pub fn target(pump: Pump) {
  write(:info, "target", pump, numbers: [("target_ul", pump.target_ul)])
}

// This flush pump has cleared its header of that chemical's trace.
pub fn flushed(pump: Pump, chemical: Str) {
  write(:info, "flushed", pump, [("chemical", "{chemical}")])
}

// This pump is confirmed stopped, and its driver has been killed for good.
pub fn parked(pump: Pump) { write(:info, "parked", pump) }

// The supervisor is ending, and this pump may still be on.
pub fn unconfirmed(pump: Pump) { write(:error, "unconfirmed", pump) }

pub fn console_lost() { log(:warn, "the operator's input can't be read") }

pub fn reply_lost() { log(:warn, "a reply was lost") }

fn write(
  level: logging.Level,
  event: LogLine,
  pump: Pump,
  details: [(LogLine, LogLine)] = [],
  numbers: [(LogLine, Int)] = [],
) {
  claim log(level, event, _, numbers) called

  var fields: List<(LogLine, LogLine)> = [("pump", "{pump.plan.name}")]
  fields.extend(details)
  log(level, event, fields, numbers)
}

// Dosing goes on without the log, since stopping disinfection is worse than a gap in the record.
fn log(
  level: logging.Level,
  event: LogLine,
  fields: [(LogLine, LogLine)] = [],
  numbers: [(LogLine, Int)] = [],
) {
  // A line counts as lost just when it's dropped, or the runtime has failed to write one.
  claim (Losses.note_line called)
    == (LogTime.has_time_left returned false
      or any FailedLogWrites.count returned failures { failures != 0 })

  // The harm: a line is left out for some other reason, and nobody knows.
  claim logging.log(level, event, fields, numbers) called or Losses.note_line called

  if not LogTime.has_time_left() { return lose_line() }
  began = Clock.monotonic()
  logging.log(level, event, fields, numbers)
  log_time.note_line(Clock.monotonic() - began)
  if FailedLogWrites.count() != 0 { lose_line() }
}

fn lose_line() {
  is_first = Losses.note_line()
  if is_first { Replies.add("warning: the log can't be written") }
}
