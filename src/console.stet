// What the operator can type while the skid runs, and the status that's printed.
import unicode
import ./skid { Skid }

pub type Request =
  | target(pump: Size, microlitres: Size)
  | flush(header: Text)
  | park(pump: Size)
  | status
  | quit

pub table Mistake | message: Str {
  unknown_request | "the commands are: target PUMP MICROLITRES, flush HEADER, park PUMP, status, quit"
  unknown_pump    | "there's no such pump"
  unknown_header  | "there's no such header"
  no_flush_pump   | "that header has no flush pump"
  takes_no_target | "a flush pump has no target"
  never_parked    | "a flush pump can't be parked"
  parked_pump     | "that pump is parked"
  bad_volume      | "a target is a whole number of microlitres"
  long_line       | "a line can't be over 1024 bytes"
  no_newline      | "the last line has no newline"
}

const max_line_bytes = 1024

// The line that's being typed. A streams.LineReader wouldn't refuse a long one until its newline,
// which may never come.
pub type LineBuffer {
  kept: List<u8> = [],
  is_refused: Bool = false,
  since_newline: ProofOnly<List<u8>> = proof_only([]),
}
  claim @is_refused == (@since_newline.size > 1024)
  claim if not @is_refused { @kept == @since_newline }
  claim @kept.size <= 1024

pub fn LineBuffer.new() -> LineBuffer {
  claim result.since_newline.is_empty()

  LineBuffer {}
}

// Returns the line that this byte ends, if any. Fails at the byte that makes a line too long, and
// skips the rest of that line.
pub fn LineBuffer.add(edit self, byte: u8) -> List<u8>? {
  spec before = old @since_newline
  claim if byte == '\n' { @since_newline.is_empty() } else { @since_newline == before + [byte] }
  claim fails == (byte != '\n' and before.size == 1024)
  claim if succeeds {
    (result is not none) == (byte == '\n' and before.size <= 1024)
  }

  // The harm: a part of a line is taken for a request.
  claim if succeeds and result is some(line) { line == before }

  if byte == '\n' {
    ended = replace(edit self, LineBuffer.new())
    return if ended.is_refused { none } else { take ended.kept }
  }

  @since_newline = proof_only(@since_newline + [byte])
  if @is_refused { return none }
  if @kept.size == max_line_bytes {
    @is_refused = true
    fail Mistake.long_line
  }

  @kept.push(byte)
  none
}

// Whether a line has begun that isn't blank, and hasn't been refused already.
pub fn LineBuffer.is_partway(self) -> Bool { not @is_refused and @kept.words().count() > 0 }

// Returns none for a blank line.
pub fn parse(line: [u8], skid: Skid) -> Request? {
  claim if succeeds and result is some(:target(index, _)) { index < skid.pumps.size }
  claim if succeeds and result is some(:target(index, microlitres)) {
    line.words().list() is ["target", name, digits]
      and skid.pumps[index].plan.name.bytes == name
      and skid.pumps[index].plan.flush_ul is none
      and not skid.pumps[index].is_parked
      and digits.parse_digits(10) is some(number)
      and number == microlitres
  }

  claim if succeeds and result is some(:flush(header)) {
    line.words().list() is ["flush", name] and header.bytes == name and any pump in skid.pumps {
      pump.plan.header == header and pump.plan.flush_ul is not none
    }
  }

  claim if succeeds and result is some(:park(index)) {
    index < skid.pumps.size
      and line.words().list() is ["park", name]
      and skid.pumps[index].plan.name.bytes == name
      and skid.pumps[index].plan.flush_ul is none
  }

  pumps = skid.pumps
  match line.words().list() {
    [] => none
    ["status"] => :status
    ["quit"] => :quit
    ["flush", name] => {
      if not skid.headers.any(header => header.bytes == name) { fail Mistake.unknown_header }
      index = pumps.find_where(pump => pump.plan.is_flush_pump() and pump.plan.header.bytes == name)
      :flush(pumps[index else fail Mistake.no_flush_pump].plan.header)
    }
    ["park", name] => {
      index = find_pump(skid, name)
      if pumps[index].plan.is_flush_pump() { fail Mistake.never_parked }
      :park(index)
    }
    ["target", name, digits] => {
      index = find_pump(skid, name)
      if pumps[index].plan.is_flush_pump() { fail Mistake.takes_no_target }
      if pumps[index].is_parked { fail Mistake.parked_pump }
      number = digits.parse_digits(10) else fail Mistake.bad_volume
      :target(index, Size.of(number) else fail Mistake.bad_volume)
    }
    else => fail Mistake.unknown_request
  }
}

fn find_pump(skid: Skid, name: [u8]) -> Size {
  skid.pumps.find_where(pump => pump.plan.name.bytes == name) else fail Mistake.unknown_pump
}

pub fn status(skid: Skid) -> Text {
  var rows: List<List<Text>> = [
    ["pump", "header", "chemical", "strokes", "dosed_ul", "target_ul", "state"],
  ]
  for index, pump in skid.pumps {
    rows.push([
      pump.plan.name,
      pump.plan.header,
      pump.plan.chemical,
      "{pump.strokes}",
      "{pump.dosed_ul()}",
      if pump.plan.is_flush_pump() { "-" } else { "{pump.target_ul}" },
      state(skid, index),
    ])
  }

  unicode.format_table(rows, [:left, :left, :left, :right, :right, :right]).trim_end()
}

fn state(skid: Skid, index: Size) -> Text {
  require index < skid.pumps.size

  // The harm: the operator takes a pump that may be on for one that's off.
  claim (skid.pumps[index].phase != :stopped)
    == (result == "feeding"
      or result == "no driver, counts as feeding"
      or result == "stop unconfirmed, counts as feeding")

  claim if result == "done" { not skid.pumps[index].has_room_for_stroke() }
  claim (result == "parked") == skid.pumps[index].is_released()

  // The harm: the run ends with a header that the operator takes for clean.
  claim if result == "standing by" and skid.is_halted {
    not skid.flush_requests.has(skid.pumps[index].plan.header)
  }

  pump = skid.pumps[index]
  match pump.phase {
    :unattended | :unchecked => "no driver, counts as feeding"
    :stopping => "stop unconfirmed, counts as feeding"
    :starting | :feeding | :stroking => "feeding"
    :stopped if pump.is_parked => "parked"
    :stopped if pump.plan.is_flush_pump() => {
      is_unfinished = skid.flush_requests.has(pump.plan.header)
      if skid.is_halted and is_unfinished { "stopped short" } else { "standing by" }
    }
    :stopped if not pump.has_room_for_stroke() => "done"
    :stopped if skid.is_halted => "stopped short"
    :stopped if skid.waits_for_flush(index) => "waiting for a flush"
    :stopped => match skid.request_feed(index) {
      :refused(conflict) => "waiting for {conflict}"
      :granted => "about to start"
    }
  }
}
