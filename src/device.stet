// A simulated metering pump. This is the module to replace for real hardware.
//
// A pump is a folder with a file named state, which holds a line such as "on 17": its switch, and
// its stroke counter. Like a real pump, it stays as it is when its driver dies.
import error
import io
import ./protocol { Command }

data State { is_on: Bool, counter: Size }

// The lock keeps a fresh driver from confirming a stop while an older one could still undo it.
pub type Device { file: Path, lock: io.Lock }

// Fails if another driver has this pump.
pub fn Device.open(folder: Path) -> Device {
  io.make_folders(folder)
  Device { file: "{folder}/state", lock: io.lock("{folder}/", 0s) }
}

// Returns the stroke counter as the command left it.
pub fn Device.perform(self, command: Command) -> Size {
  var state = @read()
  match command {
    :start => state.is_on = true
    :stop => state.is_on = false
    :stroke => {
      error.check(state.is_on, "a pump that's off can't stroke")
      state.counter = Size.of(state.counter + 1) else fail error.other("the counter is full")
    }
  }

  switch = if state.is_on { "on" } else { "off" }
  io.save(@file, "{switch} {state.counter}\n")
  state.counter
}

// A pump that can't be read may be on, and so may one that still has a driver.
pub fn is_off(folder: Path) -> Bool {
  (io.stat(folder)?.kind == :folder and not Device.open(folder).read().is_on) catch _ { false }
}

fn Device.read(self) -> State {
  line = io.read(@file) catch io.Error { reason: :missing, .. } {
    return State { is_on: false, counter: 0 }
  }

  parse_state(line) else fail error.other("the pump's state is damaged")
}

fn parse_state(line: [u8]) -> State? {
  [switch, digits] = line.words().list() else return none
  if switch is not "on" | "off" { return none }
  State { is_on: switch == "on", counter: try Size.of(try digits.parse_digits(10)) }
}
