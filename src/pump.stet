// What the supervisor knows of one pump, which is what it has commanded and what was acknowledged.
import ./plan { PumpPlan }
import ./protocol { Ack, Command }

// `awaited` is the command that the driver has yet to acknowledge.
pub table Phase | awaited: Command? {
  unattended    | none  // Its driver is hung, dead or not yet started.
  unchecked     | none  // It has a fresh driver, which hasn't been told to stop it yet.
  stopping      | :stop
  stopped       | none
  starting      | :start
  feeding       | none
  stroking      | :stroke
}

pub type Pump {
  pub readonly plan: PumpPlan,
  pub readonly target_ul: Size,
  pub readonly phase: Phase = :unattended,
  // True from a start command until a stop is acknowledged, whatever becomes of the driver.
  pub readonly is_enabled: Bool = false,
  // The pump's own stroke counter, as of the latest acknowledgement.
  pub readonly counter: Size? = none,
  // The strokes that have been acknowledged in this run.
  pub readonly strokes: Size = 0,
  // The operator has taken it out of the run. It still counts as feeding until it's stopped.
  pub readonly is_parked: Bool = false,
}
  claim if @phase is :stopped { not @is_enabled }
  claim if @phase is :starting | :feeding | :stroking { @is_enabled }
  claim @strokes <= (@counter else 0)
  claim if @is_parked { @plan.flush_ul is none }
  claim if @counter is none { @phase is :unattended | :unchecked | :stopping }

  // Only an acknowledgement clears a pump, or changes its dose.
  claim every method except [acknowledge] {
    if (old self).counts_as_feeding() { @counts_as_feeding() }
  }

  claim every method except [acknowledge] {
    (if old @is_enabled { @is_enabled }) and @strokes == old @strokes and @counter == old @counter
  }

  // Without a driver, the only way on is to get a fresh one.
  claim every method {
    if old @phase == :unattended { @phase is :unattended | :unchecked }
  }

  claim every method { identical(@plan, old @plan) }
  claim every method except [set_target] { @target_ul == old @target_ul }
  claim every method except [park] { @is_parked == old @is_parked }

// An earlier run may have left the pump on, so it begins as one whose driver is lost.
pub fn Pump.new(plan: PumpPlan) -> Pump {
  claim result.counts_as_feeding() and not result.is_enabled and result.strokes == 0
  claim result.target_ul == plan.target_ul and result.counter is none and not result.is_parked

  Pump { plan, target_ul: plan.target_ul }
}

pub fn Pump.counts_as_feeding(self) -> Bool {
  claim result == (@phase != :stopped)

  @phase is not :stopped
}

pub fn Pump.dosed_ul(self) -> i128 {
  claim result == @strokes * @plan.stroke_ul

  i128(@strokes) * i128(@plan.stroke_ul)
}

// Whether another whole stroke fits within the target, even if the pump is parked and won't make
// it.
pub fn Pump.has_room_for_stroke(self) -> Bool {
  claim result == ((@strokes + 1) * @plan.stroke_ul <= @target_ul)

  @dosed_ul() + i128(@plan.stroke_ul) <= i128(@target_ul)
}

pub fn Pump.wants_to_feed(self) -> Bool { not @is_parked and @has_room_for_stroke() }

// A parked pump needs its driver only until its stop is confirmed.
pub fn Pump.is_released(self) -> Bool {
  claim result == (@is_parked and @phase == :stopped)

  @is_parked and not @counts_as_feeding()
}

pub fn Pump.has_driver(self) -> Bool {
  claim result == (@phase != :unattended and not @is_released())

  @phase is not :unattended and not @is_released()
}

pub fn Pump.park(edit self) {
  require not @plan.is_flush_pump()
  claim identical(self, Pump { ..old self, is_parked: true })

  @is_parked = true
}

pub fn Pump.set_target(edit self, target_ul: Size) {
  claim @target_ul == target_ul and @phase == old @phase

  @target_ul = target_ul
}

pub fn Pump.lose_driver(edit self) {
  require not @is_released()
  claim @phase == :unattended and @counts_as_feeding()

  @phase = :unattended
}

pub fn Pump.attach_driver(edit self) {
  require @phase == :unattended

  @phase = :unchecked
}

// Notes that the command is being sent to the driver.
pub fn Pump.issue(edit self, command: Command) {
  require match command {
    :start => @phase is :stopped
    :stroke => @phase is :feeding
    :stop => @phase is :unchecked | :feeding
  }

  claim @phase.awaited == command

  @phase = match command {
    :start => :starting
    :stroke => :stroking
    :stop => :stopping
  }

  if command is :start { @is_enabled = true }
}

// Whether the driver owes this acknowledgement, and its counter could be the pump's. The phases are
// spelled out, so that a slip in the table of phases can't change this too.
pub spec fn is_believable(pump: Pump, ack: Ack) -> Bool {
  match ack.command {
    :start => pump.phase == :starting and ack.counter >= (pump.counter else 0)
    :stroke => pump.phase == :stroking and ack.counter > (pump.counter else 0)
    :stop => pump.phase == :stopping and ack.counter >= (pump.counter else 0)
  }
}

// What a believed acknowledgement makes of a pump.
pub spec fn has_taken_in(was: Pump, ack: Ack, pump: Pump) -> Bool {
  pump.counter == ack.counter
    and pump.strokes == was.strokes + ack.counter - (was.counter else ack.counter)
    and pump.phase == (if ack.command == :stop { Phase.stopped } else { :feeding })
}

// Returns false, and changes nothing, unless the driver owed this acknowledgement and its counter
// is believable. The dose follows the counter, so a stroke that a lost driver made and never
// reported is acknowledged by the next driver's stop.
pub fn Pump.acknowledge(edit self, ack: Ack) -> Bool {
  claim result == is_believable(old self, ack)
  claim if result { has_taken_in(old self, ack, self) } else { identical(self, old self) }

  if @phase.awaited != ack.command { return false }
  new_strokes = ack.counter - (@counter else ack.counter)
  if new_strokes < 0 or (ack.command is :stroke and new_strokes == 0) { return false }

  @strokes += new_strokes
  @counter = ack.counter
  @is_enabled = ack.command is not :stop
  @phase = if @is_enabled { :feeding } else { :stopped }
  true
}
