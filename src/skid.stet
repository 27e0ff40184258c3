// All the pumps of a skid, and the choice of each one's next command. A pump is known by its
// position in the plan.
import ./interlock { Header, Table }
import ./plan { Plan }
import ./protocol { Ack, Command }
import ./pump { Pump, has_taken_in, is_believable }

pub type Skid {
  pub readonly incompatible: Table,
  pub readonly pumps: List<Pump>,
  // Once it's halted, every feed is stopped and none starts, whatever the targets are.
  pub readonly is_halted: Bool = false,
}
  // Two incompatible chemicals are never both enabled on one header.
  claim every a in 0..@pumps.size {
    every b in 0..@pumps.size {
      if a != b and clash(@incompatible, @pumps[a], @pumps[b]) {
        not (@pumps[a].is_enabled and @pumps[b].is_enabled)
      }
    }
  }

  claim every method {
    @incompatible == old @incompatible and @pumps.size == old @pumps.size
  }

  claim every method {
    every index, was in old @pumps { identical(@pumps[index].plan, was.plan) }
  }

  // Only the operator changes a target or halts the skid, and nothing undoes a halt.
  claim every method except [set_target] {
    every index, was in old @pumps { @pumps[index].target_ul == was.target_ul }
  }

  claim every method except [halt] { @is_halted == old @is_halted }

  // Only an acknowledgement clears a pump, or changes its dose.
  claim every method except [acknowledge] {
    every index, was in old @pumps {
      (if was.phase != :stopped { @pumps[index].phase != :stopped })
        and (if was.is_enabled { @pumps[index].is_enabled })
        and @pumps[index].strokes == was.strokes
        and @pumps[index].counter == was.counter
    }
  }

spec fn clash(incompatible: Table, a: Pump, b: Pump) -> Bool {
  a.plan.header == b.plan.header and incompatible.forbids(a.plan.chemical, b.plan.chemical)
}

// Every other pump that clashes with this one has been confirmed stopped.
spec fn is_clear(skid: Skid, index: Int) -> Bool {
  every other in 0..skid.pumps.size {
    if clash(skid.incompatible, skid.pumps[index], skid.pumps[other]) {
      skid.pumps[other].phase == :stopped
    }
  }
}

spec fn keeps_other_pumps(was: Skid, skid: Skid, index: Int) -> Bool {
  was.pumps.size == skid.pumps.size and every other, pump in was.pumps {
    if other != index { identical(skid.pumps[other], pump) }
  }
}

pub fn Skid.new(plan: Plan) -> Skid {
  claim every pump in result.pumps { pump.phase == :unattended }
  claim result.pumps.size == plan.pumps.size
  claim every index, pump in result.pumps { identical(pump.plan, plan.pumps[index]) }
  claim every pump in result.pumps {
    pump.target_ul == pump.plan.target_ul and pump.strokes == 0 and pump.counter is none
  }

  claim every pair in plan.incompatible { result.incompatible.forbids(pair.0, pair.1) }
  claim result.incompatible == plan.table() and not result.is_halted

  Skid { incompatible: plan.table(), pumps: plan.pumps.map(each => Pump.new(each)) }
}

fn Skid.header(self, name: Str) -> Header {
  claim every pump in @pumps {
    if pump.plan.header == name and pump.phase != :stopped {
      result.feeding.has(pump.plan.chemical)
    }
  }

  claim every chemical in result.feeding {
    any pump in @pumps {
      pump.plan.header == name and pump.phase != :stopped and pump.plan.chemical == chemical
    }
  }

  var feeding = List<Text>()
  for pump in @pumps {
    if pump.plan.header == name and pump.counts_as_feeding() { feeding.push(pump.plan.chemical) }
  }

  Header { feeding }
}

// Decides whether this pump may feed its header as things stand.
pub fn Skid.request_feed(self, index: Size) -> interlock.Decision {
  require index < @pumps.size
  claim (result is :granted) == is_clear(self, index)

  wanted = @pumps[index].plan
  interlock.decide(wanted.chemical, @header(wanted.header), @incompatible)
}

fn Skid.should_feed(self, index: Size) -> Bool {
  require index < @pumps.size

  not @is_halted and @pumps[index].needs_stroke() and @request_feed(index) is :granted
}

// Returns the command to send to this pump's driver now, if any, and takes it as sent. A running
// feed has to be granted again before each stroke, since a pump that clashes with it may have lost
// its driver.
pub fn Skid.next_command(edit self, index: Size, is_stroke_due: Bool) -> Command? {
  require index < @pumps.size
  spec was = (old @pumps)[index]
  spec may_feed = not (old @is_halted)
    and is_clear(old self, index)
    and (was.strokes + 1) * was.plan.stroke_ul <= was.target_ul

  claim (result == :start) == (was.phase == :stopped and may_feed)
  claim (result == :stroke) == (was.phase == :feeding and may_feed and is_stroke_due)
  claim (result == :stop) == (was.phase == :unchecked or (was.phase == :feeding and not may_feed))
  claim if result == :start { @pumps[index].is_enabled }
  claim keeps_other_pumps(old self, self, index)
  claim @pumps[index].phase == match result {
    some(:start) => :starting
    some(:stroke) => :stroking
    some(:stop) => :stopping
    none => was.phase
  }

  command: Command = match @pumps[index].phase {
    :unchecked => :stop
    :stopped => if @should_feed(index) { :start } else { return none }
    :feeding => if not @should_feed(index) {
      :stop
    } else if is_stroke_due {
      :stroke
    } else {
      return none
    }
    :unattended | :starting | :stroking | :stopping => return none
  }

  @pumps[index].issue(command)
  command
}

pub fn Skid.acknowledge(edit self, index: Size, ack: Ack) -> Bool {
  require index < @pumps.size
  spec was = (old @pumps)[index]
  claim result == is_believable(was, ack)
  claim if result { has_taken_in(was, ack, @pumps[index]) } else { identical(@pumps[index], was) }
  claim keeps_other_pumps(old self, self, index)

  // The harm: a pump that may be on is cleared by anything but a stop that its driver was asked
  // for.
  claim if (was.phase != :stopped and @pumps[index].phase == :stopped)
      or (was.is_enabled and not @pumps[index].is_enabled) {
    ack.command == :stop and was.phase == :stopping
  }

  @pumps[index].acknowledge(ack)
}

pub fn Skid.lose_driver(edit self, index: Size) {
  require index < @pumps.size
  claim @pumps[index].phase == :unattended and keeps_other_pumps(old self, self, index)

  @pumps[index].lose_driver()
}

pub fn Skid.attach_driver(edit self, index: Size) {
  require index < @pumps.size and @pumps[index].phase == :unattended
  claim @pumps[index].phase == :unchecked and keeps_other_pumps(old self, self, index)

  @pumps[index].attach_driver()
}

pub fn Skid.set_target(edit self, index: Size, target_ul: Size) {
  require index < @pumps.size
  claim @pumps[index].target_ul == target_ul and @pumps[index].phase == (old @pumps)[index].phase
  claim keeps_other_pumps(old self, self, index)

  @pumps[index].set_target(target_ul)
}

pub fn Skid.halt(edit self) {
  claim @is_halted and identical(@pumps, old @pumps)

  @is_halted = true
}

pub fn Skid.is_all_stopped(self) -> Bool {
  claim result == every pump in @pumps { pump.phase == :stopped }

  @pumps.all(pump => not pump.counts_as_feeding())
}

// Whether every pump is within one stroke of its target, or past it.
pub fn Skid.has_reached_targets(self) -> Bool {
  claim result == every pump in @pumps {
    pump.target_ul - pump.strokes * pump.plan.stroke_ul < pump.plan.stroke_ul
  }

  @pumps.all(pump => not pump.needs_stroke())
}
