// All the pumps of a skid, and the choice of each one's next command. A pump is known by its
// position in the plan.
import ./interlock { Header, Table }
import ./plan { Name, Plan, is_sound }
import ./protocol { Ack, Command }
import ./pump { Pump, has_taken_in, is_believable }
import ./trace { Trace, at_start, has_trace_for, is_flushed_by, is_fresh }

pub type Skid {
  pub readonly headers: List<Name>,
  pub readonly incompatible: Table,
  pub readonly pumps: List<Pump>,
  pub readonly traces: List<Trace>,
  // The headers whose typed flush is unfinished.
  pub readonly flush_requests: Set<Text> = Set(),
  // Once it's halted, every feed is stopped and none starts, whatever the targets are.
  pub readonly is_halted: Bool = false,
}
  // Two incompatible chemicals are never both enabled on one header.
  claim every a in 0..@pumps.size {
    every b in 0..@pumps.size {
      if a != b and clash(@incompatible, @pumps[a], @pumps[b]) {
        not (@pumps[a].is_enabled and @pumps[b].is_enabled)
      }
    }
  }

  claim every method {
    @incompatible == old @incompatible and @pumps.size == old @pumps.size
  }

  claim every method {
    every index, was in old @pumps { identical(@pumps[index].plan, was.plan) }
  }

  // Only the operator changes a target or halts the skid, and nothing undoes a halt.
  claim every method except [set_target] {
    every index, was in old @pumps { @pumps[index].target_ul == was.target_ul }
  }

  claim every method except [halt] { @is_halted == old @is_halted }

  // Only the operator parks a pump, and once it's also confirmed stopped, nothing changes that.
  claim every method except [park] {
    every index, was in old @pumps { @pumps[index].is_parked == was.is_parked }
  }

  claim every method {
    every index, was in old @pumps {
      (if was.is_parked { @pumps[index].is_parked })
        and if was.is_parked and was.phase == :stopped { @pumps[index].phase == :stopped }
    }
  }

  // Only an acknowledgement clears a pump, or changes its dose.
  claim every method except [acknowledge] {
    every index, was in old @pumps {
      (if was.phase != :stopped { @pumps[index].phase != :stopped })
        and (if was.is_enabled { @pumps[index].is_enabled })
        and @pumps[index].strokes == was.strokes
        and @pumps[index].counter == was.counter
    }
  }

  // No stroke counts toward the trace of a chemical that counts as feeding.
  claim every trace in @traces {
    every pump in @pumps {
      if leaves(pump, trace) and pump.phase != :stopped { is_fresh(trace) }
    }
  }

  // A flush pump's own chemical leaves no trace.
  claim every trace in @traces {
    every pump in @pumps {
      if flushes(pump, trace) { not leaves(pump, trace) }
    }
  }

  // No trace is forgotten, and a flush gets no shorter.
  claim every method {
    @traces.size == old @traces.size and every at, was in old @traces {
      @traces[at].header == was.header
        and @traces[at].chemical == was.chemical
        and @traces[at].flush_strokes == was.flush_strokes
    }
  }

  claim every method except [next_command, acknowledge, lose_driver] {
    identical(@traces, old @traces)
  }

  claim every method except [request_flush, acknowledge, set_target, park, end_flush_if_clean] {
    identical(@flush_requests, old @flush_requests)
  }

spec fn clash(incompatible: Table, a: Pump, b: Pump) -> Bool {
  a.plan.header == b.plan.header and incompatible.forbids(a.plan.chemical, b.plan.chemical)
}

// Every other pump that clashes with this one has been confirmed stopped.
spec fn is_clear(skid: Skid, index: Int) -> Bool {
  every other in 0..skid.pumps.size {
    if clash(skid.incompatible, skid.pumps[index], skid.pumps[other]) {
      skid.pumps[other].phase == :stopped
    }
  }
}

spec fn leaves(pump: Pump, trace: Trace) -> Bool {
  pump.plan.header == trace.header and pump.plan.chemical == trace.chemical
}

spec fn flushes(pump: Pump, trace: Trace) -> Bool {
  pump.plan.flush_ul is not none and pump.plan.header == trace.header
}

// Every trace that clashes with this pump has had a whole flush.
spec fn is_flushed_for(skid: Skid, index: Int) -> Bool {
  pump = skid.pumps[index].plan
  every trace in skid.traces {
    if trace.header == pump.header and skid.incompatible.forbids(pump.chemical, trace.chemical) {
      trace.strokes >= trace.flush_strokes
    }
  }
}

spec fn has_room(pump: Pump) -> Bool { (pump.strokes + 1) * pump.plan.stroke_ul <= pump.target_ul }

spec fn has_work(pump: Pump) -> Bool { has_room(pump) and not pump.is_parked }

spec fn is_held_by_traces_alone(skid: Skid, index: Int) -> Bool {
  skid.pumps[index].phase == :stopped
    and has_work(skid.pumps[index])
    and is_clear(skid, index)
    and not is_flushed_for(skid, index)
}

// All of this header's dosing pumps are confirmed stopped, and are at their targets or parked.
spec fn is_dosed(skid: Skid, header: Str) -> Bool {
  every pump in skid.pumps {
    if pump.plan.header == header and pump.plan.flush_ul is none {
      pump.phase == :stopped and not has_work(pump)
    }
  }
}

spec fn is_traceless(skid: Skid, header: Str) -> Bool {
  every trace in skid.traces {
    if trace.header == header { trace.strokes >= trace.flush_strokes }
  }
}

// The typed flush of this pump's header has ended if it's finished, and no other has changed.
spec fn ends_finished_flush(was: Skid, skid: Skid, index: Int) -> Bool {
  header = skid.pumps[index].plan.header
  every name: Text {
    skid.flush_requests.has(name)
      == (was.flush_requests.has(name)
        and not (name == header and is_dosed(skid, header) and is_traceless(skid, header)))
  }
}

// A dosing pump is needed by its target, and a flush pump by a typed flush or a feed that waits.
spec fn is_needed(skid: Skid, index: Int) -> Bool {
  pump = skid.pumps[index]
  if pump.plan.flush_ul is none { return has_work(pump) }
  header = pump.plan.header
  (skid.flush_requests.has(header) and is_dosed(skid, header) and not is_traceless(skid, header))
    or any other in 0..skid.pumps.size {
      skid.pumps[other].plan.header == header and is_held_by_traces_alone(skid, other)
    }
}

spec fn keeps_other_pumps(was: Skid, skid: Skid, index: Int) -> Bool {
  was.pumps.size == skid.pumps.size and every other, pump in was.pumps {
    if other != index { identical(skid.pumps[other], pump) }
  }
}

pub fn Skid.new(plan: Plan) -> Skid {
  proved require is_sound(plan)
  claim every pump in result.pumps { pump.phase == :unattended and not pump.is_parked }
  claim result.pumps.size == plan.pumps.size
  claim every index, pump in result.pumps { identical(pump.plan, plan.pumps[index]) }
  claim every pump in result.pumps {
    pump.target_ul == pump.plan.target_ul and pump.strokes == 0 and pump.counter is none
  }

  claim every pair in plan.incompatible { result.incompatible.forbids(pair.0, pair.1) }
  claim result.incompatible == plan.table() and not result.is_halted
  claim result.flush_requests.is_empty()

  // A header with a flush pump begins with a trace of every other chemical, and the rest with none.
  claim every pump in plan.pumps {
    every chemical in plan.chemicals { has_trace_for(result.traces, pump, chemical) }
  }

  claim every trace in result.traces {
    is_fresh(trace) and any pump in plan.pumps {
      is_flushed_by(trace, pump) and trace.chemical != pump.chemical
    }
  }

  Skid {
    headers: plan.headers,
    incompatible: plan.table(),
    pumps: plan.pumps.map(each => Pump.new(each)),
    traces: at_start(plan),
  }
}

fn Skid.header(self, name: Str) -> Header {
  claim every pump in @pumps {
    if pump.plan.header == name and pump.phase != :stopped {
      result.feeding.has(pump.plan.chemical)
    }
  }

  claim every chemical in result.feeding {
    any pump in @pumps {
      pump.plan.header == name and pump.phase != :stopped and pump.plan.chemical == chemical
    }
  }

  var feeding = List<Text>()
  for pump in @pumps {
    if pump.plan.header == name and pump.counts_as_feeding() { feeding.push(pump.plan.chemical) }
  }

  Header { feeding }
}

// Decides whether this pump may feed its header as things stand.
pub fn Skid.request_feed(self, index: Size) -> interlock.Decision {
  require index < @pumps.size
  claim (result is :granted) == is_clear(self, index)

  wanted = @pumps[index].plan
  interlock.decide(wanted.chemical, @header(wanted.header), @incompatible)
}

fn Skid.has_clashing_trace(self, index: Size) -> Bool {
  require index < @pumps.size
  claim result == not is_flushed_for(self, index)

  wanted = @pumps[index].plan
  @traces.any(trace => {
    trace.remains()
      and trace.header == wanted.header
      and @incompatible.forbids(wanted.chemical, trace.chemical)
  })
}

// Whether this pump wants to feed, and is held back by traces alone.
pub fn Skid.waits_for_flush(self, index: Size) -> Bool {
  require index < @pumps.size
  claim result == is_held_by_traces_alone(self, index)

  not @pumps[index].counts_as_feeding()
    and @pumps[index].wants_to_feed()
    and @request_feed(index) is :granted
    and @has_clashing_trace(index)
}

fn Skid.has_finished_dosing(self, header: Str) -> Bool {
  claim result == is_dosed(self, header)

  @pumps.all(pump => {
    pump.plan.header != header
      or pump.plan.is_flush_pump()
      or not (pump.counts_as_feeding() or pump.wants_to_feed())
  })
}

fn Skid.has_trace(self, header: Str) -> Bool {
  claim result == not is_traceless(self, header)

  @traces.any(trace => trace.remains() and trace.header == header)
}

fn Skid.needs_flush(self, header: Str) -> Bool {
  if @flush_requests.has(header) and @has_finished_dosing(header) and @has_trace(header) {
    return true
  }

  for index, pump in @pumps {
    if pump.plan.header == header and @waits_for_flush(index) { return true }
  }

  false
}

fn Skid.should_feed(self, index: Size) -> Bool {
  require index < @pumps.size
  claim result
    == (not @is_halted
      and is_needed(self, index)
      and is_clear(self, index)
      and is_flushed_for(self, index))

  pump = @pumps[index]
  not @is_halted
    and (if pump.plan.is_flush_pump() {
      @needs_flush(pump.plan.header)
    } else {
      pump.wants_to_feed()
    })
    and @request_feed(index) is :granted
    and not @has_clashing_trace(index)
}

// This pump is about to count as feeding.
fn leave_trace(edit traces: [Trace], pump: Pump) {
  for edit trace in traces {
    if trace.header == pump.plan.header and trace.chemical == pump.plan.chemical { trace.renew() }
  }
}

fn note_flush_stroke(edit traces: [Trace], header: Str, feeding: [Text]) {
  for edit trace in traces {
    if trace.header == header and not feeding.has(trace.chemical) { trace.note_stroke() }
  }
}

// Returns the command to send to this pump's driver now, if any, and takes it as sent. A running
// feed has to be granted again before each stroke, since a pump that clashes with it may have lost
// its driver.
pub fn Skid.next_command(edit self, index: Size, is_stroke_due: Bool) -> Command? {
  require index < @pumps.size
  spec was = (old @pumps)[index]
  spec may_feed = not (old @is_halted)
    and is_clear(old self, index)
    and is_flushed_for(old self, index)
    and is_needed(old self, index)

  claim (result == :start) == (was.phase == :stopped and may_feed)
  claim (result == :stroke) == (was.phase == :feeding and may_feed and is_stroke_due)
  claim (result == :stop) == (was.phase == :unchecked or (was.phase == :feeding and not may_feed))
  claim if result == :start { @pumps[index].is_enabled }
  claim keeps_other_pumps(old self, self, index)
  claim @pumps[index].phase == match result {
    some(:start) => :starting
    some(:stroke) => :stroking
    some(:stop) => :stopping
    none => was.phase
  }

  // A start leaves a trace. A flush stroke is for all the traces whose chemicals aren't feeding.
  claim every at, trace in old @traces {
    if result == :start and leaves(was, trace) {
      is_fresh(@traces[at])
    } else if result == :stroke and flushes(was, trace) and every pump in old @pumps {
      if leaves(pump, trace) { pump.phase == :stopped }
    } {
      @traces[at].strokes == trace.strokes
        and @traces[at].awaits_stroke == (trace.strokes < trace.flush_strokes)
    } else {
      identical(@traces[at], trace)
    }
  }

  // The harm: a pump moves while somebody is working on it.
  claim if was.is_parked { result != :start and result != :stroke }

  // The harm: water is poured in that can flush nothing.
  claim if result == :stroke and was.plan.flush_ul is not none {
    any trace in @traces { trace.header == was.plan.header and trace.awaits_stroke }
  }

  command: Command = match @pumps[index].phase {
    :unchecked => :stop
    :stopped => if @should_feed(index) { :start } else { return none }
    :feeding => if not @should_feed(index) {
      :stop
    } else if is_stroke_due {
      :stroke
    } else {
      return none
    }
    :unattended | :starting | :stroking | :stopping => return none
  }

  if command is :start { leave_trace(edit @traces, @pumps[index]) }
  if command is :stroke and @pumps[index].plan.is_flush_pump() {
    name = @pumps[index].plan.header
    feeding = @header(name).feeding
    prove any trace in @traces {
      trace.header == name
        and trace.strokes < trace.flush_strokes
        and not feeding.has(trace.chemical)
    }

    note_flush_stroke(edit @traces, name, feeding)
  }

  @pumps[index].issue(command)
  command
}

// The positions of the traces that this pump's next acknowledgement may end.
pub fn Skid.traces_awaiting(self, index: Size) -> List<Size> {
  require index < @pumps.size
  claim every at in result { at < @traces.size and @traces[at].awaits_stroke }
  claim every at, trace in @traces {
    result.has(at) == (flushes(@pumps[index], trace) and trace.awaits_stroke)
  }

  var found = List<Size>()
  pump = @pumps[index].plan
  if not pump.is_flush_pump() { return found }
  for at, trace in @traces {
    if trace.awaits_stroke and trace.header == pump.header { found.push(at) }
  }

  found
}

pub fn Skid.acknowledge(edit self, index: Size, ack: Ack) -> Bool {
  require index < @pumps.size
  spec was = (old @pumps)[index]
  claim result == is_believable(was, ack)
  claim if result { has_taken_in(was, ack, @pumps[index]) } else { identical(@pumps[index], was) }
  claim keeps_other_pumps(old self, self, index)

  // The harm: a pump that may be on is cleared by anything but a stop that its driver was asked
  // for.
  claim if (was.phase != :stopped and @pumps[index].phase == :stopped)
      or (was.is_enabled and not @pumps[index].is_enabled) {
    ack.command == :stop and was.phase == :stopping
  }

  // A commanded flush stroke counts once, if the flush pump's next answer shows that it was made.
  claim every at, trace in old @traces {
    if result and flushes(was, trace) {
      not @traces[at].awaits_stroke
        and @traces[at].strokes
          == trace.strokes
            + if trace.awaits_stroke and @pumps[index].strokes > was.strokes { 1 } else { 0 }
    } else {
      identical(@traces[at], trace)
    }
  }

  claim if result {
    ends_finished_flush(old self, self, index)
  } else {
    identical(@flush_requests, old @flush_requests)
  }

  strokes_before = @pumps[index].strokes
  if not @pumps[index].acknowledge(ack) { return false }
  pump = @pumps[index]
  if pump.plan.is_flush_pump() {
    for edit trace in @traces {
      if trace.header == pump.plan.header { trace.note_ack(pump.strokes > strokes_before) }
    }
  }

  @end_flush_if_clean(index)
  true
}

pub fn Skid.lose_driver(edit self, index: Size) {
  require index < @pumps.size and not @pumps[index].is_released()
  claim @pumps[index].phase == :unattended and keeps_other_pumps(old self, self, index)
  claim every at, trace in old @traces {
    if leaves(@pumps[index], trace) { is_fresh(@traces[at]) } else { identical(@traces[at], trace) }
  }

  leave_trace(edit @traces, @pumps[index])
  @pumps[index].lose_driver()
}

pub fn Skid.attach_driver(edit self, index: Size) {
  require index < @pumps.size and @pumps[index].phase == :unattended
  claim @pumps[index].phase == :unchecked and keeps_other_pumps(old self, self, index)

  @pumps[index].attach_driver()
}

pub fn Skid.set_target(edit self, index: Size, target_ul: Size) {
  require index < @pumps.size
  claim @pumps[index].target_ul == target_ul and @pumps[index].phase == (old @pumps)[index].phase
  claim keeps_other_pumps(old self, self, index)
  claim ends_finished_flush(old self, self, index)

  @pumps[index].set_target(target_ul)
  @end_flush_if_clean(index)
}

// Takes this dosing pump out of the run.
pub fn Skid.park(edit self, index: Size) {
  require index < @pumps.size and not @pumps[index].plan.is_flush_pump()
  claim @pumps[index].is_parked and @pumps[index].phase == (old @pumps)[index].phase
  claim keeps_other_pumps(old self, self, index)
  claim ends_finished_flush(old self, self, index)

  @pumps[index].park()
  @end_flush_if_clean(index)
}

// Asks for this header, which has a flush pump, to be left clean.
pub fn Skid.request_flush(edit self, header: Str) {
  claim identical(@pumps, old @pumps)
  claim @flush_requests.has(header) == not (is_dosed(self, header) and is_traceless(self, header))
  claim every name: Text {
    if name != header { @flush_requests.has(name) == (old @flush_requests).has(name) }
  }

  @flush_requests.add(header)
  if @is_left_clean(header) { @flush_requests.swap_remove(header) }
}

// A header can be without traces between two feeds, and that doesn't end its typed flush.
fn Skid.is_left_clean(self, header: Str) -> Bool {
  @has_finished_dosing(header) and not @has_trace(header)
}

// Call this after a change to this pump, which may have finished its header's typed flush.
fn Skid.end_flush_if_clean(edit self, index: Size) {
  require index < @pumps.size
  claim ends_finished_flush(old self, self, index) and identical(@pumps, old @pumps)

  header = @pumps[index].plan.header
  if @flush_requests.has(header) and @is_left_clean(header) { @flush_requests.swap_remove(header) }
}

pub fn Skid.halt(edit self) {
  claim @is_halted and identical(@pumps, old @pumps)

  @is_halted = true
}

pub fn Skid.is_all_stopped(self) -> Bool {
  claim result == every pump in @pumps { pump.phase == :stopped }

  @pumps.all(pump => not pump.counts_as_feeding())
}

// Whether a typed flush is unfinished, or a pump that isn't parked has room for a stroke.
pub fn Skid.has_work_left(self) -> Bool {
  claim result == (not @flush_requests.is_empty() or any pump in @pumps { has_work(pump) })

  not @flush_requests.is_empty() or @pumps.any(pump => pump.wants_to_feed())
}

// Whether every pump is within one stroke of its target, or past it, and no typed flush is
// unfinished.
pub fn Skid.has_reached_targets(self) -> Bool {
  claim result
    == (@flush_requests.is_empty() and every pump in @pumps {
      pump.target_ul - pump.strokes * pump.plan.stroke_ul < pump.plan.stroke_ul
    })

  @flush_requests.is_empty() and @pumps.all(pump => not pump.has_room_for_stroke())
}
