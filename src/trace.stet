// What a chemical leaves in a header that has a flush pump, and how much of it has been flushed.
import ./plan { Name, Plan, PumpPlan }

// A trace that has gone is still kept, since its chemical may leave it again.
pub type Trace {
  pub readonly header: Name,
  pub readonly chemical: Name,
  pub readonly flush_strokes: Size,
  // The acknowledged flush strokes that were commanded since the chemical last counted as feeding.
  pub readonly strokes: Size = 0,
  // Whether one more has been commanded since then, and the flush pump has yet to answer.
  pub readonly awaits_stroke: Bool = false,
}
  claim if @awaits_stroke { @strokes < @flush_strokes }

  claim every method {
    @header == old @header and @chemical == old @chemical and @flush_strokes == old @flush_strokes
  }

// Nothing that the flush pump has been told so far counts toward it.
pub spec fn is_fresh(trace: Trace) -> Bool { trace.strokes == 0 and not trace.awaits_stroke }

// It's on this pump's header, and takes the fewest whole strokes that give the pump's flush.
pub spec fn is_flushed_by(trace: Trace, pump: PumpPlan) -> Bool {
  pump.flush_ul is some(flush_ul)
    and trace.header == pump.header
    and (trace.flush_strokes - 1) * pump.stroke_ul
      < flush_ul
      <= trace.flush_strokes * pump.stroke_ul
}

// If this is a flush pump, its header has a trace of the chemical, unless that's the pump's own.
pub spec fn has_trace_for(traces: [Trace], pump: PumpPlan, chemical: Str) -> Bool {
  if pump.flush_ul is not none and chemical != pump.chemical {
    any trace in traces { is_flushed_by(trace, pump) and trace.chemical == chemical }
  }
}

// An earlier run may have left anything, so a run begins with a trace of every listed chemical.
pub fn at_start(plan: Plan) -> List<Trace> {
  claim every trace in result {
    is_fresh(trace) and plan.chemicals.has(trace.chemical) and any pump in plan.pumps {
      is_flushed_by(trace, pump) and trace.chemical != pump.chemical
    }
  }

  claim every pump in plan.pumps {
    every chemical in plan.chemicals { has_trace_for(result, pump, chemical) }
  }

  chemicals = Set.of(plan.chemicals).keys()
  var traces = List<Trace>()
  for at, pump in plan.pumps {
    invariant every done in plan.pumps[..at] {
      every chemical in plan.chemicals { has_trace_for(traces, done, chemical) }
    }

    traces.append(on_header_of(pump, chemicals))
  }

  traces
}

fn on_header_of(pump: PumpPlan, chemicals: [Name]) -> List<Trace> {
  claim every chemical in chemicals { has_trace_for(result, pump, chemical) }

  flush_ul = pump.flush_ul else return []
  flush_strokes = flush_ul.ceil_div(pump.stroke_ul)
  chemicals
    .filter(chemical => chemical != pump.chemical)
    .map(chemical => Trace { header: pump.header, chemical, flush_strokes })
}

pub fn Trace.remains(self) -> Bool {
  claim result == (@strokes < @flush_strokes)

  @strokes < @flush_strokes
}

// The chemical counts as feeding again, so the flush has to start over.
pub fn Trace.renew(edit self) {
  claim is_fresh(self)

  @strokes = 0
  @awaits_stroke = false
}

// Notes that a flush stroke is being commanded, while the chemical doesn't count as feeding.
pub fn Trace.note_stroke(edit self) {
  claim @awaits_stroke == (@strokes < @flush_strokes) and @strokes == old @strokes

  @awaits_stroke = @remains()
}

// Notes any acknowledgement of the flush pump's, since a fresh driver's stop answers for a stroke
// that was cut off. However far the counter has moved, only one stroke was commanded.
pub fn Trace.note_ack(edit self, has_stroked: Bool) {
  claim @strokes == old @strokes + if old @awaits_stroke and has_stroked { 1 } else { 0 }
  claim not @awaits_stroke

  if @awaits_stroke and has_stroked { @strokes += 1 }
  @awaits_stroke = false
}
