// Compares the skid with a slow model of the rules for flushing and parking, which works from the
// run's history.
import ./plan
import ./plans { TestPlan, dosing, flushing }
import ./protocol { Ack, Command }
import ./skid { Skid }

// Acid and ammonia may meet each other, but not hypochlorite. A flush pump comes first on one
// header, and last on the other.
table Place | chemical: Str  | header: Str | flush_strokes: Int {
  water     | "water"        | "inlet"     | 3
  acid      | "acid"         | "inlet"     | 0
  hypo      | "hypochlorite" | "inlet"     | 0
  acid2     | "acid"         | "inlet"     | 0
  ammonia   | "ammonia"      | "inlet"     | 0
  dilution  | "water"        | "inlet"     | 0
  trim      | "hypochlorite" | "outlet"    | 0
  rinse     | "water"        | "outlet"    | 2
}

const chemicals: List<Text> = ["acid", "hypochlorite", "ammonia", "water"]

fn may_meet(a: Str, b: Str) -> Bool {
  a == b or a == "water" or b == "water" or (a != "hypochlorite" and b != "hypochlorite")
}

fn new_skid() -> Skid {
  pumps = Place.all.map(place => match place.flush_strokes {
    0 => dosing(place.name, place.chemical, place.header, 10, 10)
    else => flushing(place.name, place.chemical, place.header, 10, place.flush_strokes * 10 - 9)
  })

  written = TestPlan {
    headers: ["inlet", "outlet"],
    chemicals,
    incompatible: [("acid", "hypochlorite"), ("hypochlorite", "ammonia")],
    pumps,
  }

  Skid.new(plan.parse(written.json()))
}

// The skid is only asked for its pumps' phases and doses, which have their own tests.
type Model {
  skid: Skid,
  now: Int = 0,
  // When each pump last counted as feeding.
  fed_at: [Int; 8] = [0; 8],
  counters: [Size; 8] = [0; 8],
  unanswered_at: [Int?; 8] = [none; 8],
  // Each acknowledged stroke, and when it was commanded.
  strokes: List<(Place, Int)> = [],
  requests: Set<Text> = Set(),
  parked: List<Place> = [],
}

fn Model.is_stopped(self, place: Place) -> Bool { @skid.pumps[Int(place)].phase is :stopped }
fn Model.is_short(self, place: Place) -> Bool { @skid.pumps[Int(place)].has_room_for_stroke() }
fn Model.has_work(self, place: Place) -> Bool { @is_short(place) and not @parked.has(place) }

// Its driver has been ended, so there's none to lose.
fn Model.is_released(self, place: Place) -> Bool { @parked.has(place) and @is_stopped(place) }

fn dosing_pumps(header: Str) -> List<Place> {
  Place.all.filter(place => place.header == header and place.flush_strokes == 0)
}

fn flush_pump(header: Str) -> Place {
  if header == "inlet" { :water } else { :rinse }
}

fn Model.traces(self, header: Str) -> List<Text> {
  flusher = flush_pump(header)
  chemicals.filter(chemical => {
    feeders = dosing_pumps(header).filter(place => place.chemical == chemical)
    since = feeders.map(place => @fed_at[Int(place)]).max() else 0
    given = @strokes.count(((place, at)) => place == flusher and at > since)
    chemical != flusher.chemical and given < flusher.flush_strokes
  })
}

fn Model.has_rival(self, place: Place) -> Bool {
  dosing_pumps(place.header)
    .any(other => not may_meet(place.chemical, other.chemical) and not @is_stopped(other))
}

fn Model.is_tainted(self, place: Place) -> Bool {
  @traces(place.header).any(chemical => not may_meet(place.chemical, chemical))
}

fn Model.is_waiting(self, place: Place) -> Bool {
  @has_work(place) and @is_stopped(place) and not @has_rival(place) and @is_tainted(place)
}

fn Model.is_dosed(self, header: Str) -> Bool {
  dosing_pumps(header).all(place => @is_stopped(place) and not @has_work(place))
}

fn Model.may_run(self, place: Place) -> Bool {
  if place.flush_strokes == 0 {
    return @has_work(place) and not @has_rival(place) and not @is_tainted(place)
  }

  (@requests.has(place.header) and @is_dosed(place.header))
    or dosing_pumps(place.header).any(other => @is_waiting(other))
}

// Takes in what has just happened, and compares the skid's traces and requests with the model's.
fn Model.tick(edit self) {
  for place in Place.all {
    if not @is_stopped(place) { @fed_at[Int(place)] = @now }
  }

  for header in ["inlet", "outlet"] {
    traces = @traces(header)
    if traces.is_empty() and @is_dosed(header) { @requests.swap_remove(header) }
    left = @skid.traces.filter(trace => trace.header == header and trace.remains())
    expect left.map(trace => trace.chemical) == traces
  }

  expect @skid.flush_requests == @requests
  @now += 1
}

// The pump gets a fresh driver, its next command or its answer, whichever it's waiting for.
fn Model.advance(edit self, place: Place) {
  index = Int(place)
  phase = @skid.pumps[index].phase
  if phase is :unattended {
    @skid.attach_driver(index)
  } else if phase.awaited is some(command) {
    if command is :stroke { @counters[index] += 1 }
    has_moved = @counters[index] != @skid.pumps[index].counter
    if @unanswered_at[index].take() is some(at) and has_moved { @strokes.push((place, at)) }
    expect @skid.acknowledge(index, Ack { command, counter: @counters[index] })
  } else {
    expected: Command? = match phase {
      :stopped => if @may_run(place) { :start } else { none }
      :feeding if @may_run(place) => :stroke
      else => :stop
    }

    expect @skid.waits_for_flush(index) == @is_waiting(place)
    expect @skid.next_command(index, true) == expected
    if expected is none { return }
    if expected == :stroke { @unanswered_at[index] = @now }
  }

  @tick()
}

fn Model.run(edit self, rounds: Int, slow: Place?) {
  for _ in 0..rounds {
    for place in Place.all {
      if place != slow { @advance(place) }
    }
  }
}

type Rounds = Int where 1 <= it <= 12
type Strokes = Int where 0 <= it <= 3

type Step =
  | run(Rounds, slow: Place?)
  | lose(Place, after_stroke: Bool)
  | ask(Place, more: Strokes)
  | flush(Place)
  | park(Place)

type Steps = List<(Step, Rounds)> where it.size <= 16

test "the skid flushes just as the model does, and always finishes" (steps: Steps) {
  set_time_limit(120s)
  var model = Model { skid: new_skid() }
  for (step, rounds) in steps {
    match step {
      :run(count, slow) => model.run(count, slow)
      :lose(place, after_stroke) => if not model.is_released(place) {
        if after_stroke and model.skid.pumps[Int(place)].phase is :stroking {
          model.counters[Int(place)] += 1
        }

        model.skid.lose_driver(Int(place))
      }
      :ask(place, more) => if place.flush_strokes == 0 {
        model.skid.set_target(Int(place), (model.skid.pumps[Int(place)].strokes + more) * 10)
      }
      :flush(place) => {
        model.skid.request_flush(place.header)
        model.requests.add(place.header)
      }
      :park(place) => if place.flush_strokes == 0 {
        model.skid.park(Int(place))
        model.parked.push(place)
      }
    }

    model.tick()
    model.run(rounds - 1, none)
  }

  model.run(100, none)
  expect not model.skid.has_work_left() and model.skid.is_all_stopped()
  expect model.skid.has_reached_targets() == not model.parked.any(place => model.is_short(place))
}
