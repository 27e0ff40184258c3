import ./plans { demo, flushed }

// The demo's pumps. Only acid and hypo clash, since trim is on another header.
const acid = 0
const hypo = 1
const alum = 2
const trim = 3

// Expects this to be the pump's next command, and acknowledges it.
fn Skid.exchange(edit self, index: Size, command: Command) {
  expect @next_command(index, true) == command
  counter = (@pumps[index].counter else 0) + if command is :stroke { 1 } else { 0 }
  expect @acknowledge(index, Ack { command, counter })
}

fn Skid.confirm_stop(edit self, index: Size) {
  @attach_driver(index)
  @exchange(index, :stop)
}

fn stopped_skid() -> Skid {
  var skid = Skid.new(plan.parse(demo.json()))
  for index in 0..4 { skid.confirm_stop(index) }
  skid
}

test "a feed waits until the pumps that clash with it are first confirmed stopped" {
  var skid = Skid.new(plan.parse(demo.json()))
  skid.confirm_stop(acid)
  expect skid.next_command(acid, true) is none
  skid.confirm_stop(hypo)
  skid.exchange(acid, :start)
}

test "a feed holds up only incompatible chemicals on its own header, until its stop is confirmed" {
  var skid = stopped_skid()
  for index in [acid, alum, trim] { skid.exchange(index, :start) }
  expect skid.next_command(acid, false) is none
  for _ in 0..20 { skid.exchange(acid, :stroke) }
  expect skid.next_command(acid, true) == :stop
  expect skid.next_command(hypo, true) is none
  expect skid.acknowledge(acid, Ack { command: :stop, counter: 20 })
  skid.exchange(hypo, :start)
}

test "a feed whose driver is lost keeps its header" {
  var skid = stopped_skid()
  skid.exchange(acid, :start)
  skid.lose_driver(acid)
  expect skid.request_feed(hypo) == :refused("acid")
  skid.confirm_stop(acid)
  expect skid.request_feed(hypo) == :granted
}

test "a feed is stopped when an idle pump that clashes with it loses its driver" {
  var skid = stopped_skid()
  for index in [acid, alum] { skid.exchange(index, :start) }
  skid.lose_driver(hypo)
  skid.exchange(acid, :stop)
  skid.exchange(alum, :stroke)
  expect skid.next_command(acid, true) is none
  skid.confirm_stop(hypo)
  skid.exchange(acid, :start)
}

test "lowering a target stops the feed" {
  var skid = stopped_skid()
  skid.exchange(acid, :start)
  skid.set_target(acid, 249)
  skid.exchange(acid, :stop)
  expect skid.next_command(acid, true) is none
}

test "only the acknowledgement of a stop confirms it" {
  var skid = stopped_skid()
  skid.exchange(acid, :start)
  skid.set_target(acid, 0)
  expect skid.next_command(acid, true) == :stop
  expect not skid.acknowledge(acid, Ack { command: each(Command.start, :stroke), counter: 1 })
  expect skid.request_feed(hypo) == :refused("acid") and skid.pumps[acid].strokes == 0
}

test "a halt stops the feeds, and no target starts another" {
  var skid = stopped_skid()
  skid.exchange(acid, :start)
  skid.halt()
  skid.set_target(trim, 9000)
  expect not skid.is_all_stopped()
  skid.exchange(acid, :stop)
  expect skid.next_command(each(acid, hypo, alum, trim), true) is none
  expect skid.is_all_stopped() and not skid.has_reached_targets()
}

test "the targets are reached once no pump has room for a whole stroke" {
  var skid = stopped_skid()
  for index in 0..4 { skid.set_target(index, skid.pumps[index].plan.stroke_ul - 1) }
  expect skid.has_reached_targets()
  short = each(0..4)
  skid.set_target(short, skid.pumps[short].plan.stroke_ul)
  expect not skid.has_reached_targets()
}

// In the plan with a flush pump, this follows acid and hypo. Its flush is three strokes.
const water = 2

// Both feeds are waiting for the run's first flush, and the flush pump has been started.
fn flushing_skid() -> Skid {
  var skid = Skid.new(plan.parse(flushed.json()))
  for index in 0..3 { skid.confirm_stop(index) }
  skid.exchange(water, :start)
  skid
}

// Expects the acid to wait for just so many more flush strokes.
fn Skid.finish_flush(edit self, strokes: Size) {
  for _ in 0..strokes {
    expect @next_command(acid, true) is none
    @exchange(water, :stroke)
  }

  expect @request_feed(acid) == :granted and not @waits_for_flush(acid)
}

test "a whole flush comes before the first feed, and between two that clash" {
  var skid = flushing_skid()
  skid.finish_flush(3)
  skid.exchange(acid, :start)
  skid.exchange(water, :stop)
  for _ in 0..2 { skid.exchange(acid, :stroke) }
  expect skid.next_command(acid, true) == :stop
  expect skid.next_command(water, true) is none
  expect skid.acknowledge(acid, Ack { command: :stop, counter: 2 })
  skid.exchange(water, :start)
  for _ in 0..3 {
    expect skid.next_command(hypo, true) is none
    skid.exchange(water, :stroke)
  }

  skid.exchange(water, :stop)
  skid.exchange(hypo, :start)
}

test "a flush is the fewest whole strokes that give its volume" {
  (flush_ul, strokes) = each((1, 1), (1000, 1), (1001, 2), (Size.largest(), 72_057_594_037_928))
  skid = Skid.new(plan.parse(flushed.with_pump("water", pump => pump.flush_ul = flush_ul).json()))
  expect skid.traces.map(trace => trace.flush_strokes) == [strokes, strokes, strokes]
}

test "a flush stops halfway if no feed waits for it, and goes on from there" {
  var skid = flushing_skid()
  skid.exchange(water, :stroke)
  for index in [acid, hypo] { skid.set_target(index, 0) }
  skid.exchange(water, :stop)
  expect skid.next_command(water, true) is none
  skid.set_target(acid, 250)
  skid.exchange(water, :start)
  skid.finish_flush(2)
}

test "an idle pump that loses its driver leaves a trace, and an earlier stroke doesn't flush it" {
  var skid = flushing_skid()
  skid.set_target(hypo, 0)
  for _ in 0..2 { skid.exchange(water, :stroke) }
  expect skid.next_command(water, true) == :stroke
  skid.lose_driver(hypo)
  skid.confirm_stop(hypo)
  expect skid.acknowledge(water, Ack { command: :stroke, counter: 3 })
  skid.finish_flush(3)
}

test "a feed is stopped by a trace, even if the pump that left it is confirmed stopped by then" {
  var skid = flushing_skid()
  skid.finish_flush(3)
  skid.exchange(acid, :start)
  skid.lose_driver(hypo)
  skid.confirm_stop(hypo)
  skid.exchange(water, :stop)
  skid.exchange(acid, :stop)
  skid.exchange(water, :start)
  skid.finish_flush(3)
}

test "a flush stroke that's cut off counts once, if the fresh driver's counter has moved" {
  (counter, strokes_left) = each((1, 2), (2, 1), (9, 1))
  var skid = flushing_skid()
  skid.exchange(water, :stroke)
  expect skid.next_command(water, true) == :stroke
  skid.lose_driver(water)
  skid.attach_driver(water)
  expect skid.next_command(water, true) == :stop
  expect skid.acknowledge(water, Ack { command: :stop, counter })

  // No stroke was commanded for this move.
  expect skid.next_command(water, true) == :start
  expect skid.acknowledge(water, Ack { command: :start, counter: counter + 1 })
  skid.finish_flush(strokes_left)
}

test "a halt stops a flush" {
  var skid = flushing_skid()
  skid.halt()
  skid.exchange(water, :stop)
  expect skid.next_command(water, true) is none
}

test "a typed flush outlasts a header that's clean between feeds, unless those are called off" {
  var skid = flushing_skid()
  skid.request_flush("inlet")
  skid.finish_flush(3)
  skid.set_target(acid, 0)
  expect skid.flush_requests.has("inlet")
  skid.set_target(hypo, 0)
  expect skid.has_reached_targets()
}

test "a typed flush pauses for a lost driver, and a stroke that's answered in a shutdown ends it" {
  var skid = flushing_skid()
  for index in [acid, hypo] { skid.set_target(index, 0) }
  skid.request_flush("inlet")
  skid.exchange(water, :stroke)
  skid.lose_driver(acid)
  skid.exchange(water, :stop)
  skid.confirm_stop(acid)
  skid.exchange(water, :start)
  for _ in 0..2 { skid.exchange(water, :stroke) }
  expect skid.next_command(water, true) == :stroke
  skid.halt()
  expect not skid.has_reached_targets()
  expect skid.acknowledge(water, Ack { command: :stroke, counter: 4 })
  expect skid.has_reached_targets()
}

test "a parked feed is stopped, keeps the stroke that was under way, and then frees its header" {
  var skid = stopped_skid()
  skid.exchange(acid, :start)
  expect skid.next_command(acid, true) == :stroke
  skid.park(acid)
  expect skid.acknowledge(acid, Ack { command: :stroke, counter: 1 })
  expect skid.request_feed(hypo) == :refused("acid") and not skid.pumps[acid].is_released()
  skid.exchange(acid, :stop)
  expect skid.pumps[acid].is_released() and skid.next_command(acid, true) is none
  expect skid.pumps[acid].strokes == 1 and skid.pumps[acid].target_ul == 5000
  skid.exchange(hypo, :start)
}

test "a parked pump without a driver counts as feeding until a fresh one confirms the stop" {
  var skid = stopped_skid()
  skid.exchange(acid, :start)
  skid.lose_driver(acid)
  skid.park(acid)
  expect skid.request_feed(hypo) == :refused("acid") and not skid.pumps[acid].is_released()
  skid.confirm_stop(acid)
  expect skid.request_feed(hypo) == :granted and skid.pumps[acid].is_released()
}

test "a parked pump leaves no work, but is short if a whole stroke would have fitted" {
  (target_ul, is_reached) = each((249, true), (250, false))
  var skid = stopped_skid()
  for index in [hypo, alum, trim] { skid.set_target(index, 0) }
  skid.set_target(acid, target_ul)
  expect skid.has_work_left() == not is_reached
  skid.park(acid)
  expect not skid.has_work_left() and skid.has_reached_targets() == is_reached
}

test "a flush stops once the feeds that waited for it are parked" {
  var skid = flushing_skid()
  skid.park(acid)
  skid.exchange(water, :stroke)
  skid.park(hypo)
  skid.exchange(water, :stop)
  expect skid.next_command(water, true) is none
}

test "parking ends a typed flush that was waiting only for those pumps' targets" {
  var skid = flushing_skid()
  skid.request_flush("inlet")
  skid.finish_flush(3)
  skid.park(acid)
  expect skid.flush_requests.has("inlet")
  skid.park(hypo)
  expect skid.flush_requests.is_empty()
}
