const demo: Str = embed "../demo/skid.json"

// The demo's pumps. Only acid and hypo clash, since trim is on another header.
const acid = 0
const hypo = 1
const alum = 2
const trim = 3

// Expects this to be the pump's next command, and acknowledges it.
fn Skid.exchange(edit self, index: Size, command: Command) {
  expect @next_command(index, true) == command
  counter = (@pumps[index].counter else 0) + if command is :stroke { 1 } else { 0 }
  expect @acknowledge(index, Ack { command, counter })
}

fn Skid.confirm_stop(edit self, index: Size) {
  @attach_driver(index)
  @exchange(index, :stop)
}

fn stopped_skid() -> Skid {
  var skid = Skid.new(plan.parse(demo))
  for index in 0..4 { skid.confirm_stop(index) }
  skid
}

test "a feed waits until the pumps that clash with it are first confirmed stopped" {
  var skid = Skid.new(plan.parse(demo))
  skid.confirm_stop(acid)
  expect skid.next_command(acid, true) is none
  skid.confirm_stop(hypo)
  skid.exchange(acid, :start)
}

test "a feed holds up only incompatible chemicals on its own header, until its stop is confirmed" {
  var skid = stopped_skid()
  for index in [acid, alum, trim] { skid.exchange(index, :start) }
  expect skid.next_command(acid, false) is none
  for _ in 0..20 { skid.exchange(acid, :stroke) }
  expect skid.next_command(acid, true) == :stop
  expect skid.next_command(hypo, true) is none
  expect skid.acknowledge(acid, Ack { command: :stop, counter: 20 })
  skid.exchange(hypo, :start)
}

test "a feed whose driver is lost keeps its header" {
  var skid = stopped_skid()
  skid.exchange(acid, :start)
  skid.lose_driver(acid)
  expect skid.request_feed(hypo) == :refused("acid")
  skid.confirm_stop(acid)
  expect skid.request_feed(hypo) == :granted
}

test "a feed is stopped when an idle pump that clashes with it loses its driver" {
  var skid = stopped_skid()
  for index in [acid, alum] { skid.exchange(index, :start) }
  skid.lose_driver(hypo)
  skid.exchange(acid, :stop)
  skid.exchange(alum, :stroke)
  expect skid.next_command(acid, true) is none
  skid.confirm_stop(hypo)
  skid.exchange(acid, :start)
}

test "lowering a target stops the feed" {
  var skid = stopped_skid()
  skid.exchange(acid, :start)
  skid.set_target(acid, 249)
  skid.exchange(acid, :stop)
  expect skid.next_command(acid, true) is none
}

test "only the acknowledgement of a stop confirms it" {
  var skid = stopped_skid()
  skid.exchange(acid, :start)
  skid.set_target(acid, 0)
  expect skid.next_command(acid, true) == :stop
  expect not skid.acknowledge(acid, Ack { command: each(Command.start, :stroke), counter: 1 })
  expect skid.request_feed(hypo) == :refused("acid") and skid.pumps[acid].strokes == 0
}

test "a halt stops the feeds, and no target starts another" {
  var skid = stopped_skid()
  skid.exchange(acid, :start)
  skid.halt()
  skid.set_target(trim, 9000)
  expect not skid.is_all_stopped()
  skid.exchange(acid, :stop)
  expect skid.next_command(each(acid, hypo, alum, trim), true) is none
  expect skid.is_all_stopped() and not skid.has_reached_targets()
}

test "the targets are reached once no pump has room for a whole stroke" {
  var skid = stopped_skid()
  for index in 0..4 { skid.set_target(index, skid.pumps[index].plan.stroke_ul - 1) }
  expect skid.has_reached_targets()
  short = each(0..4)
  skid.set_target(short, skid.pumps[short].plan.stroke_ul)
  expect not skid.has_reached_targets()
}
