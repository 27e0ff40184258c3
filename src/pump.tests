fn fresh_pump(stroke_ul: Size, target_ul: Size) -> Pump {
  var pump = Pump.new(PumpPlan {
    name: "acid",
    chemical: "acid",
    header: "inlet",
    stroke_ul,
    stroke_ms: 100ms,
    target_ul,
  })

  pump.attach_driver()
  pump
}

fn Pump.exchange(edit self, command: Command, counter: Size) {
  @issue(command)
  expect @acknowledge(Ack { command, counter })
}

// A pump that had made 40 strokes before this run, and is waiting for its 42nd.
fn stroking_pump() -> Pump {
  var pump = fresh_pump(250, 700)
  pump.exchange(:stop, 40)
  pump.exchange(:start, 40)
  pump.exchange(:stroke, 41)
  pump.issue(:stroke)
  pump
}

test "only the acknowledged strokes of this run are counted, and none may pass the target" {
  var pump = stroking_pump()
  expect pump.dosed_ul() == 250 and pump.has_room_for_stroke()
  expect pump.acknowledge(Ack { command: :stroke, counter: 42 })
  expect pump.dosed_ul() == 500 and not pump.has_room_for_stroke()
  pump.set_target(750)
  expect pump.has_room_for_stroke()
}

test "a pump counts as feeding until a fresh driver confirms the stop" {
  var pump = stroking_pump()
  pump.lose_driver()
  expect not pump.acknowledge(Ack { command: each(Command.all), counter: 42 })
  pump.attach_driver()
  expect not pump.acknowledge(Ack { command: :stop, counter: 42 })
  pump.issue(:stop)
  expect pump.counts_as_feeding() and pump.is_enabled
  expect pump.acknowledge(Ack { command: :stop, counter: 42 })
  expect not pump.counts_as_feeding() and not pump.is_enabled
}

test "the fresh driver's counter says whether the interrupted stroke was made" {
  (counter, dosed_ul) = each((41, 250), (42, 500))
  var pump = stroking_pump()
  pump.lose_driver()
  pump.attach_driver()
  pump.exchange(:stop, counter)
  expect pump.dosed_ul() == dosed_ul
}

test "a wrong acknowledgement is refused" {
  var pump = stroking_pump()
  expect not pump.acknowledge(Ack { command: each(Command.start, :stop), counter: 42 })
  expect not pump.acknowledge(Ack { command: :stroke, counter: each(40, 41) })
  expect pump.phase == :stroking and pump.dosed_ul() == 250
}

test "the largest dose is exact" {
  var pump = fresh_pump(Size.largest(), Size.largest())
  pump.exchange(:stop, 0)
  pump.exchange(:start, Size.largest())
  expect pump.dosed_ul() == i128(Size.largest()) * i128(Size.largest())
  expect not pump.has_room_for_stroke()
}
