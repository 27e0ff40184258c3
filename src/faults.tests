// These tests run the real supervisor and drivers while things fail, and judge them by what the
// pumps themselves do.
import error
import server/scenarios { HostProcess, becomes_true, run_command, start_command, wait, write_file }
import ./driver
import ./main
import ./plans { TestPlan, flushed, rivals }
import ./protocol { Command }
import ./rig { device, driver_of, events_of, rivals_table, with_plant }

// The pumps, in place of their files, so that a test can watch them at every step. A call that the
// simulation loses, or whose reply it loses, leaves its driver hung before or after the pump acted.
port Pumps {
  perform(pump: Str, command: Command) within 1m -> Size
}

shared type FakePumps {
  on: Set<Text> = Set(),
  strokes: Map<Text, Size> = Map(),
  stroked_at: Map<Text, List<MonotonicTime>> = Map(),
  // How many strokes of water it would take to get each rival's chemical out of the pipe.
  in_pipe: Map<Text, Int> = Map.of_pairs([("acid", 3), ("hypo", 3)]),
}

FakePumps is Pumps {
  fn perform(edit self, pump: Str, command: Command) -> Pumps.perform {
    match command {
      :start => @on.add(pump)
      :stop => @on.swap_remove(pump)
      :stroke => {
        expect @on.has(pump)
        @strokes.get_or_insert(pump, 0) += 1
        @stroked_at.get_or_insert(pump, []).push(Clock.monotonic())
      }
    }

    for rival in ["acid", "hypo"] {
      if @on.has(rival) {
        @in_pipe[rival] = 3
      } else if pump == "water" and command is :stroke and @in_pipe[rival] > 0 {
        @in_pipe[rival] -= 1
      }
    }

    :ok(@strokes.get(pump) else 0)
  }
}

// The supervisor's log, as calls whose order can be compared with the calls to the pumps.
port Transcript {
  note(line: Str)
}

data Transcriber {}

Transcriber is Log {
  forward is_enabled, record

  fn line(self, line: LogLine) {
    Transcript.note("{line}")
    Log.line(line)
  }
}

with scenarios, Pumps = FakePumps {}

fn drive_fake_pump() -> u8 {
  pump = ["acid", "hypo", "water"].first_where(
    name => Env.args().any(word => word.ends_with("/{name}"))
  ) else panic("a driver is told its pump")
  driver.run(250ms, command => {
    :ok(counter) = Pumps.perform(pump, command) else fail error.other("the pump didn't answer")
    counter
  }) catch _ {
    return 1
  }

  0
}

fn run_transcribed() -> u8 {
  with Log = Transcriber {} { main.main() }
}

fn with_fake_pumps(plan: TestPlan, scene: fn()) {
  with_plant(plan, program: run_transcribed, drivers: drive_fake_pump, scene)
}

fn is_unmixed() -> Bool { not (Pumps.on.has("acid") and Pumps.on.has("hypo")) }

// Whether the log so far has this pump's stop acknowledged, with no start since.
fn has_acknowledged_stop(pump: Str) -> Bool {
  // A run that can't start says why in plain words, before its log begins.
  lines = Transcript.note.calls.map(call => call.args.line)
  log = lines.filter(line => not line.starts_with("skid: ")).join("\n")
  events_of(pump, log).last_where(event => event is "ack stop" | "command start") == "ack stop"
}

fn expect_stops_before_starts() {
  expect before Pumps.perform(pump, command) {
    if command is :start {
      has_acknowledged_stop(if pump == "acid" { "hypo" } else { "acid" })
    }
  }
}

fn expect_paced() {
  for _, times in Pumps.stroked_at {
    for later in 1..times.size { expect times[later] - times[later - 1] >= 100ms }
  }
}

test "whichever call to a pump is lost or held up, the header never mixes and the doses are exact" {
  set_time_limit(120s)
  with_fake_pumps(rivals, () => {
    run = always(is_unmixed, () => {
      simulate(only: [:lost_request, :lost_reply, :slow, :outage], () => run_command("run plant"))
    })

    expect run.exit_code == 0 and run.stdout == rivals_table
    expect Pumps.on.is_empty() and Pumps.strokes["acid"] == 2 and Pumps.strokes["hypo"] == 2
    expect_paced()
    expect_stops_before_starts()
  })
}

test "whatever fails, the header never mixes, in that run or the next" {
  set_time_limit(120s)
  with_fake_pumps(rivals, () => {
    always(is_unmixed, () => {
      // No supervisor could know that a pump will obey a dead driver after confirming a later stop.
      _ = simulate(except: [:late_request], () => run_command("run plant"))
      expect Pumps.strokes.all((_, strokes) => strokes <= 2)
      expect run_command("run plant").exit_code == 0
    })

    expect Pumps.on.is_empty()
    expect_stops_before_starts()
  })
}

test "whatever happens to a device's file or its driver, the reported doses are the true ones" {
  set_time_limit(120s)
  with_plant(rivals, () => {
    // The supervisor keeps trying for as long as a disk is full, so the faults end before the run.
    skid = simulate(only: [:error, :slow, :process_crash], () => {
      started = start_command("run plant", piped_input: "")
      _ = started.wait_for_exit(2s)
      started
    })

    exit_code = skid.wait_for_exit(2m)
    if exit_code == 101 {
      // The simulation refused the table itself.
      expect Stdout.write_unbuffered.calls.any(
        call => call.args.data == rivals_table.bytes and call.result is :failed(_)
      )
      expect device("acid") == "off 2" and device("hypo") == "off 2"
      return
    }

    if skid.stdout().is_empty() {
      // The supervisor itself was killed, or couldn't start.
      expect exit_code is some(2 | 137)
      return
    }

    expect exit_code == 0 and skid.stdout() == rivals_table
    expect device("acid") == "off 2" and device("hypo") == "off 2"
  })
}

table Rival | stroke_ul: Int {
  acid      | 250
  hypo      | 400
}

fn strokes_of(pump: Rival) -> Int { Pumps.strokes.get(pump.name) else 0 }

// How many times the log has this pump told to start or stroke.
fn count_moves(pump: Rival, skid: HostProcess) -> Int {
  events_of(pump.name, skid.stderr()).count(event => event is "command start" | "command stroke")
}

type AnyPump = acid | hypo | water
type Volume = Int where 0 <= it <= 3000
type Pause = Int where 0 <= it <= 1200

// What may happen during a run. Each test draws the kinds that it can judge.
type Mishap =
  | target(Rival, Volume)
  | flush
  | park(Rival)
  | hang(AnyPump)
  | resume(AnyPump)
  | kill(AnyPump)
  | crash

// What the operator has asked of one rival.
data Orders { target_ul: Int, highest_ul: Int, moves_when_parked: Int? = none }

fn start_run() -> HostProcess {
  skid = start_command("run plant")
  wait(20ms)
  skid
}

// A run that's being put through mishaps. After a crash, it's the next run.
data Ordeal { skid: HostProcess, orders: List<Orders> }

// Takes the rivals' targets in the plan.
fn Ordeal.start(targets_ul: [Int]) -> Ordeal {
  orders = targets_ul.map(target_ul => Orders { target_ul, highest_ul: target_ul })
  Ordeal { skid: start_run(), orders }
}

fn Ordeal.endure(edit self, mishap: Mishap, pause_ms: Int) {
  match mishap {
    :target(pump, volume) => {
      @skid.type_text("target {pump.name} {volume}\n")
      edit orders = @orders[Int(pump)]
      if orders.moves_when_parked is none {
        orders = Orders { target_ul: volume, highest_ul: max(orders.highest_ul, volume) }
      }
    }
    :flush => @skid.type_text("flush inlet\n")
    :park(pump) => {
      printed = @skid.stdout()
      @skid.type_text("park {pump.name}\n")
      expect becomes_true(20ms, () => @skid.stdout() == printed + "ok\n")
      edit orders = @orders[Int(pump)]
      orders.moves_when_parked = orders.moves_when_parked else count_moves(pump, @skid)
    }
    :hang(pump) => driver_of(pump.name, @skid).signal(:stop)
    :resume(pump) => driver_of(pump.name, @skid).signal(:cont)
    :kill(pump) => driver_of(pump.name, @skid).signal(:kill)
    :crash => {
      for pump in AnyPump.all { driver_of(pump.name, @skid).signal(:kill) }
      @skid.signal(:kill)
      wait(20ms)
      @skid = start_run()
    }
  }

  wait(Duration.from_ms(pause_ms))
}

// The rivals have no flush pump.
type DosingMishap = Mishap
  where it is :target(_, _) | :hang(:acid | :hypo) | :resume(:acid | :hypo) | :kill(:acid | :hypo)

type DosingMishaps = List<(DosingMishap, Pause)> where it.size <= 12

test "targets change while drivers hang and die, and each pump still gives what was asked" (
  mishaps: DosingMishaps,
) {
  set_time_limit(120s)
  with_fake_pumps(rivals, () => always(is_unmixed, () => {
    var ordeal = Ordeal.start([500, 1000])
    for (mishap, pause_ms) in mishaps { ordeal.endure(mishap, pause_ms) }
    Ordeal { skid, orders } = ordeal
    skid.close_input()
    expect skid.wait_for_exit(1m) == 0 and Pumps.on.is_empty()
    rows = skid.stdout().lines().last_items(2)
    for pump in Rival.all {
      dosed_ul = strokes_of(pump) * pump.stroke_ul
      order = orders[Int(pump)]
      expect order.target_ul - pump.stroke_ul < dosed_ul <= order.highest_ul
      expect rows[Int(pump)].words().list()[3..].join(" ")
        == "{strokes_of(pump)} {dosed_ul} {order.target_ul} done"
    }

    expect_paced()
    expect_stops_before_starts()
  }))
}

fn is_flushed_between() -> Bool {
  (not Pumps.on.has("acid") or Pumps.in_pipe["hypo"] == 0)
    and (not Pumps.on.has("hypo") or Pumps.in_pipe["acid"] == 0)
}

test "whichever call to a pump is lost or held up, the pipe is flushed, and no water is wasted" {
  set_time_limit(120s)
  with_fake_pumps(flushed, () => {
    run = always(is_flushed_between, () => {
      simulate(only: [:lost_request, :lost_reply, :slow, :outage], () => {
        run_command("run plant", input: "flush inlet\n")
      })
    })

    expect run.exit_code == 0 and Pumps.on.is_empty() and Pumps.in_pipe.all((_, left) => left == 0)
    expect Pumps.strokes["acid"] == 2 and Pumps.strokes["hypo"] == 2
    expect Pumps.strokes["water"] == 9
    expect run.stdout.ends_with(" 9      9000          -  standing by\n")
    expect_paced()
  })
}

test "whatever fails, the pipe is flushed between rivals, in that run and the next" {
  set_time_limit(120s)
  with_fake_pumps(flushed, () => always(is_flushed_between, () => {
    // As above, no supervisor could know that a pump will obey a dead driver.
    _ = simulate(except: [:late_request], () => run_command("run plant"))
    expect run_command("run plant").exit_code == 0
  }))
}

type FlushingMishap = Mishap where it is not :park(_) | :resume(_)
type FlushingMishaps = List<(FlushingMishap, Pause)> where it.size <= 12

test "the pipe is flushed between rivals while targets change, drivers hang and runs crash" (
  mishaps: FlushingMishaps,
) {
  set_time_limit(120s)
  with_fake_pumps(flushed, () => always(is_flushed_between, () => {
    var ordeal = Ordeal.start([500, 800])
    for (mishap, pause_ms) in mishaps { ordeal.endure(mishap, pause_ms) }
    skid = ordeal.skid
    skid.type_text("flush inlet\n")
    skid.close_input()
    expect skid.wait_for_exit(1m) == 0 and Pumps.on.is_empty()
    expect Pumps.in_pipe.all((_, left) => left == 0)
  }))
}

type ParkingMishap = Mishap where it is not :crash | :resume(_)
type ParkingMishaps = List<(ParkingMishap, Pause)> where it.size <= 10

test "pumps are parked while drivers hang and die, and are told to move no more" (
  mishaps: ParkingMishaps,
) {
  set_time_limit(120s)
  with_fake_pumps(flushed.with_target("acid", 3000), () => always(is_flushed_between, () => {
    var ordeal = Ordeal.start([3000, 800])

    // The extra pause has each line answered before the next is typed.
    for (mishap, pause_ms) in mishaps { ordeal.endure(mishap, pause_ms + 5) }
    Ordeal { skid, orders } = ordeal
    skid.close_input()
    exit_code = skid.wait_for_exit(1m)
    is_short =
      Rival.all.any(pump => (strokes_of(pump) + 1) * pump.stroke_ul <= orders[Int(pump)].target_ul)
    expect exit_code == (if is_short { 1 } else { 0 }) and Pumps.on.is_empty()
    rows = skid.stdout().lines().last_items(3)
    for pump in Rival.all {
      var state = "done"
      if orders[Int(pump)].moves_when_parked is some(moves) {
        state = "parked"
        log = events_of(pump.name, skid.stderr())
        expect count_moves(pump, skid) == moves and log.find("parked") == log.size - 1
      }

      strokes = strokes_of(pump)
      expect rows[Int(pump)].words().list()[3..].join(" ")
        == "{strokes} {strokes * pump.stroke_ul} {orders[Int(pump)].target_ul} {state}"
    }
  }))
}

test "whichever call to a pump is lost or held up, a parked feed is stopped before its rival starts" {
  set_time_limit(120s)
  with_fake_pumps(rivals.with_target("acid", 500000), () => {
    skid = always(is_unmixed, () => {
      simulate(only: [:lost_request, :lost_reply, :slow, :outage], () => {
        started = start_command("run plant")
        wait(50ms)
        started.type_text("park acid\n")
        started.close_input()
        expect started.wait_for_exit(1h) == 1
        started
      })
    })

    expect Pumps.on.is_empty() and strokes_of(:hypo) == 2
    expect skid.stdout().lines()[2].words().list()[3..].join(" ")
      == "{strokes_of(:acid)} {strokes_of(:acid) * 250} 500000 parked"
    expect_stops_before_starts()
  })
}

// How an earlier run may have left a pump. An orphan is a driver that's yet to obey a start.
type Remains = off | on | damaged | orphan

fn leave_pump(pump: Str, remains: Remains) {
  write_file("plant/pumps/{pump}/state", match remains {
    :off | :orphan => "off 7\n"
    :on => "on 7\n"
    :damaged => "ajar\n"
  })

  if remains is :orphan { _ = start_command("driver plant/pumps/{pump}") }
}

test "whatever an earlier run left, under any name, a feed starts just when its rival is off" {
  (name, rival) = each(("acid", "hypo"), ("hypo", "acid"))
  remains = each(Remains.all)
  is_renamed = each(false, true)
  plan = if is_renamed { rivals.with_pump(name, pump => pump.name = "new") } else { rivals }
  with_plant(plan, () => {
    leave_pump(name, remains)
    wait(100ms)
    skid = start_command("run plant", piped_input: "")
    for _ in 0..300 {
      expect device(name).starts_with("off") or device(rival).starts_with("off")
      wait(10ms)
    }

    can_be_cleared = remains is :off or (remains is :on and not is_renamed)
    expect device(rival) == if can_be_cleared { "off 2" } else { "off 0" }
    expect (skid.exit_code() == 0) == can_be_cleared
  })
}
