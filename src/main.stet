// skid run FOLDER
// skid driver DEVICE [--heartbeat TIME]
// skid check DEVICE
import children
import cli
import io
import logging
import sockets
import tasks
import unix
import ./console
import ./device { Device }
import ./driver
import ./exit_code
import ./journal
import ./log_time { Allowance, LogTime }
import ./losses { Losses, Tally }
import ./output
import ./plan { is_sound }
import ./replies { Backlog, Replies }
import ./skid { Skid }
import ./startup { Ready }
import ./supervisor

// Commands, acknowledgements, targets and drivers each have one way in or out, with its own claims.
claim never uses children.Children.send except [supervisor.Supervisor.send_next_command]
claim never uses Skid.next_command except [supervisor.Supervisor.send_next_command]
claim never uses Skid.acknowledge except [supervisor.Supervisor.accept]
claim never uses Skid.set_target except [supervisor.Supervisor.obey]
claim never uses Skid.request_flush except [supervisor.Supervisor.obey]
claim never uses Skid.park except [supervisor.Supervisor.obey]
claim never uses supervisor.Supervisor.obey except [supervisor.Supervisor.read_requests]
claim never uses supervisor.Supervisor.read_requests except [supervisor.Supervisor.wait]
claim never uses console.LineBuffer.add except [supervisor.Supervisor.read_requests]
claim never uses journal.parked except [supervisor.Supervisor.end_driver_if_released]
claim never uses Skid.attach_driver except [supervisor.Supervisor.launch]

claim never uses children.Children.stop except [
  supervisor.Supervisor.kill,
  supervisor.Supervisor.end_driver_if_released,
  supervisor.Supervisor.end_drivers,
]

// Supervises the metering pumps of a dosing skid.
type Invocation =
  | run(folder: cli.File)                    // dose as FOLDER/skid.json says
  | driver(device: cli.File, DriverOptions)  // drive one pump, as the supervisor has it do
  | check(device: cli.File)                  // exit with 0 if this pump is off and has no driver

data DriverOptions {
  heartbeat: Heartbeat = 250ms,  // the time between heartbeats
}

type Heartbeat = Duration where it > 0s

Invocation is cli.Cli
DriverOptions is cli.Cli { heartbeat as "--heartbeat TIME" }

const stop_signals: List<unix.SignalKind> = [:int, :term, :hup]

fn supervise(folder: Path) -> u8 {
  claim every supervisor.run returned ended {
    result == exit_code.after_run(ended, true) or result == exit_code.after_run(ended, false)
  }

  claim if result == 0 { output.write_last returned true }

  // The harm: a run seems to have gone well, and its record has a gap. So the losses are counted
  // after all that can log or write a reply has ended.
  claim never uses logging.log except [supervisor.run, output.write_replies, output.write_last]
  claim before output.write_last {
    supervisor.run returned _ and output.write_replies returned _
  }

  claim if result == 0 {
    after output.write_last returned _ {
      losses.FailedLogWrites.count returned 0 and Tally.has_any returned false
    }
  }

  // The harm: a loss is noted in one tally, and another is asked.
  claim Tally.new.calls.size <= 1

  claim if result == 101 {
    output.write_last returned false
      or Tally.has_any returned true
      or any losses.FailedLogWrites.count returned lost { lost != 0 }
  }

  claim if supervisor.run never called { result == 2 }
  claim before supervisor.run { last startup.find_stray returned none }

  // Any other print could hold up the loop, or end the program with a code that hides a live pump.
  claim never uses Console except [output.write_replies, output.write_last]

  ready = startup.prepare(folder) catch e { return io.report(exit_code.refused, "skid: {e}") }
  run_until_signal(ready)
}

// Gives the run its ports, and has a signal cancel it.
fn run_until_signal(ready: Ready) -> u8 {
  proved require is_sound(ready.plan)

  // The margin is for the log's last lines, and for killed drivers to be gone.
  grace = supervisor.shutdown_time(ready.plan) + 15s
  (code, _) = sockets.until_signal(stop_signals, grace, () => {
    with Log = logging.JsonLogger.new(),
        Replies = Backlog.new(),
        Losses = Tally.new(),
        LogTime = Allowance.new(stop_signals, grace) {
      dose_and_report(ready)
    }
  })

  code
}

fn dose_and_report(ready: Ready) -> u8 {
  proved require is_sound(ready.plan)

  // It's the run's own tally that's asked.
  claim if result == 0 { Losses.has_any returned false }

  (ended, _) = tasks.all(() => supervisor.run(ready.plan, ready.devices), output.write_replies)
  is_printed = output.write_last(console.status(ended))
  exit_code.after_run(ended, is_all_written: is_printed and not losses.has_lost_anything())
}

fn drive(folder: Path, heartbeat: Duration) -> u8 {
  (code, _) = sockets.until_signal(stop_signals, 5s, () => {
    drive_device(folder, heartbeat) catch e { return io.report(1, "skid driver: {e}") }
    0
  })

  code
}

fn drive_device(folder: Path, heartbeat: Duration) {
  pump = Device.open(folder)
  driver.run(heartbeat, command => pump.perform(command))
}

fn main() -> u8 {
  command = cli.read<Invocation>("skid") catch e { return cli.report(e) }
  match command {
    :run(folder) => supervise(folder.path())
    :driver(folder, options) => drive(folder.path(), options.heartbeat)
    :check(folder) => if device.is_off(folder.path()) { 0 } else { 1 }
  }
}
