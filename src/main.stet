// skid driver DEVICE [--heartbeat TIME]
import cli
import io
import sockets
import ./driver

// Supervises the metering pumps of a dosing skid.
type Skid =
  | driver(device: cli.File, DriverOptions)  // drive one pump, as the supervisor has it do

data DriverOptions {
  heartbeat: Heartbeat = 250ms,  // the time between heartbeats
}

type Heartbeat = Duration where it > 0s

Skid is cli.Cli
DriverOptions is cli.Cli { heartbeat as "--heartbeat TIME" }

fn drive(device: Path, heartbeat: Duration) -> u8 {
  (exit_code, _) = sockets.until_signal([:int, :term, :hup], 5s, () => {
    driver.run(device, heartbeat) catch e { return io.report(1, "skid driver: {e}") }
    0
  })

  exit_code
}

fn main() -> u8 {
  command = cli.read<Skid>("skid") catch e { return cli.report(e) }
  match command {
    :driver(device, options) => drive(device.path(), options.heartbeat)
  }
}
