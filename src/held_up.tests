// These tests hold up the supervisor, as a log that nobody reads does, while its drivers run on.
import exec { Script }
import sim { Sim }
import server/scenarios { start_command, wait }
import ./main
import ./rig { device, driver_of, events, fake_next_driver }

const rivals: Str = embed "../test/rivals.json"

with scenarios

type StallingLog { lines_before_stall: Int }

StallingLog is Log {
  forward is_enabled, record

  fn line(self, line: LogLine) {
    if Countdown.tick() == @lines_before_stall { sim.pause(Sim.caller(), 10s) }
    Log.line(line)
  }
}

type Counter { count: Int = 0 }

fn Counter.tick(edit self) -> Int { replace(edit @count, @count + 1) }

shared port Countdown = Counter { tick }

test "at whichever line the log stalls, only a hung driver is killed, and a quit stops every pump"
    with Countdown = Counter {} {
  lines_before_stall = each(0..24)
  plan = rivals.replace(`"target_ul": 500`, `"target_ul": 500000`).replace(": 100,", ": 60000,")
  scenarios.run(
    () => {
      with Log = StallingLog { lines_before_stall } { main.main() }
    },
    autostart: false,
    files: [("plant/skid.json", plan.bytes)],
    other_programs: _ => main.main(),
    () => {
      fake_next_driver("hypo", Script { runnable: false })
      skid = start_command("run plant")
      wait(20s)
      expect device("acid") == "on 1"
      driver_of("acid", skid).signal(:stop)
      skid.type_text("quit\n")
      expect skid.wait_for_exit(20s) == 1 and device("acid") == "off 1"
      log = events(skid.stderr())
      expect log.size <= 24
        and log.filter(event => event.ends_with("restart")) == ["hypo restart", "acid restart"]
    },
  )
}
