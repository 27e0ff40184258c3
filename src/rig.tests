// Helpers for tests that run the real supervisor and its real drivers on a simulated machine.
import exec { Script }
import json
import server/scenarios { HostProcess, process_with_pid, read_file }
import ./main
import ./plans { TestPlan }

with scenarios

// What a whole run of the rivals prints.
pub const rivals_table = """
  pump  header  chemical      strokes  dosed_ul  target_ul  state
  acid  inlet   acid                2       500        500  done
  hypo  inlet   hypochlorite        2       800       1000  done

  """

pub const log_warning = "warning: the log can't be written\n"

pub fn real_program() -> u8 { main.main() }

// Runs the scene on a machine whose folder plant/ has this plan. A test can wrap the program in
// providers of its own, or have it start other drivers than the real ones.
pub fn with_plant(
  plan: TestPlan,
  program: concurrent fn() -> u8 = real_program,
  drivers: concurrent fn() -> u8 = real_program,
  scene: fn(),
) {
  scenarios.run(
    program,
    autostart: false,
    files: [("plant/skid.json", plan.json().bytes)],
    other_programs: _ => drivers(),
    scene,
  )
}

// Has the next driver of this pump play a script in place of the real program.
pub fn fake_next_driver(pump: Str, script: Script) {
  Exec.register_once("/proc/self/exe", script, ["./plant/pumps/{pump}"])
}

// What the pump itself is doing, such as "on 17".
pub fn device(pump: Str) -> Text { (read_file("plant/pumps/{pump}/state") else "off 0").trim() }

pub const demo_pumps: List<Text> = ["acid", "hypo", "alum", "trim"]

pub fn demo_devices() -> List<Text> { demo_pumps.map(pump => device(pump)) }

// The log, with each entry as its pump, its event and any command, such as "acid ack stop".
pub fn events(log: Str) -> List<Text> {
  log.lines().map(line => {
    entry = json.parse(line) catch e { panic("{line} isn't JSON: {e}") }
    ["pump", "msg", "command"].filter_map(name => entry.at(name).as_text()).join(" ")
  })
}

pub fn events_of(pump: Str, log: Str) -> List<Text> {
  events(log).filter_map(event => copy event.strip_prefix("{pump} "))
}

// The latest driver that the supervisor has started for this pump.
pub fn driver_of(pump: Str, supervisor: HostProcess) -> HostProcess {
  pids = supervisor.stderr().lines().filter_map(line => {
    entry = json.parse(line) catch e { panic("{line} isn't JSON: {e}") }
    if entry.at("pump").as_text() == pump { entry.at("pid").as_int() } else { none }
  })

  process_with_pid(pids.last() else panic("{pump} has had no driver"))
}
