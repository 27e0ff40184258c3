// What has to hold before a run may start: its plan is sound, no other supervisor has its folder,
// and every pump that isn't in the plan is off.
import exec
import io
import ./device
import ./plan { Plan, is_sound }

// A skid that may be run. The lock keeps other supervisors out for as long as this is kept.
pub data Ready { plan: Plan, devices: Path, lock: io.Lock }

pub type Refusal = bad_plan(LogLine) | already_running | stray_pump(Text)

pub Refusal is Shown {
  fn text(self) -> LogLine {
    match self {
      :bad_plan(mistake) => "skid.json: {mistake}"
      :already_running => "another supervisor is running this skid"
      :stray_pump(name) => "the pump {name} isn't in the plan, and may still be on"
    }
  }
}

// Fails with a Refusal, or with the error of a file that can't be read.
pub fn prepare(folder: Path) -> Ready {
  claim if succeeds { is_sound(result.plan) and last find_stray returned none }

  source = io.read("{folder}/skid.json")
  wanted = plan.parse(source) catch e { fail Refusal.bad_plan("{e}") }
  lock = io.lock("{folder}/lock", 0s) catch io.Error { reason: :busy, .. } {
    fail Refusal.already_running
  }

  // The interlock knows only the plan's pumps, and an earlier run may have had others.
  devices: Path = "{folder}/pumps"
  stray = find_stray(devices, wanted.pumps.map(pump => copy pump.name[..]))
  if stray is some(name) { fail Refusal.stray_pump(name) }
  Ready { plan: wanted, devices, lock }
}

// The name of a pump in `devices` that isn't one of `planned`, and isn't known to be off.
fn find_stray(devices: Path, planned: [Text]) -> Text? {
  // The harm: the search ends before it has come to a pump that's on.
  claim if succeeds and result is none {
    after io.list returned entries {
      every entry in entries {
        entry.stat.kind is :file or planned.has(entry.name) or is_entry_off(_, entry) returned true
      }
    }
  }

  entries = io.list(devices) catch io.Error { reason: :missing, .. } { return none }
  for entry in entries {
    if entry.stat.kind is :file or planned.has(entry.name) { continue }
    if not is_entry_off(devices, entry) { return entry.name }
  }

  none
}

// A pump's folder may be a link, which the limits in package.stet let this program follow only if
// it's named on the command line. So a link is judged by starting this program again, as `check`
// with that link for its argument. Following it from here would need `may read anything`.
fn is_entry_off(devices: Path, entry: io.Entry) -> Bool {
  folder: Path = "{devices}/{entry.name}"
  if entry.stat.kind is not :link { return device.is_off(folder) }
  checked = exec.run("/proc/self/exe check -- {exec.any_argument(folder)}") catch _ { return false }
  checked.status == :exited(0)
}
