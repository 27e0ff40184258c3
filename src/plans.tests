// The plans that tests use, and ways to vary them. These types check nothing, so that a test can
// also make a plan that the program has to refuse.
import json { Json }

pub data PumpEntry {
  name: Text,
  chemical: Text,
  header: Text,
  stroke_ul: Int,
  stroke_ms: Int,
  target_ul: Int? = none,
  flush_ul: Int? = none,
}

pub data TestPlan {
  headers: List<Text>,
  chemicals: List<Text>,
  incompatible: List<(Text, Text)> = [],
  pumps: List<PumpEntry> = [],
  heartbeat_ms: F64? = none,
}

PumpEntry is Json { null_is_none = false }
TestPlan is Json { null_is_none = false }

pub const demo_json: Str = embed "../demo/skid.json"
pub const flushed_json: Str = embed "../demo/flush/skid.json"
const rivals_json: Str = embed "../test/rivals.json"

pub const demo = read_plan(demo_json)

// Two pumps that clash, with two strokes each to make.
pub const rivals = read_plan(rivals_json)

// The acid has five strokes to make, and the hypochlorite two.
pub const longer_rivals = rivals.with_target("acid", 1250).with_target("hypo", 800)

// Two pumps that clash, with two strokes each to make, and a flush pump whose flush is three.
pub const flushed = read_plan(flushed_json)

fn read_plan(source: Str) -> TestPlan {
  json.decode_strict<TestPlan>(source) catch e { panic("that isn't a plan: {e}") }
}

pub fn TestPlan.json(self) -> Text { json.encode(self) }

pub fn TestPlan.with_pump(take self, name: Str, change: fn(edit PumpEntry)) -> TestPlan {
  edit pump = @pumps.first_where(each => each.name == name) else panic("no pump is named {name}")
  change(edit pump)
  self
}

pub fn TestPlan.with_target(take self, name: Str, target_ul: Int) -> TestPlan {
  @with_pump(name, pump => pump.target_ul = target_ul)
}

pub fn TestPlan.with_stroke_ms(take self, name: Str, stroke_ms: Int) -> TestPlan {
  @with_pump(name, pump => pump.stroke_ms = stroke_ms)
}

pub fn TestPlan.with_heartbeat(take self, heartbeat: Duration) -> TestPlan {
  TestPlan { ..self, heartbeat_ms: F64(heartbeat.micros()) / 1000.0 }
}

pub fn TestPlan.with_pumps(take self, take pumps: List<PumpEntry>) -> TestPlan {
  TestPlan { ..self, pumps }
}

pub fn dosing(name: Str, chemical: Str, header: Str, stroke_ul: Int, target_ul: Int) -> PumpEntry {
  PumpEntry { name, chemical, header, stroke_ul, stroke_ms: 10, target_ul }
}

pub fn flushing(name: Str, chemical: Str, header: Str, stroke_ul: Int, flush_ul: Int) -> PumpEntry {
  PumpEntry { name, chemical, header, stroke_ul, stroke_ms: 10, flush_ul }
}
