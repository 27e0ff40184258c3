// The operator's plan for a skid, as it's written in skid.json.
import json { Json }
import time
import ./interlock { Table }

// A name is one word at the console, and a pump's name is also its device's folder.
pub type Name = Text where is_name(it), "must be lower-case letters, digits, _ and -"

fn is_name(text: Str) -> Bool {
  not text.is_empty() and text.bytes.all(b => b is 'a'..='z' | '0'..='9' | '_' | '-')
}

pub type StrokeVolume = Size where it >= 1
pub type Interval = time.Milliseconds where it > 0s, "must be at least 1"

pub data PumpPlan {
  name: Name,
  chemical: Name,
  header: Name,
  stroke_ul: StrokeVolume,
  stroke_ms: Interval,
  target_ul: Size = 0,
}

// Headers and chemicals are declared, since a misspelled one would slip past the table. For the
// same reason the table has no default.
pub data Plan {
  headers: List<Name>,
  chemicals: List<Name>,
  incompatible: List<(Name, Name)>,
  pumps: List<PumpPlan>,
  heartbeat_ms: Interval = 250ms,
}

Plan is Json

pub type Mistake =
  | unknown_header(Text)
  | unknown_chemical(Text)
  | forbids_itself(Text)
  | repeated_pump(Text)

pub Mistake is Shown {
  fn text(self) -> LogLine {
    match self {
      :unknown_header(name) => "{name} isn't listed in headers"
      :unknown_chemical(name) => "{name} isn't listed in chemicals"
      :forbids_itself(name) => "{name} can't be incompatible with itself"
      :repeated_pump(name) => "two pumps are named {name}"
    }
  }
}

pub fn parse(source: [u8]) -> Plan {
  plan = json.decode_strict<Plan>(source)
  for (first, second) in plan.incompatible {
    plan.check_chemical(first)
    plan.check_chemical(second)
    if first == second { fail Mistake.forbids_itself(first) }
  }

  var names = Set<Text>()
  for pump in plan.pumps {
    if not names.add(pump.name) { fail Mistake.repeated_pump(pump.name) }
    if not plan.headers.has(pump.header) { fail Mistake.unknown_header(pump.header) }
    plan.check_chemical(pump.chemical)
  }

  plan
}

fn Plan.check_chemical(self, name: Name) {
  if not @chemicals.has(name) { fail Mistake.unknown_chemical(name) }
}

pub fn Plan.table(self) -> Table {
  Table { pairs: @incompatible.map(((first, second)) => (copy first[..], copy second[..])) }
}
