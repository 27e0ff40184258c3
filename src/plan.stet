// The operator's plan for a skid, as it's written in skid.json.
import json { Json }
import time
import ./interlock { Table }

// A name is one word at the console.
pub type Name = Text where is_name(it), "must be lower-case letters, digits, _ and -"

fn is_name(text: Str) -> Bool {
  not text.is_empty() and text.bytes.all(b => b is 'a'..='z' | '0'..='9' | '_' | '-')
}

// A pump's name is also its device's folder.
pub type PumpName = Name where it.size <= 255, "can't be over 255 characters"

pub type StrokeVolume = Size where it >= 1
pub type FlushVolume = Size where it >= 1
pub type Interval = time.Milliseconds where it >= 1ms, "must be at least 1"

pub data PumpPlan {
  name: PumpName,
  chemical: Name,
  header: Name,
  stroke_ul: StrokeVolume,
  stroke_ms: Interval,
  target_ul: Size = 0,
  // Only a header's flush pump has this. The others are dosing pumps.
  flush_ul: FlushVolume? = none,
}

// A null would quietly leave a header without its flush pump.
PumpPlan is Json { null_is_none = false }

pub fn PumpPlan.is_flush_pump(self) -> Bool { @flush_ul is not none }

// Headers and chemicals are declared, since a misspelled one would slip past the table. For the
// same reason the table has no default.
pub data Plan {
  headers: List<Name>,
  chemicals: List<Name>,
  incompatible: List<(Name, Name)>,
  pumps: List<PumpPlan>,
  heartbeat_ms: Interval = 250ms,
}

Plan is Json

pub type Mistake =
  | unknown_header(Text)
  | unknown_chemical(Text)
  | forbids_itself(Text)
  | repeated_pump(Text)
  | flush_has_target(Text)
  | flush_can_clash(Text)
  | second_flush_pump(Text)

pub Mistake is Shown {
  fn text(self) -> LogLine {
    match self {
      :unknown_header(name) => "{name} isn't listed in headers"
      :unknown_chemical(name) => "{name} isn't listed in chemicals"
      :forbids_itself(name) => "{name} can't be incompatible with itself"
      :repeated_pump(name) => "two pumps are named {name}"
      :flush_has_target(name) => "{name} is a flush pump, so it can't have a target"
      :flush_can_clash(name) => "{name} is a flush pump, so its chemical can't be incompatible"
      :second_flush_pump(name) => "{name} is the second flush pump on its header"
    }
  }
}

// No name can slip past the table, no two pumps share a device, and every flush pump is fit to be
// one.
pub spec fn is_sound(plan: Plan) -> Bool {
  (every pair in plan.incompatible {
    plan.chemicals.has(pair.0) and plan.chemicals.has(pair.1) and pair.0 != pair.1
  })
    and every index, pump in plan.pumps {
      plan.headers.has(pump.header)
        and plan.chemicals.has(pump.chemical)
        and every earlier in 0..index { plan.pumps[earlier].name != pump.name }
    }
    and every index, pump in plan.pumps {
      if pump.flush_ul is not none { may_flush(plan, index) }
    }
}

spec fn may_flush(plan: Plan, index: Int) -> Bool {
  pump = plan.pumps[index]
  pump.target_ul == 0
    and (every pair in plan.incompatible { pair.0 != pump.chemical and pair.1 != pump.chemical })
    and every earlier in plan.pumps[..index] {
      earlier.flush_ul is none or earlier.header != pump.header
    }
}

pub fn parse(source: [u8]) -> Plan {
  claim if succeeds { is_sound(result) }
  claim every json.decode_strict<Plan> returned written {
    if is_sound(written) { succeeds and identical(result, written) } else { fails }
  }

  plan = json.decode_strict<Plan>(source)
  check(plan)
  plan
}

fn check(plan: Plan) {
  claim succeeds == is_sound(plan)

  for (first, second) in plan.incompatible {
    plan.check_chemical(first)
    plan.check_chemical(second)
    if first == second { fail Mistake.forbids_itself(first) }
  }

  var names = Set<Text>()
  for pump in plan.pumps {
    if not names.add(pump.name) { fail Mistake.repeated_pump(pump.name) }
    if not plan.headers.has(pump.header) { fail Mistake.unknown_header(pump.header) }
    plan.check_chemical(pump.chemical)
  }

  for index, pump in plan.pumps {
    if pump.is_flush_pump() { plan.check_flush_pump(index) }
  }
}

fn Plan.check_flush_pump(self, index: Size) {
  require index < @pumps.size
  claim succeeds == may_flush(self, index)

  pump = @pumps[index]
  if pump.target_ul != 0 { fail Mistake.flush_has_target(pump.name) }
  if @incompatible.any(pair => pair.0 == pump.chemical or pair.1 == pump.chemical) {
    fail Mistake.flush_can_clash(pump.name)
  }

  if @pumps[..index].any(earlier => earlier.is_flush_pump() and earlier.header == pump.header) {
    fail Mistake.second_flush_pump(pump.name)
  }
}

fn Plan.check_chemical(self, name: Name) {
  if not @chemicals.has(name) { fail Mistake.unknown_chemical(name) }
}

pub fn Plan.table(self) -> Table {
  claim result.pairs.size == @incompatible.size
  claim every row, pair in @incompatible {
    result.pairs[row].0 == pair.0 and result.pairs[row].1 == pair.1
  }

  Table { pairs: @incompatible.map(((first, second)) => (copy first[..], copy second[..])) }
}
