import ./plans { TestPlan, demo, demo_json, flushed, flushed_json, flushing }

fn parse_plan(plan: TestPlan) -> Plan { parse(plan.json()) }

// For the mistakes that a TestPlan can't hold.
fn parse_miswritten(source: Str, right: Str, wrong: Str) -> Plan {
  expect source.count(right) == 1
  parse(source.replace(right, wrong))
}

fn with_only_pair(first: Str, second: Str) -> TestPlan {
  TestPlan { ..demo, incompatible: [(first, second)] }
}

fn with_trim_named(name: Str) -> TestPlan { demo.with_pump("trim", pump => pump.name = name) }

test "the demo's plan is read" {
  plan = parse(demo_json)
  expect plan.pumps.map(pump => pump.name) == ["acid", "hypo", "alum", "trim"]
  expect plan.pumps[1].stroke_ul == 400 and plan.pumps[1].target_ul == 4000
  expect plan.pumps[2].stroke_ms == 200ms and plan.heartbeat_ms == 250ms
  expect plan.table().forbids("hypochlorite", "acid")
  expect not plan.table().forbids("coagulant", "acid")
}

test "a misspelling can't get a pump past the table" {
  wrong_chemical = demo.with_pump("acid", pump => pump.chemical = "acd")
  wrong_header = demo.with_pump("trim", pump => pump.header = "out")
  expect parse_plan(wrong_chemical) fails Mistake.unknown_chemical("acd")
  expect parse_plan(with_only_pair("acd", "hypochlorite")) fails Mistake.unknown_chemical("acd")
  expect parse_plan(with_only_pair("acid", "hypo")) fails Mistake.unknown_chemical("hypo")
  expect parse_plan(wrong_header) fails Mistake.unknown_header("out")
  expect parse_miswritten(demo_json, "incompatible", "incompatable") fails json.Error { .. }
  expect parse(`{"headers": [], "chemicals": [], "pumps": []}`) fails json.Error { .. }
}

test "a plan that contradicts itself is refused" {
  expect parse_plan(with_trim_named("hypo")) fails Mistake.repeated_pump("hypo")
  expect parse_plan(with_only_pair("acid", "acid")) fails Mistake.forbids_itself("acid")
}

test "names and numbers are checked" {
  (good, bad) = each(
    (`"trim"`, `"../trim"`),
    (`"trim"`, `"Trim"`),
    (`"trim"`, `""`),
    (`"stroke_ul": 250`, `"stroke_ul": 0`),
    (`"stroke_ul": 250`, `"stroke_ul": 2.5`),
    (`"stroke_ms": 200`, `"stroke_ms": 0`),
    (`"target_ul": 5000`, `"target_ul": -1`),
  )
  expect parse_miswritten(demo_json, good, bad) fails json.Error { .. }
}

test "a time under a millisecond is refused" {
  expect parse_plan(demo.with_heartbeat(250us)) fails json.Error { .. }
  expect parse_miswritten(demo_json, `"stroke_ms": 200`, `"stroke_ms": 0.2`) fails json.Error { .. }
  expect parse_plan(demo.with_stroke_ms("alum", 1)).pumps[2].stroke_ms == 1ms
}

test "a pump's name has to fit a folder's" {
  expect parse_plan(with_trim_named("t".repeat(255))).pumps[3].name.size == 255
  expect parse_plan(with_trim_named("t".repeat(256))) fails json.Error { .. }
}

test "a pump with a flush volume of at least 1 is a flush pump" {
  expect parse(flushed_json).pumps.map(pump => pump.is_flush_pump()) == [false, false, true]
  least = flushed.with_pump("water", pump => pump.flush_ul = 1).with_target("water", 0)
  expect parse_plan(least).pumps[2].flush_ul == 1
  bad = "\"flush_ul\": {each("0", "-1", "2.5", "null")}"
  expect parse_miswritten(flushed_json, `"flush_ul": 2500`, bad) fails json.Error { .. }
}

test "a flush pump has no target, and no chemical that's in an incompatible pair" {
  expect parse_plan(flushed.with_target("water", 1)) fails :flush_has_target("water")
  chemical = each("acid", "hypochlorite")
  plan = flushed.with_pump("water", pump => pump.chemical = chemical)
  expect parse_plan(plan) fails Mistake.flush_can_clash("water")
}

fn with_rinse_on(header: Str) -> TestPlan {
  flushed.with_pumps(flushed.pumps + [flushing("rinse", "coagulant", header, 1, 1)])
}

test "each header may have one flush pump" {
  expect parse_plan(with_rinse_on("inlet")) fails :second_flush_pump("rinse")
  expect parse_plan(with_rinse_on("outlet")).pumps[3].is_flush_pump()
}
