const demo: Str = embed "../demo/skid.json"
const flushed: Str = embed "../test/flushed.json"

test "the demo's plan is read" {
  plan = parse(demo)
  expect plan.pumps.map(pump => pump.name) == ["acid", "hypo", "alum", "trim"]
  expect plan.pumps[1].stroke_ul == 400 and plan.pumps[1].target_ul == 4000
  expect plan.pumps[2].stroke_ms == 200ms and plan.heartbeat_ms == 250ms
  expect plan.table().forbids("hypochlorite", "acid")
  expect not plan.table().forbids("coagulant", "acid")
}

test "a misspelling can't get a pump past the table" {
  expect parse(
    demo.replace(`"chemical": "acid"`, `"chemical": "acd"`)
  ) fails Mistake.unknown_chemical("acd")
  expect parse(demo.replace(`[["acid", `, `[["acd", `)) fails Mistake.unknown_chemical("acd")
  expect parse(demo.replace(`"hypochlorite"]]`, `"hypo"]]`)) fails Mistake.unknown_chemical("hypo")
  expect parse(demo.replace(`"header": "outlet"`, `"header": "out"`)) fails Mistake.unknown_header(
    "out"
  )
  expect parse(demo.replace("incompatible", "incompatable")) fails json.Error { .. }
  expect parse(`{"headers": [], "chemicals": [], "pumps": []}`) fails json.Error { .. }
}

test "a plan that contradicts itself is refused" {
  expect parse(demo.replace(`"trim"`, `"hypo"`)) fails Mistake.repeated_pump("hypo")
  expect parse(demo.replace(`"hypochlorite"]]`, `"acid"]]`)) fails Mistake.forbids_itself("acid")
}

test "names and numbers are checked" {
  (good, bad) = each(
    (`"trim"`, `"../trim"`),
    (`"trim"`, `"Trim"`),
    (`"trim"`, `""`),
    (`"stroke_ul": 250`, `"stroke_ul": 0`),
    (`"stroke_ul": 250`, `"stroke_ul": 2.5`),
    (`"stroke_ms": 200`, `"stroke_ms": 0`),
    (`"target_ul": 5000`, `"target_ul": -1`),
  )
  expect parse(demo.replace(good, bad)) fails json.Error { .. }
}

test "a time under a millisecond is refused" {
  expect parse(demo.replace(`"pumps"`, `"heartbeat_ms": 0.25, "pumps"`)) fails json.Error { .. }
  expect parse(demo.replace(`"stroke_ms": 200`, `"stroke_ms": 0.2`)) fails json.Error { .. }
  expect parse(demo.replace(`"stroke_ms": 200`, `"stroke_ms": 1`)).pumps[2].stroke_ms == 1ms
}

test "a pump's name has to fit a folder's" {
  expect parse(demo.replace("trim", "t".repeat(255))).pumps[3].name.size == 255
  expect parse(demo.replace("trim", "t".repeat(256))) fails json.Error { .. }
}

test "a pump with a flush volume of at least 1 is a flush pump" {
  expect parse(flushed).pumps.map(pump => pump.is_flush_pump()) == [false, false, true]
  expect parse(flushed.replace("2500", `1, "target_ul": 0`)).pumps[2].flush_ul == 1
  expect parse(flushed.replace("2500", each("0", "-1", "2.5", "null"))) fails json.Error { .. }
}

test "a flush pump has no target, and no chemical that's in an incompatible pair" {
  expect parse(flushed.replace("2500", `2500, "target_ul": 1`)) fails :flush_has_target("water")
  chemical = each("acid", "hypochlorite")
  plan = flushed.replace(`"chemical": "water"`, "\"chemical\": \"{chemical}\"")
  expect parse(plan) fails Mistake.flush_can_clash("water")
}

test "each header may have one flush pump" {
  rinse = `"name": "rinse", "chemical": "coagulant", "stroke_ul": 1, "stroke_ms": 1, "flush_ul": 1`
  plan = flushed.replace("2500}", "2500}, \{{rinse}, HEADER}")
  expect parse(plan.replace("HEADER", `"header": "inlet"`)) fails :second_flush_pump("rinse")
  expect parse(plan.replace("HEADER", `"header": "outlet"`)).pumps[3].is_flush_pump()
}
