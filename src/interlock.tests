fn ask(chemical: Str, feeding: List<Chemical>) -> Decision {
  pairs: List<(Chemical, Chemical)> = [("acid", "hypochlorite"), ("caustic", "acid")]
  decide(chemical, Header { feeding }, Table { pairs })
}

test "an empty header takes any chemical" {
  expect ask(each("acid", "hypochlorite", "coagulant"), []) == :granted
}

test "a pair is forbidden in both orders" {
  expect ask("acid", ["hypochlorite"]) == :refused("hypochlorite")
  expect ask("hypochlorite", ["acid"]) == :refused("acid")
}

test "one conflict among compatible chemicals is enough to refuse" {
  expect ask("acid", ["coagulant", "acid", "caustic"]) == :refused("caustic")
}

test "two chemicals that only share an enemy may meet" {
  expect ask("caustic", ["hypochlorite", "coagulant", "caustic"]) == :granted
}
