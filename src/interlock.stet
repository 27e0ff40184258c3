// The operator's table of chemicals that may never meet, and the decision on a feed request.

pub type Chemical = Text

// Each pair is forbidden in both orders, however the operator wrote it.
pub data Table { pairs: List<(Chemical, Chemical)> }

pub fn Table.forbids(self, a: Str, b: Str) -> Bool {
  claim result == any pair in @pairs {
    (pair.0 == a and pair.1 == b) or (pair.0 == b and pair.1 == a)
  }

  @pairs.any(pair => (pair.0 == a and pair.1 == b) or (pair.0 == b and pair.1 == a))
}

// The state of a header: the chemicals that are feeding it, or that have to be taken as feeding it.
pub data Header { feeding: List<Chemical> }

pub type Decision = granted | refused(conflict: Chemical)

pub fn decide(chemical: Str, header: Header, incompatible: Table) -> Decision {
  claim (result is :granted)
    == every other in header.feeding { not incompatible.forbids(chemical, other) }

  claim if result is :refused(conflict) {
    header.feeding.has(conflict) and incompatible.forbids(chemical, conflict)
  }

  // The harm: a grant never brings together the two chemicals of any row of the table.
  claim if result is :granted {
    every pair in incompatible.pairs {
      not (pair.0 == chemical and header.feeding.has(pair.1))
        and not (pair.1 == chemical and header.feeding.has(pair.0))
    }
  }

  for other in header.feeding {
    if incompatible.forbids(chemical, other) { return :refused(other) }
  }

  :granted
}
