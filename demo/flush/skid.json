{
  "headers": ["inlet", "outlet"],
  "chemicals": ["acid", "hypochlorite", "coagulant", "water"],
  "incompatible": [["acid", "hypochlorite"]],
  "pumps": [
    {"name": "acid", "chemical": "acid", "header": "inlet", "stroke_ul": 250, "stroke_ms": 100, "target_ul": 500},
    {"name": "hypo", "chemical": "hypochlorite", "header": "inlet", "stroke_ul": 400, "stroke_ms": 100, "target_ul": 800},
    {"name": "water", "chemical": "water", "header": "inlet", "stroke_ul": 1000, "stroke_ms": 100, "flush_ul": 2500}
  ]
}
