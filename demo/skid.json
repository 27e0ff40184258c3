{
  "headers": ["inlet", "outlet"],
  "chemicals": ["acid", "hypochlorite", "coagulant"],
  "incompatible": [["acid", "hypochlorite"]],
  "pumps": [
    {"name": "acid", "chemical": "acid", "header": "inlet", "stroke_ul": 250, "stroke_ms": 100, "target_ul": 5000},
    {"name": "hypo", "chemical": "hypochlorite", "header": "inlet", "stroke_ul": 400, "stroke_ms": 100, "target_ul": 4000},
    {"name": "alum", "chemical": "coagulant", "header": "inlet", "stroke_ul": 1000, "stroke_ms": 200, "target_ul": 12500},
    {"name": "trim", "chemical": "hypochlorite", "header": "outlet", "stroke_ul": 100, "stroke_ms": 100, "target_ul": 1500}
  ]
}
