{
  "headers": ["inlet"],
  "chemicals": ["acid", "hypochlorite"],
  "incompatible": [["hypochlorite", "acid"]],
  "pumps": [
    {"name": "acid", "chemical": "acid", "header": "inlet", "stroke_ul": 250, "stroke_ms": 100, "target_ul": 500},
    {"name": "hypo", "chemical": "hypochlorite", "header": "inlet", "stroke_ul": 400, "stroke_ms": 100, "target_ul": 1000}
  ]
}
