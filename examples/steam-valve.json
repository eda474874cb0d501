{
  "dimensions": [
    {"part": "body", "from": "seat", "to": "body face", "nominal": 32, "tolerance": {"lower": -0.1, "upper": 0.1}, "offers": [{"tolerance": {"lower": -0.05, "upper": 0.05}, "price": 1.2}, {"tolerance": {"lower": -0.02, "upper": 0.02}, "price": 3.8}]},
    {"part": "gasket", "from": "body face", "to": "bonnet face", "nominal": 1.5, "tolerance": {"lower": -0.05, "upper": 0.05}},
    {"part": "bonnet", "from": "stop", "to": "bonnet face", "nominal": 6, "tolerance": {"lower": -0.08, "upper": 0.08}, "offers": [{"tolerance": {"lower": -0.04, "upper": 0.04}, "price": 0.9}, {"tolerance": {"lower": -0.02, "upper": 0.02}, "price": 2.4}]},
    {"part": "bonnet", "from": "bonnet face", "to": "bonnet top", "nominal": 12, "tolerance": {"lower": -0.1, "upper": 0.1}, "offers": [{"tolerance": {"lower": -0.05, "upper": 0.05}, "price": 0.7}]},
    {"part": "stem", "from": "stem tip", "to": "stop", "nominal": 23, "tolerance": {"lower": -0.1, "upper": 0.1}, "offers": [{"tolerance": {"lower": -0.05, "upper": 0.05}, "price": 0.6}, {"tolerance": {"lower": -0.02, "upper": 0.02}, "price": 1.9}]},
    {"part": "stem", "from": "stop", "to": "knob seat", "nominal": 18.3, "tolerance": {"lower": -0.1, "upper": 0.1}, "offers": [{"tolerance": {"lower": -0.05, "upper": 0.05}, "price": 0.8}]},
    {"part": "stem", "from": "stop", "to": "groove start", "nominal": 4, "tolerance": {"lower": -0.1, "upper": 0.1}},
    {"part": "stem", "from": "groove start", "to": "groove end", "nominal": 2.2, "tolerance": {"lower": 0, "upper": 0.1}, "offers": [{"tolerance": {"lower": 0, "upper": 0.05}, "price": 0.5}]},
    {"part": "seal", "from": "seal face", "to": "stem tip", "nominal": 3, "tolerance": {"lower": -0.05, "upper": 0.05}, "offers": [{"tolerance": {"lower": -0.02, "upper": 0.02}, "price": 0.2}]},
    {"part": "O-ring", "from": "groove start", "to": "ring side", "nominal": 1.78, "tolerance": {"lower": -0.08, "upper": 0.08}},
    {"part": "nut", "from": "bonnet top", "to": "nut step", "nominal": 5, "tolerance": {"lower": -0.1, "upper": 0.1}},
    {"part": "nut", "from": "nut step", "to": "nut end", "nominal": 3, "tolerance": {"lower": -0.1, "upper": 0.1}},
    {"part": "nut", "from": "bonnet top", "to": "nut end", "nominal": 8, "tolerance": {"lower": -0.1, "upper": 0.1}}
  ],
  "gaps": [
    {"name": "Seat lift", "from": "seat", "to": "seal face", "need": {"at_least": 1.25, "at_most": 1.8}},
    {"name": "Knob clearance", "from": "bonnet top", "to": "knob seat", "need": {"at_least": 0.1}},
    {"name": "O-ring play", "from": "ring side", "to": "groove end", "need": {"at_least": 0.2, "at_most": 0.7}},
    {"name": "Nut overhang", "from": "knob seat", "to": "nut end", "need": {"at_least": 7}},
    {"name": "Spring room", "from": "seat", "to": "spring end", "need": {"at_least": 0.5}}
  ],
  "bought_in": ["gasket", "seal", "O-ring"],
  "budget": 5
}
