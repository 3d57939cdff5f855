{"id": "desk-1.1", "predecessor": "desk-1.0", "boards": ["Z1", "Z2"], "changes": [
  {"id": "c2", "tickets": ["FW-2"]},
  {"id": "c3", "tickets": ["FW-3"]}
]}
