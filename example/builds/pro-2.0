{"id": "pro-2.0", "predecessor": "desk-1.0", "boards": ["Z1", "Z2"], "changes": [
  {"id": "c4", "tickets": ["FW-2"], "copy_of": "c2"},
  {"id": "c5", "tickets": ["FW-4"]},
  {"id": "c6", "tickets": ["FW-5"]}
]}
