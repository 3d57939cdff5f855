{"id": "pro-2.1", "predecessor": "pro-2.0", "boards": ["Z1", "Z2"], "changes": [
  {"id": "c7", "undoes": "c5"},
  {"id": "c8", "tickets": ["FW-5"], "boards": ["Z2"]},
  {"id": "c9", "copy_of": "s1"}
]}
