{"id": "desk-1.0", "predecessor": null, "boards": ["Z1", "Z2"], "changes": [
  {"id": "c1", "tickets": ["FW-1"]}
]}
