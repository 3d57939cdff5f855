{"id": "c2", "tickets": ["FW-2"]}
