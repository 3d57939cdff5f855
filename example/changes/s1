{"id": "s1", "tickets": ["FW-6"]}
