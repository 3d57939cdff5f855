{"id": "FW-3", "title": "A USB keyboard is missed at boot", "requires": [{"change": "c3"}]}
