{"id": "FW-2", "title": "The fan stalls at low speed", "requires": [{"change": "c2"}]}
