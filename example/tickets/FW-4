{"id": "FW-4", "title": "Memory training is slow", "requires": [{"change": "c5"}]}
