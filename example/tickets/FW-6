{"id": "FW-6", "title": "Network boot times out", "requires": [{"change": "s1"}]}
