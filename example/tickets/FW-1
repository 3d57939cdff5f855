{"id": "FW-1", "title": "The clock drifts in standby", "requires": [{"change": "c1"}]}
