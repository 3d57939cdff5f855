{"id": "FW-5", "title": "Waking from sleep hangs", "requires": [{"change": "c6"}, {"change": "c8"}]}
