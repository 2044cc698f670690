{"order": "A-2", "type": "ship", "parcel": "P1", "items": {"MUG": 1, "TEE": 1}}
{"order": "A-2", "type": "ship", "parcel": "P4", "items": {"TEE": 1}}
{"order": "A-2", "type": "ship_rest", "parcel": "P5"}
{"order": "A-3", "type": "refund"}
{"order": "A-3", "type": "return", "parcel": "R3", "items": {"LAMP": 1}}
{"order": "A-3", "type": "refund"}
{"order": "A-4", "type": "ship_rest", "parcel": "P6"}
{"order": "A-6", "type": "cancel"}
