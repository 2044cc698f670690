{"order": "A-4", "type": "confirm_shipment", "parcel": "P2", "items": {"MUG": 2}}
