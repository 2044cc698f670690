{"orders": {
  "A-1": {"record": {"lines": {"MUG": 2}}},
  "A-2": {"record": {"lines": {"MUG": 3, "TEE": 1}, "paid": true, "partial": true,
                     "notes": ["shipped P1: 1 x MUG, TEE", "comment: gift wrap the rest"]}},
  "A-3": {"record": {"lines": {"LAMP": 2}, "paid": true, "shipped": true,
                     "returned": true, "refunded": true, "notes": ["returned R1: 1 x LAMP"]}},
  "A-4": {"record": {"lines": {"MUG": 3}, "paid": true, "partial": true,
                     "notes": ["shipped P2: MUG"]}},
  "A-5": {"record": {"lines": {"TEE": 2}, "paid": true, "partial": true, "canceled": true,
                     "returned": true, "refunded": true,
                     "notes": ["shipped P3: 1 x TEE", "returned R2"]}},
  "A-6": {"record": {"lines": {"RUG": 2}, "paid": true, "partial": true}}
}}
