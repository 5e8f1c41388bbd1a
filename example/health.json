{ "virginia": "up", "kansas": "up", "oregon": "up" }
