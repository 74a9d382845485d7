{
  "budget": 100,
  "leftovers": "best_value",
  "raise": {"step_percent": 10, "max_steps": 2},
  "projects": [
    {"id": "lamps", "cost": 30},
    {"id": "park", "cost": 70}
  ],
  "ballots": [
    {"voter": "ann", "approves": ["park"]},
    {"voter": "bo", "approves": ["park"]},
    {"voter": "chen", "approves": ["park"]},
    {"voter": "dai", "approves": ["lamps"]}
  ]
}
