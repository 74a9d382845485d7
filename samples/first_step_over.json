{
  "budget": 100,
  "leftovers": "most_approved",
  "ranking": "per_cost",
  "rivals": [["hall", "lamps"]],
  "raise": {"step_percent": 25, "max_steps": 10},
  "projects": [
    {"id": "park", "cost": 70},
    {"id": "hall", "cost": 10},
    {"id": "lamps", "cost": 50}
  ],
  "ballots": [
    {"voter": "ann", "approves": ["hall", "lamps"]},
    {"voter": "bo", "approves": ["park", "hall"]},
    {"voter": "chen", "approves": ["lamps"]},
    {"voter": "dai", "approves": ["park"]},
    {"voter": "en", "approves": ["park"]}
  ]
}
