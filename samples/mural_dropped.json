{
  "budget": 100,
  "leftovers": "most_approved",
  "ranking": "per_cost",
  "rivals": [["park", "hall"]],
  "raise": {"step_percent": 10, "max_steps": 10},
  "projects": [
    {"id": "park", "cost": 90},
    {"id": "hall", "cost": 90},
    {"id": "lamps", "cost": 70},
    {"id": "mural", "cost": 20}
  ],
  "ballots": [
    {"voter": "ann", "approves": ["hall"]},
    {"voter": "bo", "approves": ["park", "lamps"]},
    {"voter": "chen", "approves": ["park", "hall"]},
    {"voter": "dai", "approves": ["lamps", "mural"]}
  ]
}
