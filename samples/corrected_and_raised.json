{
  "budget": 90,
  "leftovers": "most_approved",
  "ranking": "per_cost",
  "raise": {"step_percent": 25, "max_steps": 10},
  "projects": [
    {"id": "garden", "cost": 60},
    {"id": "court", "cost": 50},
    {"id": "lamps", "cost": 30}
  ],
  "rivals": [["garden", "court"]],
  "ballots": [
    {"voter": "ann", "cast_at": 3, "approves": ["court"]},
    {"voter": "bo", "cast_at": 1, "approves": ["garden"]},
    {"voter": "ann", "cast_at": 1, "approves": ["garden"]},
    {"voter": "chen", "approves": []},
    {"voter": "ann", "cast_at": 2, "approves": ["garden", "lamps"]},
    {"voter": "bo", "cast_at": 2, "approves": ["lamps"]}
  ]
}
