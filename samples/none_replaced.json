{
  "budget": 90,
  "leftovers": "most_approved",
  "projects": [
    {"id": "garden", "cost": 60},
    {"id": "court", "cost": 50},
    {"id": "lamps", "cost": 30}
  ],
  "rivals": [["garden", "court"]],
  "ballots": [
    {"voter": "ann", "cast_at": 0, "approves": ["garden"]},
    {"voter": "bo", "cast_at": 7, "approves": ["garden"]},
    {"voter": "chen", "approves": ["lamps"]}
  ]
}
