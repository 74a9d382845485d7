{
  "budget": 90,
  "leftovers": "keep",
  "projects": [
    {"id": "garden", "cost": 60},
    {"id": "court", "cost": 50},
    {"id": "lamps", "cost": 30}
  ],
  "rivals": [["garden", "court"]],
  "ballots": [
    {"voter": "ann", "cast_at": 9223372036854775807, "approves": []},
    {"voter": "ann", "cast_at": 9223372036854775806, "approves": ["garden"]},
    {"voter": "bo", "cast_at": 0, "approves": ["garden"]},
    {"voter": "bo", "cast_at": 1, "approves": ["lamps"]}
  ]
}
