{
  "budget": 90,
  "leftovers": "most_approved",
  "projects": [
    {"id": "garden", "cost": 60},
    {"id": "court", "cost": 50},
    {"id": "lamps", "cost": 30}
  ],
  "rivals": [["garden", "court"]],
  "ballots": [
    {"voter": "ann", "cast_at": 20270103, "approves": ["court"]},
    {"voter": "bo", "cast_at": 20270103, "approves": ["garden", "court"]},
    {"voter": "chen", "approves": ["lamps"]},
    {"voter": "ann", "cast_at": 20270105, "approves": ["garden"]}
  ]
}
