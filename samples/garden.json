{
  "budget": 100,
  "leftovers": "most_approved",
  "projects": [
    {"id": "garden", "name": "社區菜園", "cost": 60},
    {"id": "court", "cost": 50},
    {"id": "lamps", "cost": 30}
  ],
  "rivals": [["garden", "court"]],
  "ballots": [
    {"voter": "ann", "approves": ["garden", "court"]},
    {"voter": "bo", "approves": ["garden"]},
    {"voter": "chen", "approves": ["lamps"]}
  ]
}
