{
  "budget": 100,
  "leftovers": "most_approved",
  "projects": [
    {"id": "lamps", "cost": 30},
    {"id": "hall", "cost": 80},
    {"id": "bench", "cost": 20}
  ],
  "rivals": [["hall", "bench"]],
  "ballots": [
    {"voter": "v1", "approves": ["lamps", "hall"]},
    {"voter": "v2", "approves": ["lamps", "hall"]},
    {"voter": "v3", "approves": ["lamps", "hall"]},
    {"voter": "v4", "approves": ["lamps", "hall"]},
    {"voter": "v5", "approves": ["lamps", "hall"]},
    {"voter": "v6", "approves": ["lamps", "hall"]},
    {"voter": "v7", "approves": ["lamps", "hall"]},
    {"voter": "v8", "approves": ["lamps", "hall"]},
    {"voter": "v9", "approves": ["lamps", "hall"]},
    {"voter": "bo", "approves": ["bench"]}
  ]
}
