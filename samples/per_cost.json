{
  "budget": 120,
  "leftovers": "best_value",
  "ranking": "per_cost",
  "projects": [
    {"id": "park", "cost": 72},
    {"id": "pool", "cost": 24},
    {"id": "lamps", "cost": 20},
    {"id": "hall", "cost": 50}
  ],
  "ballots": [
    {"voter": "v1", "approves": ["park", "pool"]},
    {"voter": "v2", "approves": ["park", "pool"]},
    {"voter": "v3", "approves": ["park"]},
    {"voter": "v4", "approves": ["park", "hall"]},
    {"voter": "v5", "approves": ["pool", "lamps"]},
    {"voter": "v6", "approves": ["lamps", "hall"]}
  ]
}
