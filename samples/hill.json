{
  "budget": 1000,
  "leftovers": "most_approved",
  "raise": {"step_percent": 10, "max_steps": 20},
  "projects": [
    {"id": "park", "cost": 500},
    {"id": "stage", "cost": 450},
    {"id": "lamps", "cost": 240},
    {"id": "bench", "cost": 150}
  ],
  "ballots": [
    {"voter": "town-1", "approves": ["park", "stage"]},
    {"voter": "town-2", "approves": ["park", "stage"]},
    {"voter": "town-3", "approves": ["park", "stage"]},
    {"voter": "town-4", "approves": ["park", "stage"]},
    {"voter": "town-5", "approves": ["park", "stage"]},
    {"voter": "town-6", "approves": ["park"]},
    {"voter": "town-7", "approves": ["park"]},
    {"voter": "town-8", "approves": ["park", "bench"]},
    {"voter": "hill-1", "approves": ["lamps"]},
    {"voter": "hill-2", "approves": ["lamps"]}
  ]
}
