{
  "budget": 9000000000000000000,
  "leftovers": "keep",
  "raise": {"step_percent": 100, "max_steps": 1},
  "projects": [
    {"id": "bridge", "cost": 4000000000000000000},
    {"id": "tunnel", "cost": 5000000000000000000}
  ],
  "ballots": [
    {"voter": "ann", "approves": ["bridge"]},
    {"voter": "bo", "approves": ["tunnel"]},
    {"voter": "chen", "approves": []},
    {"voter": "dai", "approves": []}
  ]
}
