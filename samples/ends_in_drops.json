{
  "budget": 100,
  "leftovers": "keep",
  "raise": {"step_percent": 10, "max_steps": 1},
  "projects": [
    {"id": "a; drops", "cost": 10},
    {"id": "b", "cost": 20}
  ],
  "ballots": [
    {"voter": "ann", "approves": ["a; drops", "b"]}
  ]
}
