{
  "budget": 100,
  "leftovers": "keep",
  "raise": {"step_percent": 10, "max_steps": 1},
  "projects": [
    {"id": "b", "cost": 10},
    {"id": "a; drops\u00a0b", "cost": 55},
    {"id": "c；adds\u3000b", "name": "Stage; small", "cost": 90}
  ],
  "rivals": [["a; drops\u00a0b", "c；adds\u3000b"]],
  "ballots": [
    {"voter": "ann", "approves": ["b", "c；adds\u3000b"]},
    {"voter": "bo", "approves": ["a; drops\u00a0b"]}
  ]
}
