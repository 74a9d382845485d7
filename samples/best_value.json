{
  "budget": 100,
  "leftovers": "best_value",
  "projects": [
    {"id": "hall", "cost": 85},
    {"id": "bench", "name": "Bench", "cost": 30},
    {"id": "path", "cost": 55},
    {"id": "kiosk", "cost": 35},
    {"id": "sign", "cost": 10},
    {"id": "statue", "cost": 1}
  ],
  "rivals": [["bench", "kiosk"]],
  "ballots": [
    {"voter": "ann", "approves": ["hall", "path", "sign"]},
    {"voter": "bo", "approves": ["hall", "path", "sign"]},
    {"voter": "chen", "approves": ["hall", "sign"]},
    {"voter": "dai", "approves": ["bench", "kiosk"]}
  ]
}
