{
  "budget": 100,
  "leftovers": "best_value",
  "projects": [
    {"id": "tower", "cost": 120},
    {"id": "kiosk", "cost": 25},
    {"id": "pool", "cost": 110},
    {"id": "stage", "cost": 40},
    {"id": "path", "cost": 70}
  ],
  "rivals": [["pool", "kiosk"], ["kiosk", "tower"], ["stage", "path"]],
  "ballots": [
    {"voter": "v1", "approves": ["pool", "stage"]},
    {"voter": "v2", "approves": ["pool", "stage"]},
    {"voter": "v3", "approves": ["pool", "kiosk"]},
    {"voter": "v4", "approves": ["pool", "tower"]},
    {"voter": "v5", "approves": ["pool", "tower"]},
    {"voter": "v6", "approves": ["pool", "tower"]},
    {"voter": "v7", "approves": ["path"]},
    {"voter": "v8", "approves": ["path"]},
    {"voter": "v9", "approves": []},
    {"voter": "v10", "approves": []}
  ]
}
