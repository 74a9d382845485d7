{
  "budget": 1000000,
  "leftovers": "most_approved",
  "projects": [
    {"id": "garden", "name": "社區菜園 Community garden", "cost": 240000},
    {"id": "court", "name": "籃球場 Basketball court", "cost": 300000},
    {"id": "library", "name": "圖書角 Library corner", "cost": 400000},
    {"id": "lamps", "name": "山路路燈 Hill road lamps", "cost": 160000},
    {"id": "mural", "name": "壁畫 Mural", "cost": 150000},
    {"id": "stage", "name": "舞台 Stage", "cost": 350000}
  ],
  "rivals": [["garden", "court"]],
  "ballots": [
    {"voter": "town-1", "approves": ["garden", "library", "stage"]},
    {"voter": "town-2", "approves": ["garden", "library", "stage"]},
    {"voter": "town-3", "approves": ["garden", "library", "court"]},
    {"voter": "town-4", "approves": ["garden", "library", "court"]},
    {"voter": "town-5", "approves": ["garden", "court", "stage"]},
    {"voter": "town-6", "approves": ["garden", "mural"]},
    {"voter": "town-7", "approves": ["garden", "library", "stage"]},
    {"voter": "town-8", "approves": ["library", "court", "stage"]},
    {"voter": "hill-1", "approves": ["lamps"]},
    {"voter": "hill-2", "approves": ["lamps", "mural"]}
  ]
}
