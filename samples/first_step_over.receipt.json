{
  "purse": {
    "exact": "20",
    "readable": "20"
  },
  "payments": [
    {
      "project": {
        "id": "hall",
        "cost": 10,
        "approvals": 2
      },
      "amount": {
        "exact": "5",
        "readable": "5"
      }
    }
  ],
  "pooled": {
    "exact": "15",
    "readable": "15"
  },
  "leftover_shares": [
    {
      "project": {
        "id": "park",
        "cost": 70,
        "approvals": 3
      },
      "amount": {
        "exact": "35/3",
        "readable": "about 11.67"
      }
    }
  ],
  "taken_back": {
    "exact": "0",
    "readable": "0"
  },
  "unspent": {
    "exact": "10/3",
    "readable": "about 3.33"
  }
}
