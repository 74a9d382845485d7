{
  "purse": {
    "exact": "25",
    "readable": "25"
  },
  "payments": [
    {
      "project": {
        "id": "sign",
        "cost": 10,
        "approvals": 3
      },
      "amount": {
        "exact": "10/3",
        "readable": "about 3.33"
      }
    }
  ],
  "pooled": {
    "exact": "65/3",
    "readable": "about 21.67"
  },
  "leftover_shares": [
    {
      "project": {
        "id": "path",
        "cost": 55,
        "approvals": 2
      },
      "amount": {
        "exact": "715/54",
        "readable": "about 13.24"
      }
    },
    {
      "project": {
        "id": "bench",
        "name": "Bench",
        "cost": 30,
        "approvals": 1
      },
      "amount": {
        "exact": "65/9",
        "readable": "about 7.22"
      }
    }
  ],
  "unspent": {
    "exact": "65/54",
    "readable": "about 1.20"
  }
}
