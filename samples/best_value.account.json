{
  "budget": 100,
  "voters": 4,
  "purse": {
    "exact": "25",
    "readable": "25"
  },
  "ranking": "top_contribution",
  "rounds": [
    {
      "award": {
        "project": {
          "id": "sign",
          "cost": 10,
          "approvals": 3
        },
        "rules_out": [],
        "budget_left": 90
      },
      "top_contribution": {
        "exact": "10/3",
        "readable": "about 3.33"
      },
      "top_payers": 3
    }
  ],
  "leftovers": 90,
  "leftover_rule": "best_value",
  "leftover_rounds": [
    {
      "project": {
        "id": "path",
        "cost": 55,
        "approvals": 2
      },
      "rules_out": [],
      "budget_left": 35
    },
    {
      "project": {
        "id": "bench",
        "name": "Bench",
        "cost": 30,
        "approvals": 1
      },
      "rules_out": [
        "kiosk"
      ],
      "budget_left": 5
    }
  ],
  "unspent": 5,
  "winners": [
    "sign",
    "path",
    "bench"
  ],
  "unfunded": [
    {
      "project": {
        "id": "hall",
        "cost": 85,
        "approvals": 3
      },
      "reason": {
        "supporters_had": {
          "exact": "65",
          "readable": "65"
        }
      },
      "short_by": {
        "exact": "20",
        "readable": "20"
      },
      "leftovers_at_turn": 35
    },
    {
      "project": {
        "id": "kiosk",
        "cost": 35,
        "approvals": 1
      },
      "reason": {
        "rival_won": "bench"
      }
    },
    {
      "project": {
        "id": "statue",
        "cost": 1,
        "approvals": 0
      },
      "reason": "no_approvals"
    }
  ]
}
