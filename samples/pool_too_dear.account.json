{
  "budget": 100,
  "voters": 10,
  "purse": {
    "exact": "10",
    "readable": "10"
  },
  "ranking": "top_contribution",
  "rounds": [],
  "leftovers": 100,
  "leftover_rule": "best_value",
  "leftover_rounds": [
    {
      "project": {
        "id": "stage",
        "cost": 40,
        "approvals": 2
      },
      "rules_out": [
        "path"
      ],
      "budget_left": 60
    },
    {
      "project": {
        "id": "kiosk",
        "cost": 25,
        "approvals": 1
      },
      "rules_out": [
        "tower",
        "pool"
      ],
      "budget_left": 35
    }
  ],
  "unspent": 35,
  "winners": [
    "stage",
    "kiosk"
  ],
  "unfunded": [
    {
      "project": {
        "id": "tower",
        "cost": 120,
        "approvals": 3
      },
      "reason": {
        "rival_won": "kiosk"
      }
    },
    {
      "project": {
        "id": "pool",
        "cost": 110,
        "approvals": 6
      },
      "reason": {
        "supporters_had": {
          "exact": "60",
          "readable": "60"
        }
      },
      "short_by": {
        "exact": "50",
        "readable": "50"
      },
      "leftovers_at_turn": 100
    },
    {
      "project": {
        "id": "path",
        "cost": 70,
        "approvals": 2
      },
      "reason": {
        "rival_won": "stage"
      }
    }
  ]
}
