{
  "budget": 120,
  "voters": 6,
  "purse": {
    "exact": "20",
    "readable": "20"
  },
  "ranking": "per_cost",
  "rounds": [
    {
      "award": {
        "project": {
          "id": "park",
          "cost": 72,
          "approvals": 4
        },
        "rules_out": [],
        "budget_left": 48
      },
      "top_contribution": {
        "exact": "18",
        "readable": "18"
      },
      "top_payers": 4
    },
    {
      "award": {
        "project": {
          "id": "lamps",
          "cost": 20,
          "approvals": 2
        },
        "rules_out": [],
        "budget_left": 28
      },
      "top_contribution": {
        "exact": "10",
        "readable": "10"
      },
      "top_payers": 2
    }
  ],
  "leftovers": 28,
  "leftover_rule": "best_value",
  "leftover_rounds": [
    {
      "project": {
        "id": "pool",
        "cost": 24,
        "approvals": 3
      },
      "rules_out": [],
      "budget_left": 4
    }
  ],
  "unspent": 4,
  "winners": [
    "park",
    "lamps",
    "pool"
  ],
  "unfunded": [
    {
      "project": {
        "id": "hall",
        "cost": 50,
        "approvals": 2
      },
      "reason": {
        "supporters_had": {
          "exact": "12",
          "readable": "12"
        }
      },
      "short_by": {
        "exact": "38",
        "readable": "38"
      },
      "leftovers_at_turn": 4
    }
  ]
}
