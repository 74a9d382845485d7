{
  "budget": 90,
  "voters": 2,
  "replaced_ballots": 2,
  "purse": {
    "exact": "45",
    "readable": "45"
  },
  "ranking": "top_contribution",
  "rounds": [
    {
      "award": {
        "project": {
          "id": "lamps",
          "cost": 30,
          "approvals": 1
        },
        "rules_out": [],
        "budget_left": 60
      },
      "top_contribution": {
        "exact": "30",
        "readable": "30"
      },
      "top_payers": 1
    }
  ],
  "leftovers": 60,
  "leftover_rule": "keep",
  "leftover_rounds": [],
  "unspent": 60,
  "winners": [
    "lamps"
  ],
  "unfunded": [
    {
      "project": {
        "id": "garden",
        "cost": 60,
        "approvals": 0
      },
      "reason": "no_approvals"
    },
    {
      "project": {
        "id": "court",
        "cost": 50,
        "approvals": 0
      },
      "reason": "no_approvals"
    }
  ]
}
