{
  "budget": 100,
  "voters": 4,
  "purse": {
    "exact": "85/2",
    "readable": "42.50"
  },
  "ranking": "per_cost",
  "raise": {
    "starting_purse": {
      "exact": "25",
      "readable": "25"
    },
    "step_percent": 10,
    "changes": [
      {
        "percent": 0,
        "spends": {
          "exact": "20",
          "readable": "20"
        },
        "adds": [
          "mural"
        ],
        "drops": []
      },
      {
        "percent": 40,
        "spends": {
          "exact": "70",
          "readable": "70"
        },
        "adds": [
          "lamps"
        ],
        "drops": [
          "mural"
        ]
      },
      {
        "percent": 80,
        "spends": {
          "exact": "160",
          "readable": "160"
        },
        "adds": [
          "hall"
        ],
        "drops": []
      }
    ],
    "percent": 70,
    "stopped": "over_budget"
  },
  "rounds": [
    {
      "award": {
        "project": {
          "id": "lamps",
          "cost": 70,
          "approvals": 2
        },
        "rules_out": [],
        "budget_left": 30
      },
      "top_contribution": {
        "exact": "35",
        "readable": "35"
      },
      "top_payers": 2
    }
  ],
  "leftovers": 30,
  "leftover_rule": "most_approved",
  "leftover_rounds": [
    {
      "project": {
        "id": "mural",
        "cost": 20,
        "approvals": 1
      },
      "rules_out": [],
      "budget_left": 10
    }
  ],
  "unspent": 10,
  "winners": [
    "lamps",
    "mural"
  ],
  "unfunded": [
    {
      "project": {
        "id": "park",
        "cost": 90,
        "approvals": 2
      },
      "reason": {
        "supporters_had": {
          "exact": "50",
          "readable": "50"
        }
      },
      "short_by": {
        "exact": "40",
        "readable": "40"
      },
      "leftovers_at_turn": 30
    },
    {
      "project": {
        "id": "hall",
        "cost": 90,
        "approvals": 2
      },
      "reason": {
        "supporters_had": {
          "exact": "85",
          "readable": "85"
        }
      },
      "short_by": {
        "exact": "5",
        "readable": "5"
      },
      "leftovers_at_turn": 30
    }
  ]
}
