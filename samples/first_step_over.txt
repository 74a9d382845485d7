Budget: 100
Voters: 5, each with a purse of 20
Ranking: by top contribution for each unit of cost

Raising the purses from 20, in steps of 25%
  At +0%: spends 10; adds hall
  At +25%: spends 120; adds park, lamps; drops hall
  Stopped at +0%: the next step spends more than the budget

Round 1: hall, cost 10, 2 approvals
  Top contribution: 5, paid by 2 supporters
  Rules out: lamps
  Budget left: 90

No project that's still in the running can be paid for from its supporters' purses.
Leftovers: 90, for the most approved projects that fit

Leftover round 1: park, cost 70, 3 approvals
  Budget left: 20

Not funded
  lamps, cost 50, 2 approvals: its rival hall won

Winners: hall, park
Unspent: 20
