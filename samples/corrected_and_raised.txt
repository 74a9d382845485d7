Budget: 90
Voters: 3, each with a purse of 52.50
Ballots replaced by later ones: 3
Ranking: by top contribution for each unit of cost

Raising the purses from 30, in steps of 25%
  At +0%: spends 30; adds lamps
  At +75%: spends 80; adds court
  Stopped at +75%: no other approved project fits

Round 1: lamps, cost 30, 1 approval
  Top contribution: 30, paid by 1 supporter
  Budget left: 60

Round 2: court, cost 50, 1 approval
  Top contribution: 50, paid by 1 supporter
  Rules out: garden
  Budget left: 10

No project that's still in the running can be paid for from its supporters' purses.
Leftovers: 10, for the most approved projects that fit

Not funded
  garden, cost 60, 0 approvals: nobody approved it

Winners: lamps, court
Unspent: 10
