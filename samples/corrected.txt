Budget: 90
Voters: 3, each with a purse of 30
Ballots replaced by later ones: 1

Round 1: garden, cost 60, 2 approvals
  Top contribution: 30, paid by 2 supporters
  Rules out: court
  Budget left: 30

Round 2: lamps, cost 30, 1 approval
  Top contribution: 30, paid by 1 supporter
  Budget left: 0

No project that's still in the running can be paid for from its supporters' purses.
Leftovers: 0, for the most approved projects that fit

Not funded
  court, cost 50, 1 approval: its rival garden won

Winners: garden, lamps
Unspent: 0
