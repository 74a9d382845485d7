Budget: 100
Voters: 3, each with a purse of about 33.33

Round 1: 社區菜園 (garden), cost 60, 2 approvals
  Top contribution: 30, paid by 2 supporters
  Rules out: court
  Budget left: 40

Round 2: lamps, cost 30, 1 approval
  Top contribution: 30, paid by 1 supporter
  Budget left: 10

No project that's still in the running can be paid for from its supporters' purses.
Leftovers: 10, for the most approved projects that fit

Not funded
  court, cost 50, 1 approval: its rival garden won

Winners: garden, lamps
Unspent: 10
