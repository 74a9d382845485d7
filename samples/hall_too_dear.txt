Budget: 100
Voters: 10, each with a purse of 10

Round 1: lamps, cost 30, 9 approvals
  Top contribution: about 3.33, paid by 9 supporters
  Budget left: 70

No project that's still in the running can be paid for from its supporters' purses.
Leftovers: 70, for the most approved projects that fit

Leftover round 1: bench, cost 20, 1 approval
  Rules out: hall
  Budget left: 50

Not funded
  hall, cost 80, 9 approvals: its supporters had 60 left, which is 20 short; the leftovers had 70 at its turn

Winners: lamps, bench
Unspent: 50
