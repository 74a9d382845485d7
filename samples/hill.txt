Budget: 1,000
Voters: 10, each with a purse of 150

Raising the purses from 100, in steps of 10%
  At +0%: spends 500; adds park
  At +20%: spends 740; adds lamps
  At +60%: spends 1,190; adds stage
  Stopped at +50%: the next step spends more than the budget

Round 1: park, cost 500, 8 approvals
  Top contribution: 62.50, paid by 8 supporters
  Budget left: 500

Round 2: lamps, cost 240, 2 approvals
  Top contribution: 120, paid by 2 supporters
  Budget left: 260

No project that's still in the running can be paid for from its supporters' purses.
Leftovers: 260, for the most approved projects that fit

Leftover round 1: bench, cost 150, 1 approval
  Budget left: 110

Not funded
  stage, cost 450, 5 approvals: its supporters had 437.50 left, which is 12.50 short; the leftovers had 260 at its turn

Winners: park, lamps, bench
Unspent: 110
