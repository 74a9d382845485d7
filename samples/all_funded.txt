Budget: 100
Voters: 4, each with a purse of 30

Raising the purses from 25, in steps of 10%
  At +0%: spends 70; adds park
  At +20%: spends 100; adds lamps
  Stopped at +20%: no other approved project fits

Round 1: park, cost 70, 3 approvals
  Top contribution: about 23.33, paid by 3 supporters
  Budget left: 30

Round 2: lamps, cost 30, 1 approval
  Top contribution: 30, paid by 1 supporter
  Budget left: 0

No project that's still in the running can be paid for from its supporters' purses.
Leftovers: 0, for the projects that fit with the most approvals for their cost

Winners: park, lamps
Unspent: 0
