Budget: 9,000,000,000,000,000,000
Voters: 4, each with a purse of 4,500,000,000,000,000,000

Raising the purses from 2,250,000,000,000,000,000, in steps of 100%
  At +0%: spends 0
  At +100%: spends 4,000,000,000,000,000,000; adds bridge
  Stopped at +100%: the vote allows no more steps

Round 1: bridge, cost 4,000,000,000,000,000,000, 1 approval
  Top contribution: 4,000,000,000,000,000,000, paid by 1 supporter
  Budget left: 5,000,000,000,000,000,000

No project that's still in the running can be paid for from its supporters' purses.
Leftovers: 5,000,000,000,000,000,000, kept unspent

Not funded
  tunnel, cost 5,000,000,000,000,000,000, 1 approval: its supporters had 4,500,000,000,000,000,000 left, which is 500,000,000,000,000,000 short

Winners: bridge
Unspent: 5,000,000,000,000,000,000
