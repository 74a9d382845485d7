Budget: 100
Voters: 1, each with a purse of 100

Raising the purses from 100, in steps of 10%
  At +0%: spends 30; adds "a; drops", b
  Stopped at +0%: no other approved project fits

Round 1: "a; drops", cost 10, 1 approval
  Top contribution: 10, paid by 1 supporter
  Budget left: 90

Round 2: b, cost 20, 1 approval
  Top contribution: 20, paid by 1 supporter
  Budget left: 70

No project that's still in the running can be paid for from its supporters' purses.
Leftovers: 70, kept unspent

Winners: "a; drops", b
Unspent: 70
