Budget: 100
Voters: 2, each with a purse of 55

Raising the purses from 50, in steps of 10%
  At +0%: spends 10; adds b
  At +10%: spends 65; adds "a; drops b"
  Stopped at +10%: no other approved project fits

Round 1: b, cost 10, 1 approval
  Top contribution: 10, paid by 1 supporter
  Budget left: 90

Round 2: "a; drops b", cost 55, 1 approval
  Top contribution: 55, paid by 1 supporter
  Rules out: "c；adds　b"
  Budget left: 35

No project that's still in the running can be paid for from its supporters' purses.
Leftovers: 35, kept unspent

Not funded
  Stage; small ("c；adds　b"), cost 90, 1 approval: its rival "a; drops b" won

Winners: b, "a; drops b"
Unspent: 35
