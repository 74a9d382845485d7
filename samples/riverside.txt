Budget: 1,000,000
Voters: 10, each with a purse of 100,000

Round 1: 社區菜園 Community garden (garden), cost 240,000, 7 approvals
  Top contribution: about 34,285.71, paid by 7 supporters
  Rules out: court
  Budget left: 760,000

Round 2: 圖書角 Library corner (library), cost 400,000, 6 approvals
  Top contribution: about 71,428.57, paid by 1 supporter
  5 others had less, and paid all that was left
  Budget left: 360,000

Round 3: 山路路燈 Hill road lamps (lamps), cost 160,000, 2 approvals
  Top contribution: 80,000, paid by 2 supporters
  Budget left: 200,000

No project that's still in the running can be paid for from its supporters' purses.
Leftovers: 200,000, for the most approved projects that fit

Leftover round 1: 壁畫 Mural (mural), cost 150,000, 2 approvals
  Budget left: 50,000

Not funded
  籃球場 Basketball court (court), cost 300,000, 4 approvals: its rival garden won
  舞台 Stage (stage), cost 350,000, 5 approvals: its supporters had about 94,285.71 left, which is about 255,714.29 short; the leftovers had 200,000 at its turn

Winners: garden, library, lamps, mural
Unspent: 50,000
