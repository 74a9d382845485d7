# Reviews

## 2027-01-07, at 8fd8588

I found one small bug, in the text of the account, and none in the count, the corrections or the receipts.

### What I tried
- 5,000 random votes against my own count in Python's fractions, comparing the whole JSON account and one receipt. They had both rankings, each leftover rule, raises, ties, overlapping rivals, respelled ids, and budgets, costs and times up to 2^63 - 1. All agreed, including the 1,323 that had to be refused. Without its replaced ballots, each text account was the same but for that line.
- The 24 given cases, 25 odd values of `cast_at`, repeated and misspelled members, and odd ids and names.
- A file cut short at each byte, doubled, in UTF-16, with a byte-order mark, through a link and through a pipe. Also the program's own output as its input, and a full disk.
- A million ballots from one voter (under a second), and 100,000 ballots with 1,000 projects (13 seconds).
- The library, from another project.

### Bug: an id can still tell of a drop that didn't happen
```json
{"budget": 100, "leftovers": "keep", "raise": {"step_percent": 10, "max_steps": 1},
 "projects": [{"id": "b", "cost": 10}, {"id": "a; drops\u00a0b", "cost": 55}],
 "ballots": [{"voter": "ann", "approves": ["b"]}, {"voter": "bo", "approves": ["a; drops\u00a0b"]}]}
```

The second id has a no-break space. It should be in quotes in the step's line, as it is with a plain space, since NOTES.md says so of an id in which a semicolon is followed by the word "drops". The program prints this, although b wins at both steps:

    At +10%: spends 65; adds a; drops b

It does the same with a full-width space, as in `"a；drops\u3000b"`. The winners are right, and such an id is unlikely.

### For the owner to decide
I saw each of these. The ticket, README.md, NOTES.md or the library's comments allow them, but they could hurt someone.

1. **Two people whose ids match now lose a ballot without warning.** Before `cast_at`, the vote was refused. Timed ballots from `""`, `""` and `" "`, as from a form that lost its ids, count as one voter with two ballots replaced. `Weiß` and `Weiss` merge too, as do the codes `aB3x` and `Ab3X`. Should an empty id be refused?
2. **A correction under an id that only looks the same gets a second purse.** If Ann corrects her ballot as `"ann\u200b"` or `"\ufeffann"`, both ballots count, and `--voter ann` gives the earlier one's receipt. The two encodings of `José`, or of `林` (U+6797 and U+F9F4), also make two voters.
3. **One voter can still get the whole vote refused,** by sending two last ballots with the same `cast_at`, even identical ones. With dates as the unit, as in README.md, voting twice in a day is enough. This is NOTES.md's open question.
4. **The library can't find a receipt by voter.** A caller has to find the latest ballot, and the rule for matching ids isn't exported. Given a replaced ballot's approvals, `receipt_for` returns the receipt of anyone else who voted that way.
5. **The library trusts its caller.** A negative `cast_at` stops the caller's program, with no `Problem` to catch. Given another outcome's receipt, `statement_of` can name the wrong project.
6. **A raise can spend minutes on steps that change nothing.** I gave it 100,000 ballots, 30 projects that win at step 0, one more that fits but has a single supporter, and 1,000 steps. That took 130 seconds, against 0.3 with no raise.
7. **One voter can take a site from all the others,** under the default ranking. With a budget of 100, nine voters want a park at 90, and one a rival sign at 5. The sign wins, the nine get nothing, and 95 stays unspent.

## 2027-01-08, at 0761bcb

A second look at the same code, where the review above didn't go. I found one more form of its small bug, and none in the count, the corrections or the receipts.

### What I tried
- 2,000 random votes, comparing each whole text account, and all 6,430 voters' text receipts, with my own layout of the JSON. The receipts paid each winner exactly. For 200 of the votes, making 1,001 of each voter kept the winners.
- Voters' ids against Python's Unicode tables: 3,479 pairs that differ in case or width, all 144,762 assigned characters, and each kind of space. They match as README.md says. I also put each control and format character in a project's id.
- About 70 wrong shapes of JSON, including numbers that could wrap, escaped member names and deep nesting. Refusals give the right line and column after Chinese text, CRLF and a byte-order mark.
- Voters' ids that look like options, closed, slow and non-blocking input or output, a folder as the file, and a file name that isn't UTF-8.
- Up to 10,000 projects (20 seconds), large sites written as pairs, and long ballots. A million ballots and 500 projects took under 40 seconds and about 1.3 GB under either ranking. A vote without `cast_at` has the same output and speed as before that ticket.
- Through the library, every receipt of a vote with 100,000 ballots (28 seconds), and an account written as JSON and read back.

### Bug: an id that ends in "; drops" isn't quoted either
```json
{"budget": 100, "leftovers": "keep", "raise": {"step_percent": 10, "max_steps": 1},
 "projects": [{"id": "a; drops", "cost": 10}, {"id": "b", "cost": 20}],
 "ballots": [{"voter": "ann", "approves": ["a; drops", "b"]}]}
```

The step's line should end with `adds "a; drops", b`, since NOTES.md quotes an id in which a semicolon is followed by the word "drops". The program prints this, although b wins:

    At +0%: spends 30; adds a; drops, b

The winners are right, and such an id is unlikely. It can be mended along with the bug above, which is still there.

### For the owner to decide
I saw each of these too, and README.md and NOTES.md don't rule them out.

1. **A project that the leftovers passed over isn't told why, if its rival then wins.** Take a budget of 100 and `most_approved`. Nine voters want lamps at 30 and a hall at 80, and one wants a bench at 20 on the hall's site. The lamps win, the hall doesn't fit in the 70 that's left, and the bench does. The account says only "hall, cost 80, 9 approvals: its rival bench won", so one approval seems to have beaten nine. Should it also give the shortfall and what the leftovers had at its turn?
2. **`per_cost` is slow when many voters approve the same long list.** With 100,000 ballots and 200 projects, four neighborhoods that each approve their own 50 took 19 seconds, against 3.5 by default. If everyone approves all 200, it's 113 against 10. Each step of a raise is another count.
3. **Two projects can look the same in text.** The ids `"a\tb"` and `"a\nb"` are both printed as `a�b`, so one seems to win and lose. An id of just a zero-width space is printed as nothing, without the quotes that an empty one gets. The JSON tells them apart.
4. **`--voter ann --voter bo` prints Bo's receipt without warning.** A receipt has no name on it, so it could be handed to Ann, and it shows which winners Bo approved. Should a second `--voter` be refused?
