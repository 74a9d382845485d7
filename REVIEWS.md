# Reviews

## 2027-01-07, at 8fd8588

I found one small bug, in the text of the account, and none in the count, the corrections or the receipts.

### What I tried
- 5,000 random votes against my own count in Python's fractions, comparing the whole JSON account and one receipt. They had both rankings, each leftover rule, raises, ties, overlapping rivals, respelled ids, and budgets, costs and times up to 2^63 - 1. All agreed, including the 1,323 that had to be refused. Without its replaced ballots, each text account was the same but for that line.
- The 24 given cases, 25 odd values of `cast_at`, repeated and misspelled members, and odd ids and names.
- A file cut short at each byte, doubled, in UTF-16, with a byte-order mark, through a link and through a pipe. Also the program's own output as its input, and a full disk.
- A million ballots from one voter (under a second), and 100,000 ballots with 1,000 projects (13 seconds).
- The library, from another project.

### Bug: an id can still tell of a drop that didn't happen
```json
{"budget": 100, "leftovers": "keep", "raise": {"step_percent": 10, "max_steps": 1},
 "projects": [{"id": "b", "cost": 10}, {"id": "a; drops\u00a0b", "cost": 55}],
 "ballots": [{"voter": "ann", "approves": ["b"]}, {"voter": "bo", "approves": ["a; drops\u00a0b"]}]}
```

The second id has a no-break space. It should be in quotes in the step's line, as it is with a plain space, since NOTES.md says so of an id in which a semicolon is followed by the word "drops". The program prints this, although b wins at both steps:

    At +10%: spends 65; adds a; drops b

It does the same with a full-width space, as in `"a；drops\u3000b"`. The winners are right, and such an id is unlikely.

### For the owner to decide
I saw each of these. The ticket, README.md, NOTES.md or the library's comments allow them, but they could hurt someone.

1. **Two people whose ids match now lose a ballot without warning.** Before `cast_at`, the vote was refused. Timed ballots from `""`, `""` and `" "`, as from a form that lost its ids, count as one voter with two ballots replaced. `Weiß` and `Weiss` merge too, as do the codes `aB3x` and `Ab3X`. Should an empty id be refused?
2. **A correction under an id that only looks the same gets a second purse.** If Ann corrects her ballot as `"ann\u200b"` or `"\ufeffann"`, both ballots count, and `--voter ann` gives the earlier one's receipt. The two encodings of `José`, or of `林` (U+6797 and U+F9F4), also make two voters.
3. **One voter can still get the whole vote refused,** by sending two last ballots with the same `cast_at`, even identical ones. With dates as the unit, as in README.md, voting twice in a day is enough. This is NOTES.md's open question.
4. **The library can't find a receipt by voter.** A caller has to find the latest ballot, and the rule for matching ids isn't exported. Given a replaced ballot's approvals, `receipt_for` returns the receipt of anyone else who voted that way.
5. **The library trusts its caller.** A negative `cast_at` stops the caller's program, with no `Problem` to catch. Given another outcome's receipt, `statement_of` can name the wrong project.
6. **A raise can spend minutes on steps that change nothing.** I gave it 100,000 ballots, 30 projects that win at step 0, one more that fits but has a single supporter, and 1,000 steps. That took 130 seconds, against 0.3 with no raise.
7. **One voter can take a site from all the others,** under the default ranking. With a budget of 100, nine voters want a park at 90, and one a rival sign at 5. The sign wins, the nine get nothing, and 95 stays unspent.
