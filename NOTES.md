# Notes

## Rules that must always hold
1. A project is funded whole or not at all, and never twice.
2. The winners never cost more than the real budget, however far the purses are raised.
3. Two projects that need the same site never both win.
4. In the main rounds, I pay only for projects that I approved.
5. My purse is the same as everyone's, however far they're raised. It's never overdrawn, and no fraction of it is lost to rounding.
6. Each main round funds the project that comes first by the ranking that the vote declared, and the rounds go on while any can be paid for.
7. Shuffling the ballots never changes the winners.
8. The leftovers pick projects in the order of the rule that the vote declared.
9. Every figure, reason and sentence in the published account is true of the count, and it tells each change of winners from one step to the next. If my project is told that it was short, the shortfall is right and more than nothing, and what the leftovers had at its turn is right and less than its cost. If it's told that a rival won, that rival won before my project's turn in the leftovers, if it had one.
10. If I voted, my id gets me my own receipt, for my latest ballot, from the command and the library alike. It accounts for all of my purse, including any raise. Everyone's receipts together pay each winner exactly, and give back the whole raise.
11. I get one purse, however often I voted, whatever the case or width in which my id was typed, and whatever spaces are around it. My ballot is never replaced by another just because neither has an id.
12. If I correct my ballot, my latest one counts. A replaced ballot sways nothing: but for the number replaced, the account is what it would be without that ballot.
13. The raising stops at the first step where no other approved project fits, the vote allows no more steps, or the next step's winners cost more than the budget. It gives the first of those reasons that applies, and that step stands.

## Other rules that a user would notice
- In the main rounds and the leftovers, a tie goes to the project with more approvals, then to the cheaper one, and then to the one that's listed first. To settle the last kind by lot, draw the order of the list before the vote.
- A blank ballot gets a purse, which makes every purse smaller and is pooled whole after the main rounds.
- Nothing is set aside for people whose only project loses its site. Their purses are pooled with the rest.
- One bad ballot refuses the whole vote, since dropping it would change everyone's purse. Ballots are checked in the order of the list, so the mistake that's named is on the earliest bad one. A tie for the latest `cast_at` is named last.
- A JSON member that isn't known, or that's there twice, is refused, so a misspelled or repeated `rivals` can't go unnoticed. So is a `null` for `ranking`, `raise` or `cast_at`. To do without one of those, leave it out.
- The raising asks whether another project fits even under `keep`, whose leftovers would fund nothing.
- Two of a voter's ballots that share the latest `cast_at` clash even if they agree. They may share a time if a later ballot replaces both.
- If two ballots that clash spell their voter's id differently, the message gives both spellings, in the order of the ballots.
- A project that's named twice on a ballot, or in a set of rivals, counts once.
- A project can be in several sets of rivals. A rival's rival isn't a rival.
- Control characters in names and ids are replaced in text, so they can't forge a line of the account.
- Text puts an id in quotes if it's empty or `none`, has a comma (`,` `，` `、`), a semicolon (`;` `；`) or a `"`, or starts or ends with a space, so that a list of winners or a step's line can't be misread. Names aren't quoted.
