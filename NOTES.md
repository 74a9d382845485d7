# Notes

## Open questions
The spec is silent on these, so the group should confirm each answer before a real vote.

- **Is "the smallest top contribution" meant literally?** It's taken so here: the top contribution isn't divided by the project's cost, as it is in some cities' votes. That favors cheap projects, and of two rivals a cheap one with few supporters can take the site from a dear one with many. With 1,000 voters and a budget of 1,000,000, one voter's sign that costs 500 beats a rival park that costs 900,000 and has the other 999.
- **Should a site be able to leave a neighborhood with nothing?** It can here. If the only project that a neighborhood approved loses to a rival, its purses go to the leftovers, which may fund only what others approved. Nothing is set aside for it.
- **How are ties broken?** The project with more approvals wins, then the cheaper one, and then the one that's listed first. To settle the last kind by lot, draw the order of the list before the vote.
- **Which leftover rule is wanted?** Each vote has to declare one, and there's no default.
- **Does a blank ballot get a purse?** It does here. That makes every purse smaller, and adds to the leftovers. With `keep`, one blank ballot in 1,000 stops a project that costs the whole budget and has the other 999.
- **Are voters' ids cleaned up before the count?** That's assumed here. `A123`, `a123` and the full-width `Ａ123` are three voters, and get three purses. The alternative is to refuse ids that differ only in case, width or spaces.
- **Should a loser be told why the leftovers skipped it?** Unless a rival won, it's told only what its supporters had left, and not that it no longer fit at its turn. In text, a sum that's less than 0.005 short reads as the cost, as in "cost 100 … had about 100.00 left".

## Rules that must always hold
1. A project is funded whole or not at all, and never twice.
2. The winners never cost more than the budget.
3. Two projects that need the same site never both win.
4. In the main rounds, I pay only for projects that I approved.
5. My purse is the same as everyone's and is never overdrawn, and no fraction of it is lost to rounding.
6. Each main round funds the project whose supporters can pay with the smallest top contribution, and the rounds go on while any can be paid for.
7. Shuffling the ballots never changes the winners.
8. The leftovers pick projects in the order of the rule that the vote declared.
9. Every figure, reason and sentence in the published account is true of the count.
10. If I cast a ballot, I get my own receipt, and it accounts for all of my purse.

## Other rules that a user would notice
- A cost is at least 1, and the budget may be 0. Both have to fit a signed 64-bit number.
- One bad ballot refuses the whole vote, since dropping it would change everyone's purse.
- A JSON member that isn't known, or that's there twice, is refused, so a misspelled or repeated `rivals` can't go unnoticed.
- Ids of projects and voters are compared exactly, including case and spaces.
- A project that's named twice on a ballot, or in a set of rivals, counts once.
- A project can be in several sets of rivals. A rival's rival isn't a rival.
- A project that nobody approved is never funded, even from the leftovers.
- The leftovers break ties as the main rounds do, and skip a project that doesn't fit in favor of later ones that do.
- A project that lost to more than one rival is told of the first that won, even if that won from the leftovers. One that nobody approved is told that instead.
- A receipt lists every main round whose project the voter approved, even if the voter had nothing left to pay.
- A receipt charges each voter for the leftover projects in proportion to what was left in their purse, whether or not they approved them.
- The account names no voters. A receipt shows which winners its voter approved, so give it only to that voter.
- Text rounds an amount to two places, half up, and then says "about" or "less than 0.01". Nothing is rounded in the count.
- Control characters in names and ids are replaced in text, so they can't forge a line of the account.
- Text puts an id in quotes if it's empty or `none`, has a comma (`,` `，` `、`) or a `"`, or starts or ends with a space, so that a list of winners can't be misread.
