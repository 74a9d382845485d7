# Notes

## Open questions
The spec is silent on these, so the group should confirm each answer before a real vote.

- **Is "the smallest top contribution" meant literally?** It's taken so here: the top contribution isn't divided by the project's cost, as it is in some cities' votes. That favors cheap projects, and of two rivals a cheap one with few supporters can take the site from a dear one with many.
- **How are ties broken?** The project with more approvals wins, then the cheaper one, and then the one that's listed first. To settle the last kind by lot, draw the order of the list before the vote.
- **Which leftover rule is wanted?** Each vote has to declare one, and there's no default.
- **Does a blank ballot get a purse?** It does here. That makes every purse smaller, and adds to the leftovers.

## Rules that must always hold
1. A project is funded whole or not at all, and never twice.
2. The winners never cost more than the budget.
3. Two projects that need the same site never both win.
4. In the main rounds, I pay only for projects that I approved.
5. My purse is the same as everyone's and is never overdrawn, and no fraction of it is lost to rounding.
6. Each main round funds the project whose supporters can pay with the smallest top contribution, and the rounds go on while any can be paid for.
7. Shuffling the ballots never changes the winners.
