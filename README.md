# Equal Shares Community Budget

This program counts a public vote on which community projects to fund. It uses the method of equal shares, so that a small neighborhood can win its part of the budget even when a large one outvotes it. It publishes a round-by-round account of the count, and gives each voter a receipt that shows where their share went. You can run it as a command, or call it as a Stet library.

Each voter approves any number of projects, and gets an equal share of the budget, called a *purse*. A project's supporters pay for it equally from their purses, and anyone who has too little pays what's left. The most that any of them pays is the *top contribution*. Each *main round* funds the project with the smallest top contribution, and rules out its *rivals*, which are the projects that need the same site. When no project can be paid for, the rest of the budget, called the *leftovers*, is spent by a rule that the vote declared.

It's proved that the winners fit the budget, that no two rivals win, that no purse is overdrawn, and that shuffling the ballots changes nothing. The figures in the account and on the receipts are proved too. Reading the vote's file, matching voters' ids and laying out the text are only tested. [What's proved](#whats-proved) and [What's only tested](#whats-only-tested) have the full lists.

## Counting a vote

Run `stet build` in this folder, which writes the command to tmp/main.

A vote is one JSON file. In this one, three voters share a budget of 100, and the garden and the court need the same site.

```console
$ cat samples/garden.json
{
  "budget": 100,
  "leftovers": "most_approved",
  "projects": [
    {"id": "garden", "name": "社區菜園", "cost": 60},
    {"id": "court", "cost": 50},
    {"id": "lamps", "cost": 30}
  ],
  "rivals": [["garden", "court"]],
  "ballots": [
    {"voter": "ann", "approves": ["garden", "court"]},
    {"voter": "bo", "approves": ["garden"]},
    {"voter": "chen", "approves": ["lamps"]}
  ]
}
```

Give the file to the command, and it prints the account.

```console
$ tmp/main samples/garden.json
Budget: 100
Voters: 3, each with a purse of about 33.33

Round 1: 社區菜園 (garden), cost 60, 2 approvals
  Top contribution: 30, paid by 2 supporters
  Rules out: court
  Budget left: 40

Round 2: lamps, cost 30, 1 approval
  Top contribution: 30, paid by 1 supporter
  Budget left: 10

No project that's still in the running can be paid for from its supporters' purses.
Leftovers: 10, for the most approved projects that fit

Not funded
  court, cost 50, 1 approval: its rival garden won

Winners: garden, lamps
Unspent: 10
```

The garden and the lamps each need a top contribution of 30, and the garden goes first because it has more approvals. Only Chen wants the lamps, but Chen's purse is enough to pay for them.

## Getting a receipt

Add `--voter` and a voter's id to see where that voter's purse went.

```console
$ tmp/main samples/garden.json --voter ann
Your purse: about 33.33
  社區菜園 (garden): 30
Left after the main rounds: about 3.33
Unspent: about 3.33
```

If the leftovers fund any projects, a receipt lists those too. Voters share their cost in proportion to what was left in their purses, whether or not they approved them.

**A receipt shows which winners its voter approved, so give it only to that voter.** The account names no voters.

Nothing is rounded in the count. The text rounds an amount to two places, half up, and then says "about" or "less than 0.01". Add `--json` to get the account or the receipt as JSON, which has the exact fractions.

## Writing your own vote

samples/ has more votes, each beside its account. [samples/riverside.json](samples/riverside.json) is a good one to read next. A vote has these members:

| Member | What it holds |
|-|-|
| `budget` | It's a whole number, and may be 0. |
| `leftovers` | It names the rule for the leftovers. There's no default. |
| `projects` | Each has an `id` and a `cost`, and may have a `name`. A cost is a whole number, and is at least 1. |
| `ballots` | Each has the id of its `voter`, and lists the ids of the projects that it `approves`. It may also have a `cast_at`, which lets a voter [correct a ballot](#correcting-a-ballot). |
| `rivals` | Each set lists the ids of projects that need the same site. You can leave this out. |
| `ranking` | It says how the main rounds rank projects. You can leave this out. |
| `raise` | It [raises the purses](#raising-the-purses), so that less is left over. You can leave this out. |

The budget and each cost have to fit a signed 64-bit number.

**Voters' codes must differ by more than case.** If two people are given `aB3x` and `Ab3X`, they count as one voter, and the later ballot replaces the other's. [Voters' ids](#voters-ids) says just which ids match.

### The leftovers

| `leftovers` | What happens to them |
|-|-|
| `keep` | They stay unspent. |
| `most_approved` | They fund each project that still fits, starting with the most approved. |
| `best_value` | They fund each project that still fits, starting with the most approvals for each unit of cost. |

They skip a project that doesn't fit in favor of later ones that do. They never fund a winner's rival, or a project that nobody approved.

### The ranking

| `ranking` | What a main round funds, of the projects that can be paid for |
|-|-|
| `top_contribution`, the default | It funds the one with the smallest top contribution. |
| `per_cost` | It funds the one whose top contribution, divided by its cost, is smallest. |

**The default favors cheap projects.** Say that 1,000 voters share 1,000,000. One approves a sign that costs 500, and the other 999 approve a park on the same site that costs 900,000. By default the sign wins and rules out the park, since 500 is less than 900.90. With `"ranking": "per_cost"` the park wins, since its top contribution is 1/999 of its cost, and the sign's is all of it.

Ties, who pays what, rivals, the leftovers and receipts follow the same rules under both. [NOTES.md](NOTES.md) has the rule for ties, and other fine points.

## Why a project lost

The account gives each project that lost the first of these reasons that applies.

1. Nobody approved it.
2. A rival won in a main round, or won from the leftovers before the project's turn came in their order. The account names the first rival that won, even if the project wouldn't have fit.
3. There was too little money. The account says how far short its supporters were. Unless the rule is `keep`, it also says what the leftovers had at the project's turn. In JSON, those are `short_by` and `leftovers_at_turn`.

So a project that didn't fit at its turn gets the third reason even if its rival won afterward, although the rival's round lists it under "Rules out". That happens to the hall in [samples/hall_too_dear.txt](samples/hall_too_dear.txt):

    hall, cost 80, 9 approvals: its supporters had 60 left, which is 20 short; the leftovers had 70 at its turn

## Correcting a ballot

A ballot may say when it was cast. `cast_at` is a whole number, 0 or more, that fits a signed 64-bit number. Larger is later, and the organizers choose the unit. In [samples/corrected.json](samples/corrected.json), Ann changes her mind:

    {"voter": "ann", "cast_at": 20270103, "approves": ["court"]},
    ...
    {"voter": "ann", "cast_at": 20270105, "approves": ["garden"]}

Her latest ballot replaces the others whole, wherever it's listed and even if it's blank. The count, any raise, the account and receipts use only the ballots that stand, and show no times. So that observers can match it to the ballots received, the account says how many were replaced ([samples/corrected.txt](samples/corrected.txt)):

    Voters: 3, each with a purse of 30
    Ballots replaced by later ones: 1

In JSON, that's `replaced_ballots`. Both are left out if none was replaced.

A voter with one ballot needs no `cast_at`. The vote is refused if one of a voter's several ballots lacks it, or if two of them share the latest time. So choose a unit that's fine enough to tell a voter's ballots apart. A replaced ballot that names an unknown project still refuses the vote.

## Raising the purses

The main rounds often leave much of the budget to the leftover rule, which tends to favor large neighborhoods. In [samples/hill.json](samples/hill.json), eight voters in town want a park, five of them a stage and one a bench, and two on the hill want lamps. Without its raise, the hill gets nothing. The park wins in the main rounds, the lamps are 40 short, and the leftovers go to the stage.

With `"raise": {"step_percent": 10, "max_steps": 20}`, the lamps win in the main rounds ([samples/hill.txt](samples/hill.txt)):

    Raising the purses from 100, in steps of 10%
      At +0%: spends 500; adds park
      At +20%: spends 740; adds lamps
      At +60%: spends 1,190; adds stage
      Stopped at +50%: the next step spends more than the budget
    ...
    Winners: park, lamps, bench

Both members are required whole numbers: `step_percent` from 1 to 100, and `max_steps` from 1 to 1,000. Step 0 is the main rounds with no raise. Step k runs them afresh, with every purse k × `step_percent` percent larger than at step 0. The budget doesn't grow. The raising stops at the first step where one of these applies, and gives the first that does:

| `stopped` in JSON | Why |
|-|-|
| `nothing_fits` | No approved project that's still in the running fits in the budget less this step's winners. |
| `max_steps` | The vote allows no more steps. |
| `over_budget` | The next step's winners cost more than the budget. It stops even if a later step would fit. |

That step stands. The account's purse, rounds and losers' reasons are that step's, and the leftovers are the budget less its winners. The account lists step 0 and each step whose set of winners differs from the step before, including one that went over. A project can drop out as well as win, as in [samples/mural_dropped.account.json](samples/mural_dropped.account.json).

The raise was never real money, so a receipt gives it back. What a voter has left is divided among the leftover winners, the whole raise and the unspent money, in proportion to their amounts. In JSON, the raise's part is `taken_back`.

```console
$ tmp/main samples/hill.json --voter hill-1
Your purse: 150
  lamps: 120
Left after the main rounds: 30
  bench: about 5.92
Raise taken back: about 19.74
Unspent: about 4.34
```

**Suggested values.** Start with 10% and 20 steps, which lets the purses triple. Smaller steps, such as 2% and 100, usually leave a little less to the leftovers, and take longer. If a trial count stops with "the vote allows no more steps", allow more. Steps that aren't reached cost nothing.

## Voters' ids

The count, `--voter` and the library's `receipt_for_voter` all match ids in the same way.

- **They ignore letter case,** by Unicode's full case folding. So `a123` is `A123`, and `ß` is `SS` as `ﬁ` is `FI`. The Turkish `ı` and `İ` don't match `I` and `i`.
- **They ignore full or half width.** So `Ａ１２３` is `A123`, `ｶﾞ` is `ガ`, and a full-width space is a space. A character that comes in two widths is compared in its NFKD form, so `ガ` is also `カ` with a combining mark.
- **They ignore white space at either end,** which includes tabs, line breaks, and full-width and no-break spaces.

Any other difference makes two voters, such as a space inside an id, an accent or how it's encoded, a zero-width character, or `①` for `1`. Projects' ids are compared exactly, including case and spaces.

An id that's empty or only white space refuses the vote, as in "ballot 2 has no voter id". That's the first such ballot's place in the list, counting from 1.

## Standard input and exit codes

To read the vote from standard input, give `-` in place of its file.

The command exits with 1 for a mistake in the vote or an unknown voter. It exits with 2 for a wrong option, a second `--voter` or a file that can't be read, and with 3 if output was lost.

## The library

Add it to a Stet project with `stet add DIR civic/equal_shares`, where DIR is this folder. It does no input or output, and equal_shares.stet lists its calls and types. A `Vote` comes from `read_vote`, which takes the JSON above, or can be written out:

```stet
import civic/equal_shares {
  Ballot, Project, Raise, Vote, account_of, account_text, count, receipt_for_voter,
}

fn main() {
  vote = Vote {
    budget: 100,
    leftovers: :keep,
    ranking: :per_cost,  // This and the raise may be left out.
    raise: Raise { step_percent: 10, max_steps: 20 },
    projects: [Project { id: "lamps", cost: 25 }],
    ballots: [
      Ballot { voter: "ann", cast_at: 1, approves: [] },
      Ballot { voter: "Ann", cast_at: 2, approves: ["lamps"] },
      Ballot { voter: "bo", approves: [] },
    ],
  }

  outcome = count(vote)
  Console.print(account_text(account_of(outcome)))

  // This is for Ann's latest ballot. Someone who didn't vote gets none.
  if receipt_for_voter(vote, outcome, "ann") is some(receipt) {
    Console.print(receipt.pooled.exact())
  }
}
```

`receipt_for_voter` gives the same answer as `--voter`. An outcome has no names, so it also takes the vote that was counted, and each call looks through its ballots. `receipt_for` finds a receipt by the approvals of a ballot that stands.

## Time and memory

These figures were measured in January 2027 on a shared machine with an AMD EPYC processor, and they vary from run to run. Each vote has 200 projects unless its row says otherwise, and a budget of half their total cost. A *mixed* ballot approves up to 20 projects, about ten on average, drawn at random.

| Load | Default ranking | `per_cost` | Memory |
|-|-|-|-|
| 100,000 mixed ballots | 0.9 s | 0.8 s | 120 MB |
| A million mixed ballots, and 500 projects | 31 s | 30 s | 1.4 GB |
| 100,000 ballots in four groups, each of which approves its own 50 projects | 1.6 s | 8 s | 470 MB |
| 100,000 ballots that each approve every project | 6 s | 50 s | 1.8 GB |
| 80,000 mixed and 20,000 blank ballots, raised in 100 steps of 1% | 54 s | 47 s | 100 MB |
| 1,000 mixed and 9,000 blank ballots, raised in 1,000 steps of 1% | 12 s | 11 s | 20 MB |

The time grows with the number of ballots, and with the square of the number of winners. **`per_cost` is several times slower when ballots are long and alike,** as in the third and fourth rows. Each step of a raise is a whole count of the main rounds, even if it changes no winner.

After the count, each call of the library's `receipt_for_voter` takes 3 to 10 ms with 100,000 mixed ballots, so everyone's receipts take several minutes.

To measure the table's times on your own machine, run `PROGRAM=tmp/main slow/timings.py`.

## What's proved

These rules hold under either ranking, and with or without a raise. With one, the purses and main rounds are those of the step that stands. A project is *in the running* until it or a rival wins.

The proofs start at a `Vote`, stop at an `Account` or a `Statement`, and cover every call that finishes. They rely on the claims of Stet's own libraries, such as its big integers. Where a rule speaks of one voter, it means the ids that the program matches. Which ids match, and which count as missing, is only tested.

**Corrections.** src/voters.stet, src/election.stet and src/account.stet have the claims.

- Exactly one of each voter's ballots counts, and it's their latest.
- Taking a replaced ballot out of a vote that was counted doesn't get the vote refused, and changes nothing in the account but the number replaced.

**The count.** src/equal_shares.stet has the claims, and src/validity.stet, src/election.stet, src/method.stet, src/raising.stet and src/leftovers.stet define their terms.

- The winners cost no more than the budget, none wins twice, and no two are in the same set of rivals. That includes those that the leftovers fund.
- The purses are equal, and add up to the budget plus any raise. In each main round, only the project's supporters pay, nobody pays more than is in their purse, and together they pay exactly its cost.
- Each main round funds the project in the running that has the smallest top contribution, or under `per_cost` the smallest for each unit of its cost. Ties are broken as NOTES.md says. The rounds end only when no project in the running can be paid for.
- Each step of a raise runs the main rounds by the same rules, with the purses raised by that step's percent. The step that stands is the first with a reason to stop, and `stopped` is the first reason that applies there. If the vote declares no raise, nothing is raised.
- With `keep`, the leftovers fund nothing. With another rule, each pick is that rule's first choice, ties included, among the approved projects in the running that still fit. The picks go on until there are none of those. So the leftovers never pass over one of those for a project that has fewer approvals and costs no less.
- Shuffling the ballots changes nothing in the outcome. Nor does changing who cast them or when, so long as the same ballots stand.
- `count` refuses a vote that has no ballots, has a ballot with no voter id, repeats a project or names one that isn't there. It also refuses one in which a voter has several ballots, and one of them lacks `cast_at` or two share the latest time. It refuses no other vote.

**The account.** src/audit.stet says what each field of an `Account` has to be.

- Its totals, ranking, winners and rounds are the count's, in order. Each round has the right project, approvals and budget left, and rules out exactly those rivals that were still in the running.
- `replaced_ballots` is the number of ballots that were replaced, and is left out if none was.
- `raise` has the count's starting purse, step size, final percent and reason to stop, and is left out if the vote declared no raise. Its `changes` are step 0 and each step whose set of winners differs from the step before, including one that went over the budget. Each has the right percent and spending, and the ids that it adds and drops, in the projects' order.
- `top_payers` is the number of supporters who paid the top contribution. The others paid less, which was all that they had.
- Every project that lost is listed once, with a true reason. An approved one is told that a rival won just if one did before its turn in the leftovers: in a main round, or earlier in the rule's order. The account names the first that won.
- Any other approved project lost for lack of money, and is told what its supporters had left. `short_by` is its cost less that sum, and is more than 0. Unless the rule is `keep`, `leftovers_at_turn` is what the leftovers had when its turn came in the rule's order, and is less than its cost. Other losers have neither field.
- A figure's `exact` text is the amount that was counted, in lowest terms. Its `readable` text is that amount to the nearest hundredth, half up, and says so if it's rounded. src/amount.stet has those claims.

**Receipts.** src/receipt.stet has the claims.

- There's a receipt for the approvals of each ballot that stands, and for no other approvals.
- `receipt_for_voter`, which `--voter` also uses, finds the receipt for that voter's latest ballot, and gives none just if they have no ballot. A caller has to give it a vote and that vote's outcome. With another's, it may panic or give a wrong receipt.
- A receipt has one payment for each main round whose project the voter approved, in order, even if it's 0. Each is what the count charged. The payments and what the voter had left add up to the purse, including any raise.
- What the voter had left is divided, with nothing lost, among the projects that the leftovers funded, any raise that's taken back and the unspent money. Voters share each of those in proportion to what they had left.
- Everyone's receipts together pay each winner exactly its cost, and give back the whole raise.
- A `Statement` shows each line of a receipt, with its project and its amount. A caller has to give `statement_of` the outcome that the receipt came from, since it doesn't check.

## What's only tested

No proof covers the following, so the tests check them.

- The JSON is read into the right `Vote`, including a raise and `cast_at`, and a refusal names the right mistake.
- Two voters' ids match if they differ only in case, width or white space at either end, and otherwise they don't. An id counts as missing just if it's empty or only white space.
- An `Account` or a `Statement` is laid out correctly as text or JSON. That covers the wording, which figure goes on which line, the commas in whole numbers such as costs, quoting odd ids and replacing control characters.
- Each call in equal_shares.stet passes its arguments on to the code in src/.
- The command takes the options and gives the exit codes above, and prints the account or the receipt that was asked for.
- A count, an account or a receipt finishes without a crash. Indexes and arithmetic are checked as it runs.

`stet prove` checks the proofs, and `stet test --scripts` runs the tests. Those in src/ compare thousands of small votes, and each line of their text accounts, with a separate, plain count. They also compare the command's whole output with the files in samples/ and test/fixtures/. The scripts in test/ run the built program:

- run.py compares larger votes with Python's fractions, under each ranking and leftover rule and with raises. It counts 100,000 ballots in two orders, and compares 100,000 of which half are replaced with just those that stand.
- rivals.py times votes that have thousands of sets of rivals.
- lost_output.sh tries each option on a full disk.
- package.sh uses the library from another project.
- readme.py checks that each command after a `$` on this page prints what's shown.
