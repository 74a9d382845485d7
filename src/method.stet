// What the main rounds have to do, in terms of just the ballots and the published ledger. Only
// claims use these definitions. Money is in the ledger's parts, and `done` is a number of rounds.
part lemmas/method

import ./election { Election, Position, voters_for }
import ./rounds { Ledger }
import ./split { cutting_purses, equal_tops_agree, falls_short, is_price }

// What's left in a ballot's purse. In each round whose project it approves, it pays the top
// contribution, or all that it has if that's less.
pub spec fn purse_after(ledger: Ledger, done: Int, ballot: [Int]) -> Int {
  require done <= ledger.rounds.size
  claim 0 <= result <= ledger.purse.value()

  if done <= 0 { return ledger.purse.value() }
  before = purse_after(ledger, done - 1, ballot)
  round = ledger.rounds[done - 1]
  if ballot.has(round.project) { before - min(before, round.top.value()) } else { before }
}

// What's left in the purse of each supporter of a project.
pub spec fn holdings(election: Election, ledger: Ledger, done: Int, project: Int) -> [Int] {
  require done <= ledger.rounds.size

  voters_for(project, election.ballots)
    .map(voter => purse_after(ledger, done, election.ballots[voter]))
}

pub spec fn cost_in_parts(election: Election, ledger: Ledger, project: Int) -> Int {
  require 0 <= project < election.projects.size

  ledger.scale.value() * election.projects[project].cost
}

// The purses are equal, and together they hold exactly the budget.
pub spec fn shares_budget(election: Election, ledger: Ledger) -> Bool {
  ledger.scale.value() > 0
    and ledger.purse.value() * election.ballots.size == ledger.scale.value() * election.budget
}

// Neither the project nor a rival of it has been funded.
pub spec fn is_open(election: Election, ledger: Ledger, done: Int, project: Position) -> Bool {
  require done <= ledger.rounds.size

  project < election.projects.size and every past in 0..done {
    project != ledger.rounds[past].project
      and not election.are_rivals(project, ledger.rounds[past].project)
  }
}

// The round funds an open project, and its supporters pay exactly what that costs.
pub spec fn is_paid_round(election: Election, ledger: Ledger, at: Int) -> Bool {
  require 0 <= at < ledger.rounds.size

  round = ledger.rounds[at]
  is_open(election, ledger, at, round.project)
    and is_price(
      holdings(election, ledger, at, round.project),
      cost_in_parts(election, ledger, round.project),
      round.top.value(),
      1,
    )
}
