// Facts about the pool that the leftovers are spent from.
part of receipt

proof fn pool_is_the_leftovers_and_the_raise(outcome: Outcome, ballot: List<Position>) {
  spec election = outcome.election
  spec leftovers = election.budget - election.total_cost(outcome.ledger.winners())

  require election.ballots.has(ballot)

  claim 100 * pooled_by_all(outcome)
    == outcome.ledger.scale.value() * (100 * leftovers + whole_raise(election, outcome.ledger))
  claim pooled_by(outcome, ballot) <= pooled_by_all(outcome)

  leftovers_are_in_the_purses(election, outcome.ledger)
}

proof fn share_is_in_proportion(
  outcome: Outcome,
  ballot: [Int],
  hundredths: Int,
  pool: Int,
  share: Amount,
) {
  spec scale = outcome.ledger.scale.value()

  require 100 * pooled_by_all(outcome) == scale * pool
  require pooled_by(outcome, ballot) <= pooled_by_all(outcome)
  require if pool == 0 {
    share.parts.value() == pooled_by(outcome, ballot)
  } else {
    share.parts.value() == pooled_by(outcome, ballot) * hundredths
      and share.scale.value() == scale * pool
  }

  claim is_share(outcome, ballot, hundredths, share)
}

proof fn shares_add_up(election: Election, projects: [Position], shares: [Payment], pooled: Int) {
  require shares.size == projects.size
  require every at, project in projects {
    project < election.projects.size
      and shares[at].amount.parts.value() == pooled * (100 * election.projects[project].cost)
  }

  decreases projects.size
  claim total_paid(shares) == pooled * (100 * election.total_cost(projects))

  if projects.size > 0 {
    shares_add_up(election, projects[..projects.size - 1], shares[..shares.size - 1], pooled)
  }
}
