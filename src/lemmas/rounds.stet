// What the count's working state means, and why each round keeps that true.
part of rounds

spec fn are_purses(election: Election, ledger: Ledger, purses: [Nat]) -> Bool {
  purses.size == election.ballots.size and every voter, ballot in election.ballots {
    purses[voter].value() == purse_after(ledger, ledger.rounds.size, ballot)
  }
}

spec fn are_candidates(election: Election, ledger: Ledger, candidates: [Candidate]) -> Bool {
  every candidate in candidates {
    is_open(election, ledger, ledger.rounds.size, candidate.project)
  }
}

spec fn is_offer(election: Election, ledger: Ledger, offer: Offer) -> Bool {
  done = ledger.rounds.size
  is_open(election, ledger, done, offer.project)
    and is_price(
      holdings(election, ledger, done, offer.project),
      cost_in_parts(election, ledger, offer.project),
      offer.split.rest.value(),
      offer.split.payers,
    )
}

spec fn adds_round(later: Ledger, earlier: Ledger, offer: Offer) -> Bool {
  extends(later, earlier, offer.split.payers)
    and later.rounds[earlier.rounds.size].project == offer.project
    and later.rounds[earlier.rounds.size].top == offer.split.rest
}

spec fn are_charged(purses: [Nat], before: [Nat], supporters: [Int], split: Split) -> Bool {
  purses.size == before.size and every voter, purse in before {
    held = purse.value() * split.payers
    purses[voter].value()
      == if supporters.has(voter) { held - min(held, split.rest.value()) } else { held }
  }
}

spec fn survives(election: Election, project: Position, winning: Offer) -> Bool {
  project != winning.project and not election.are_rivals(project, winning.project)
}

spec fn are_survivors(
  election: Election,
  after: [Candidate],
  before: [Candidate],
  winning: Offer,
) -> Bool {
  every survivor in after {
    survives(election, survivor.project, winning)
      and before.any(candidate => candidate.project == survivor.project)
  }
}

proof fn purses_follow(
  election: Election,
  later: Ledger,
  earlier: Ledger,
  offer: Offer,
  purses: [Nat],
  before: [Nat],
) {
  require adds_round(later, earlier, offer), offer.project < election.projects.size
  require are_purses(election, earlier, before)
  require are_charged(purses, before, election.supporters[offer.project], offer.split)
  claim are_purses(election, later, purses)

  prove every voter, ballot in election.ballots {
    purses[voter].value() == purse_after(later, later.rounds.size, ballot)
  } by {
    purse_is_cut(later, earlier, offer.split.payers, earlier.rounds.size, ballot)
    prove election.supporters[offer.project].has(voter) == ballot.has(offer.project)
  }
}

proof fn candidates_follow(
  election: Election,
  later: Ledger,
  earlier: Ledger,
  offer: Offer,
  after: [Candidate],
  before: [Candidate],
) {
  require adds_round(later, earlier, offer), are_candidates(election, earlier, before)
  require are_survivors(election, after, before, offer)
  claim are_candidates(election, later, after)
}
