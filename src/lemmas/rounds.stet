// What the count's working state means, and why each round keeps that true.
part of rounds

pub spec fn are_purses(election: Election, ledger: Ledger, purses: [Nat]) -> Bool {
  purses.size == election.ballots.size and every voter, ballot in election.ballots {
    purses[voter].value() == purse_after(ledger, ledger.rounds.size, ballot)
  }
}

spec fn is_candidate(election: Election, ledger: Ledger, candidate: Candidate) -> Bool {
  is_running_after(election, ledger, ledger.rounds.size, candidate.project)
    and is_too_low(election, ledger, candidate.project, candidate.too_low.value())
}

// The candidates are the projects in the running.
spec fn are_candidates(election: Election, ledger: Ledger, candidates: [Candidate]) -> Bool {
  (every candidate in candidates { is_candidate(election, ledger, candidate) })
    and every project in 0..election.projects.size {
      if is_running_after(election, ledger, ledger.rounds.size, project) {
        candidates.any(candidate => candidate.project == project)
      }
    }
}

// The project doesn't beat the best offer, or if there's none, it can't be paid for.
spec fn is_settled(election: Election, ledger: Ledger, project: Int, best: Offer?) -> Bool {
  if not 0 <= project < election.projects.size { return false }
  offer = best else return is_unaffordable(election, ledger, project)
  offer.project < election.projects.size
    and (project == offer.project
      or loses_to(
        election,
        ledger,
        ledger.rounds.size,
        project,
        offer.project,
        offer.split.rest.value(),
        offer.split.payers,
      ))
}

spec fn is_offer(election: Election, ledger: Ledger, offer: Offer) -> Bool {
  done = ledger.rounds.size
  if not is_running_after(election, ledger, done, offer.project) { return false }
  held = holdings(election, ledger, done, offer.project)
  Split { rest, payers } = offer.split
  is_price(held, cost_in_parts(election, ledger, offer.project), rest.value(), payers)
    and payers == paying_top(held, rest.value(), payers)
}

spec fn adds_round(later: Ledger, earlier: Ledger, offer: Offer) -> Bool {
  extends(later, earlier, offer.split.payers)
    and later.rounds[earlier.rounds.size].project == offer.project
    and later.rounds[earlier.rounds.size].top == offer.split.rest
    and later.rounds[earlier.rounds.size].top_payers == offer.split.payers
}

spec fn are_charged(purses: [Nat], before: [Nat], supporters: [Int], split: Split) -> Bool {
  purses.size == before.size and every voter, purse in before {
    held = purse.value() * split.payers
    purses[voter].value()
      == if supporters.has(voter) { held - min(held, split.rest.value()) } else { held }
  }
}

spec fn survives(election: Election, project: Position, winning: Offer) -> Bool {
  election.is_running([winning.project], project)
}

spec fn are_survivors(
  election: Election,
  after: [Candidate],
  before: [Candidate],
  winning: Offer,
) -> Bool {
  (every survivor in after {
    survives(election, survivor.project, winning)
      and before.any(
        candidate => candidate.project == survivor.project
          and survivor.too_low.value() == candidate.too_low.value() * winning.split.payers
      )
  })
    and every candidate in before {
      if survives(election, candidate.project, winning) {
        after.any(survivor => survivor.project == candidate.project)
      }
    }
}

proof fn purses_follow(
  election: Election,
  later: Ledger,
  earlier: Ledger,
  offer: Offer,
  purses: [Nat],
  before: [Nat],
) {
  require adds_round(later, earlier, offer), offer.project < election.projects.size
  require are_purses(election, earlier, before)
  require are_charged(purses, before, election.supporters[offer.project], offer.split)
  claim are_purses(election, later, purses)

  prove every voter, ballot in election.ballots {
    purses[voter].value() == purse_after(later, later.rounds.size, ballot)
  } by {
    purse_is_cut(later, earlier, offer.split.payers, earlier.rounds.size, ballot)
  }
}

proof fn candidates_follow(
  election: Election,
  later: Ledger,
  earlier: Ledger,
  offer: Offer,
  after: [Candidate],
  before: [Candidate],
) {
  require adds_round(later, earlier, offer), are_candidates(election, earlier, before)
  require are_survivors(election, after, before, offer)
  claim are_candidates(election, later, after)

  prove every candidate in before {
    is_too_low(election, later, candidate.project, candidate.too_low.value() * offer.split.payers)
  } by {
    stays_too_low(
      election,
      later,
      earlier,
      offer.split.payers,
      candidate.project,
      candidate.too_low.value(),
    )
  }
}

proof fn nothing_is_too_low(election: Election, ledger: Ledger, project: Int) {
  require shares_budget(election, ledger), 0 <= project < election.projects.size
  claim is_too_low(election, ledger, project, 0)
}

// What it takes to keep, skip or replace the best offer so far.
proof fn skipped_is_settled(
  election: Election,
  ledger: Ledger,
  candidate: Candidate,
  leader: Offer,
) {
  require is_candidate(election, ledger, candidate), is_offer(election, ledger, leader)
  require leader.split.rest.value() <= candidate.too_low.value() * score_under(election, leader)
  claim is_settled(election, ledger, candidate.project, leader)

  held = holdings(election, ledger, ledger.rounds.size, candidate.project)
  due = cost_in_parts(election, ledger, candidate.project)
  lower_falls_short_too(
    held,
    due,
    candidate.too_low.value() * ranked_units(election, candidate.project),
    1,
    leader.split.rest.value() * ranked_units(election, candidate.project),
    score_under(election, leader),
  )
}

proof fn unaffordable_is_settled(election: Election, ledger: Ledger, project: Int, best: Offer?) {
  require 0 <= project < election.projects.size, is_unaffordable(election, ledger, project)
  require if best is some(leader) { is_offer(election, ledger, leader) }
  claim is_settled(election, ledger, project, best)
  claim is_too_low(election, ledger, project, ledger.purse.value())

  held = holdings(election, ledger, ledger.rounds.size, project)
  due = cost_in_parts(election, ledger, project)
  units = ranked_units(election, project)
  too_little_falls_short(held, due, ledger.purse.value() * units, 1)
}

proof fn below_offer_is_too_low(election: Election, ledger: Ledger, offer: Offer, low: Int) {
  require is_offer(election, ledger, offer),
    low * score_under(election, offer) < offer.split.rest.value()
  claim is_too_low(election, ledger, offer.project, low)

  held = holdings(election, ledger, ledger.rounds.size, offer.project)
  due = cost_in_parts(election, ledger, offer.project)
  nothing_lower_pays(
    held,
    due,
    offer.split.rest.value(),
    offer.split.payers,
    low * ranked_units(election, offer.project),
    1,
  )
}

// An offer's score is its split's `rest` over this.
spec fn score_under(election: Election, offer: Offer) -> Int {
  require offer.project < election.projects.size
  claim result >= 1

  offer.split.payers * ranked_units(election, offer.project)
}

spec fn is_no_worse(election: Election, a: Offer, b: Offer) -> Bool {
  require a.project < election.projects.size, b.project < election.projects.size

  saving = b.split.rest.value() * score_under(election, a)
    - a.split.rest.value() * score_under(election, b)
  saving > 0 or (saving == 0 and not is_preferred(election, b.project, a.project))
}

// A project that's settled by one offer is settled by any that's no worse.
proof fn stays_settled(
  election: Election,
  ledger: Ledger,
  project: Int,
  worse: Offer?,
  better: Offer,
) {
  require is_offer(election, ledger, better), is_settled(election, ledger, project, worse)
  require if worse is some(offer) {
    is_offer(election, ledger, offer) and is_no_worse(election, better, offer)
  }

  claim is_settled(election, ledger, project, better)

  if worse is some(offer) {
    held = holdings(election, ledger, ledger.rounds.size, project)
    due = cost_in_parts(election, ledger, project)
    high = offer.split.rest.value() * ranked_units(election, project)
    high_cut = score_under(election, offer)
    low = better.split.rest.value() * ranked_units(election, project)
    low_cut = score_under(election, better)
    if project == offer.project {
      equal_tops_agree(held, due, offer.split.rest.value(), offer.split.payers, high, high_cut)
    }

    if falls_short(held, due, high, high_cut) {
      lower_falls_short_too(held, due, high, high_cut, low, low_cut)
    } else {
      if low * high_cut < high * low_cut {
        nothing_lower_pays(held, due, high, high_cut, low, low_cut)
      } else {
        equal_tops_agree(held, due, high, high_cut, low, low_cut)
      }
    }
  } else {
    unaffordable_is_settled(election, ledger, project, better)
  }
}
