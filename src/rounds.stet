// The main rounds of the method of equal shares. Each funds the project with the lowest score,
// which is its top contribution over `Election.divisor`.
part lemmas/rounds

import big { Nat }
import ./amount { Amount, is_less, minus, natural, quotient, times }
import ./election { Election, is_ascending }
import ./method {
  cost_in_parts, extends, holdings, is_best_round, is_count, is_paid_round, is_preferred,
  is_running_after, is_too_low, is_unaffordable, loses_to, purse_after, purse_is_cut, ranked_units,
  rounds_stay_best, rounds_stay_paid, shares_budget, stays_too_low,
}
import ./split {
  Payers, Split, cheapest_split, equal_tops_agree, falls_short, is_price, lower_falls_short_too,
  nothing_lower_pays, paying_top, too_little_falls_short, values,
}
import ./vote { Position }

// Each supporter of the project paid `top`, or all that they had left if that was less.
pub data Round { project: Position, top: Nat, top_payers: Payers }

// How far the purses are raised above an equal share of the budget.
pub type Percent = Size

// The public record of the main rounds. With it, anyone can work out what a ballot paid.
//
// Money is counted in parts, of which `scale` make one unit. A round that needs a fraction of a
// part first makes all parts smaller, so nothing is ever rounded, and no denominators have to be
// matched up.
pub data Ledger {
  scale: Nat,
  purse: Nat,            // What each voter started with.
  percent: Percent = 0,  // The raise that's part of `purse`.
  rounds: List<Round>,
}

// A project that's still in the running. Purses only shrink, so a score that was once `too_low`
// to pay for it always will be, and most rounds needn't look at its supporters again.
data Candidate { project: Position, too_low: Nat }

data Offer { project: Position, split: Split }

pub fn run_rounds(election: Election, percent: Percent) -> Ledger {
  claim result.percent == percent and is_count(election, result)

  voters = election.ballots.size
  var ledger = Ledger {
    scale: times(natural(voters), 100),
    purse: times(natural(election.budget), 100 + percent),
    percent,
    rounds: [],
  }

  var purses = List.filled(voters, ledger.purse)
  var candidates = election.positions().map(project => Candidate { project, too_low: Nat.zero() })
  prove every project in 0..election.projects.size {
    is_too_low(election, ledger, project, 0) and candidates[project].project == project
  } by {
    nothing_is_too_low(election, ledger, project)
  }

  loop {
    // The purses and candidates are what the ledger implies, and each round so far was right.
    invariant ledger.percent == percent and shares_budget(election, ledger)
    invariant are_purses(election, ledger, purses)
    invariant are_candidates(election, ledger, candidates)
    invariant every at in 0..ledger.rounds.size { is_paid_round(election, ledger, at) }
    invariant every at in 0..ledger.rounds.size { is_best_round(election, ledger, at) }

    offer = best_offer(election, ledger, purses, edit candidates) else return ledger
    spec earlier = ledger
    spec earlier_purses = purses
    spec earlier_candidates = candidates
    ledger.add_round(offer)
    charge(edit purses, election.supporters[offer.project], offer.split)
    candidates = still_running(election, candidates, offer)

    proof {
      rounds_stay_paid(election, ledger, earlier, offer.split.payers)
      rounds_stay_best(election, ledger, earlier, offer.split.payers)
      purses_follow(election, ledger, earlier, offer, purses, earlier_purses)
      candidates_follow(election, ledger, earlier, offer, candidates, earlier_candidates)
    }
  }
}

// What a supporter pays from a purse that holds `held`.
pub fn contribution(held: Nat, top: Nat) -> Nat {
  claim result.value() == min(held.value(), top.value())

  if is_less(held, top) { held } else { top }
}

pub fn Ledger.winners(self) -> List<Position> { @rounds.map(round => round.project) }
pub fn Ledger.amount(self, parts: Nat) -> Amount { Amount { parts, scale: @scale } }

// Once each part is cut into `payers` smaller ones, the top contribution is `rest` of those.
fn Ledger.add_round(edit self, offer: Offer) {
  claim adds_round(self, old self, offer)

  Split { rest, payers } = offer.split
  @scale = times(@scale, payers)
  @purse = times(@purse, payers)
  for edit round in @rounds { round.top = times(round.top, payers) }
  @rounds.push(Round { project: offer.project, top: rest, top_payers: payers })
}

// Cuts the parts in every purse as the ledger's are cut, and takes the supporters' contributions.
fn charge(edit purses: List<Nat>, supporters: [Size], split: Split) {
  proved require is_ascending(supporters)
  claim are_charged(purses, old purses, supporters, split)

  for edit purse in purses { purse = times(purse, split.payers) }
  for at, voter in supporters {
    invariant are_charged(purses, old purses, supporters[..at], split)

    purses[voter] = minus(purses[voter], contribution(purses[voter], split.rest))
  }
}

// Drops the winner and its rivals, and cuts the others' parts as the ledger's are cut.
fn still_running(
  election: Election,
  take candidates: List<Candidate>,
  winning: Offer,
) -> List<Candidate> {
  claim are_survivors(election, result, old candidates, winning)

  candidates
    .filter(
      other => other.project != winning.project
        and not election.share_a_site(other.project, winning.project)
    )
    .map(other => Candidate { ..other, too_low: times(other.too_low, winning.split.payers) })
}

// Returns the offer with the lowest score, or none if no candidate can be paid for.
fn best_offer(
  election: Election,
  ledger: Ledger,
  purses: [Nat],
  edit candidates: List<Candidate>,
) -> Offer? {
  proved require shares_budget(election, ledger), are_purses(election, ledger, purses)
  proved require are_candidates(election, ledger, candidates)
  claim are_candidates(election, ledger, candidates)
  claim if result is some(offer) { is_offer(election, ledger, offer) }
  claim every project in 0..election.projects.size {
    if is_running_after(election, ledger, ledger.rounds.size, project) {
      is_settled(election, ledger, project, result)
    }
  }

  // The likeliest go first, so that more of the others can be skipped.
  candidates.sort_with((a, b) => is_less(a.too_low, b.too_low))

  spec sorted = candidates
  var best: Offer? = none
  for at, edit candidate in candidates {
    // The leader can be paid for, and none of the candidates so far beats it.
    invariant if best is some(leader) { is_offer(election, ledger, leader) }
    invariant every i in 0..at { is_settled(election, ledger, sorted[i].project, best) }

    if best is some(leader) and leader.scores_at_most(candidate.too_low, election) {
      proof skipped_is_settled(election, ledger, candidate, leader)
      continue
    }

    offer = offer_for(election, ledger, purses, candidate.project) else {
      proof unaffordable_is_settled(election, ledger, candidate.project, best)
      candidate.too_low = ledger.purse
      continue
    }

    candidate.too_low = offer.just_below_score(election)
    proof below_offer_is_too_low(election, ledger, offer, candidate.too_low.value())
    if best is some(leader) and not offer.beats(leader, election) {
      proof stays_settled(election, ledger, offer.project, offer, leader)
      continue
    }

    // Whatever lost to the old leader loses to the new one too.
    prove every i in 0..at { is_settled(election, ledger, sorted[i].project, offer) } by {
      // The new leader's score is no higher, and it wins any tie with the old one.
      stays_settled(election, ledger, sorted[i].project, best, offer)
    }

    best = offer
  }

  best
}

fn offer_for(election: Election, ledger: Ledger, purses: [Nat], project: Position) -> Offer? {
  proved require shares_budget(election, ledger), are_purses(election, ledger, purses)
  proved require is_running_after(election, ledger, ledger.rounds.size, project)
  claim if result is some(offer) {
    offer.project == project and is_offer(election, ledger, offer)
  }

  held = election.supporters[project].map(voter => purses[voter])
  prove values(held) == holdings(election, ledger, ledger.rounds.size, project)
  Offer { project, split: try cheapest_split(held, times(ledger.scale, election.cost(project))) }
}

fn Offer.scores_at_most(self, score: Nat, election: Election) -> Bool {
  @split.is_at_most(times(score, election.divisor(@project)))
}

// Returns the largest whole number that's below the offer's score.
fn Offer.just_below_score(self, election: Election) -> Nat {
  quotient(@split.just_below(), natural(election.divisor(@project)))
}

fn Offer.beats(self, other: Offer, election: Election) -> Bool {
  proved require @project < election.projects.size, other.project < election.projects.size
  claim if result { is_no_worse(election, self, other) } else { is_no_worse(election, other, self) }

  // This compares the scores without dividing.
  own = @split.scaled(election.divisor(other.project))
  order = own.compare(other.split.scaled(election.divisor(@project)))
  order < 0 or (order == 0 and election.wins_tie(@project, other.project))
}
