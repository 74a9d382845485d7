// The main rounds of the method of equal shares.
import big { Nat }
import ./amount { Amount, is_less, minus, natural, times }
import ./election { Election, Position }
import ./split { Payers, Split, cheapest_split }

// Each supporter of the project paid `top`, or all that they had left if that was less.
pub data Round { project: Position, top: Nat, top_payers: Payers }

// The public record of the main rounds. With it, anyone can work out what a ballot paid.
//
// Money is counted in parts, of which `scale` make one unit. A round that needs a fraction of a
// part first makes all parts smaller, so nothing is ever rounded, and no denominators have to be
// matched up.
pub data Ledger {
  scale: Nat,
  purse: Nat,  // What each voter started with.
  rounds: List<Round>,
}

data Offer { project: Position, split: Split }

pub fn run_rounds(election: Election) -> Ledger {
  voters = election.ballots.size
  var ledger = Ledger { scale: natural(voters), purse: natural(election.budget), rounds: [] }
  var purses = List.filled(voters, ledger.purse)
  var candidates = election.positions()

  while best_offer(election, candidates, purses, ledger.scale) is some(offer) {
    // Once each part is cut into `payers` smaller ones, the top contribution is `rest` of those.
    Split { rest: top, payers } = offer.split
    ledger.subdivide(payers)
    for edit purse in purses { purse = times(purse, payers) }

    for voter in election.supporters[offer.project] {
      purses[voter] = minus(purses[voter], contribution(purses[voter], top))
    }

    ledger.rounds.push(Round { project: offer.project, top, top_payers: payers })
    candidates.retain(
      other => other != offer.project and not election.are_rivals(other, offer.project)
    )
  }

  ledger
}

// What a supporter pays from a purse that holds `held`.
pub fn contribution(held: Nat, top: Nat) -> Nat {
  if is_less(held, top) { held } else { top }
}

pub fn Ledger.winners(self) -> List<Position> { @rounds.map(round => round.project) }
pub fn Ledger.amount(self, parts: Nat) -> Amount { Amount { parts, scale: @scale } }

fn Ledger.subdivide(edit self, factor: Payers) {
  @scale = times(@scale, factor)
  @purse = times(@purse, factor)
  for edit round in @rounds { round.top = times(round.top, factor) }
}

// Returns the offer with the smallest top contribution, or none if no candidate can be paid for.
fn best_offer(election: Election, candidates: [Position], purses: [Nat], scale: Nat) -> Offer? {
  var best: Offer? = none
  for project in candidates {
    held = election.supporters[project].map(voter => purses[voter])
    split = cheapest_split(held, times(scale, election.cost(project))) else continue
    offer = Offer { project, split }
    if best is some(leader) and not offer.beats(leader, election) { continue }
    best = offer
  }

  best
}

fn Offer.beats(self, other: Offer, election: Election) -> Bool {
  order = @split.compare(other.split)
  order < 0 or (order == 0 and election.wins_tie(@project, other.project))
}
