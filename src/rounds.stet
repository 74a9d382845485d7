// The main rounds of the method of equal shares.
import big { Nat }
import ./amount { Amount, is_less, minus, natural, times }
import ./election { Election, Position }
import ./split { Payers, Split, cheapest_split }

// Each supporter of the project paid `top`, or all that they had left if that was less.
pub data Round { project: Position, top: Nat, top_payers: Payers }

// The public record of the main rounds. With it, anyone can work out what a ballot paid.
//
// Money is counted in parts, of which `scale` make one unit. A round that needs a fraction of a
// part first makes all parts smaller, so nothing is ever rounded, and no denominators have to be
// matched up.
pub data Ledger {
  scale: Nat,
  purse: Nat,  // What each voter started with.
  rounds: List<Round>,
}

// A project that's still in the running. Purses only shrink, so a top contribution that was once
// `too_low` to pay for it always will be, and most rounds needn't look at its supporters again.
data Candidate { project: Position, too_low: Nat }

data Offer { project: Position, split: Split }

pub fn run_rounds(election: Election) -> Ledger {
  voters = election.ballots.size
  var ledger = Ledger { scale: natural(voters), purse: natural(election.budget), rounds: [] }
  var purses = List.filled(voters, ledger.purse)
  var candidates = election.positions().map(project => Candidate { project, too_low: Nat.zero() })

  while best_offer(election, ledger, purses, edit candidates) is some(offer) {
    // Once each part is cut into `payers` smaller ones, the top contribution is `rest` of those.
    Split { rest: top, payers } = offer.split
    ledger.subdivide(payers)
    for edit purse in purses { purse = times(purse, payers) }
    for edit candidate in candidates { candidate.too_low = times(candidate.too_low, payers) }

    for voter in election.supporters[offer.project] {
      purses[voter] = minus(purses[voter], contribution(purses[voter], top))
    }

    ledger.rounds.push(Round { project: offer.project, top, top_payers: payers })
    candidates.retain(
      other => other.project != offer.project
        and not election.are_rivals(other.project, offer.project)
    )
  }

  ledger
}

// What a supporter pays from a purse that holds `held`.
pub fn contribution(held: Nat, top: Nat) -> Nat {
  if is_less(held, top) { held } else { top }
}

pub fn Ledger.winners(self) -> List<Position> { @rounds.map(round => round.project) }
pub fn Ledger.amount(self, parts: Nat) -> Amount { Amount { parts, scale: @scale } }

fn Ledger.subdivide(edit self, factor: Payers) {
  @scale = times(@scale, factor)
  @purse = times(@purse, factor)
  for edit round in @rounds { round.top = times(round.top, factor) }
}

// Returns the offer with the smallest top contribution, or none if no candidate can be paid for.
fn best_offer(
  election: Election,
  ledger: Ledger,
  purses: [Nat],
  edit candidates: List<Candidate>,
) -> Offer? {
  // The likeliest go first, so that more of the others can be skipped.
  candidates.sort_with((a, b) => is_less(a.too_low, b.too_low))

  var best: Offer? = none
  for edit candidate in candidates {
    if best is some(leader) and leader.split.is_at_most(candidate.too_low) { continue }

    project = candidate.project
    held = election.supporters[project].map(voter => purses[voter])
    split = cheapest_split(held, times(ledger.scale, election.cost(project))) else {
      candidate.too_low = ledger.purse
      continue
    }

    candidate.too_low = split.just_below()
    offer = Offer { project, split }
    if best is some(leader) and not offer.beats(leader, election) { continue }
    best = offer
  }

  best
}

fn Offer.beats(self, other: Offer, election: Election) -> Bool {
  order = @split.compare(other.split)
  order < 0 or (order == 0 and election.wins_tie(@project, other.project))
}
