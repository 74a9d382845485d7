// Chooses community projects by the method of equal shares. Start with `count`.
import ./election { Budget, Election, Position, Problem, Vote }
import ./leftovers { money_left, spend_leftovers }
import ./rounds { Ledger, run_rounds }

// The result of a vote. It has no voters' names.
pub type Outcome {
  pub readonly election: Election,
  pub readonly ledger: Ledger,
  pub readonly leftover_winners: List<Position>,
}

pub fn count(vote: Vote) -> Outcome fails Problem {
  election = Election(vote)
  ledger = run_rounds(election)
  leftover_winners = spend_leftovers(election, ledger.winners())
  Outcome { election, ledger, leftover_winners }
}

// The funded projects, in the order that they were chosen.
pub fn Outcome.winners(self) -> List<Position> { @ledger.winners() + @leftover_winners }

pub fn Outcome.winner_ids(self) -> List<Text> {
  @winners().map(winner => @election.projects[winner].id)
}

// What the main rounds left in all the purses together.
pub fn Outcome.leftovers(self) -> Budget { money_left(@election, @ledger.winners()) }

pub fn Outcome.unspent(self) -> Budget { money_left(@election, @winners()) }
