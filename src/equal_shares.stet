// Chooses community projects by the method of equal shares. Start with `count`.
import ./election {
  Budget, Election, Position, Problem, Vote, is_shuffle, is_valid, shuffle_gives_same_election,
  shuffle_is_valid,
}
import ./leftovers { money_left, spend_leftovers }
import ./rounds { Ledger, run_rounds }

// The result of a vote. It has no voters' names.
pub type Outcome {
  pub readonly election: Election,
  pub readonly ledger: Ledger,
  pub readonly leftover_winners: List<Position>,
}

pub fn count(vote: Vote) -> Outcome fails Problem {
  claim succeeds == is_valid(vote)

  election = Election(vote)
  ledger = run_rounds(election)
  leftover_winners = spend_leftovers(election, ledger.winners())
  Outcome { election, ledger, leftover_winners }
}

// Shuffling the ballots changes neither the winners nor anything else in the outcome, and doesn't
// get a vote refused.
pub proof fn shuffling_changes_nothing(vote: Vote, shuffled: Vote) {
  require is_shuffle(vote, shuffled)
  claim is_valid(vote) == is_valid(shuffled)
  claim if count(vote) returns first and count(shuffled) returns second { identical(first, second) }

  shuffle_is_valid(vote, shuffled)
  shuffle_is_valid(shuffled, vote)
  shuffle_gives_same_election(vote, shuffled)
}

// The funded projects, in the order that they were chosen.
pub fn Outcome.winners(self) -> List<Position> { @ledger.winners() + @leftover_winners }

pub fn Outcome.winner_ids(self) -> List<Text> {
  @winners().map(winner => @election.projects[winner].id)
}

// What the main rounds left in all the purses together.
pub fn Outcome.leftovers(self) -> Budget { money_left(@election, @ledger.winners()) }

pub fn Outcome.unspent(self) -> Budget { money_left(@election, @winners()) }
