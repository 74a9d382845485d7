// Chooses community projects by the method of equal shares. Start with `count`.
import ./election {
  Election, differ_only_in_voters, is_shuffle, same_approvals_give_same_election,
  shuffling_keeps_what_stands,
}
import ./leftovers { follows_rule, is_full, money_left, spend_leftovers }
import ./method { cost_in_parts, holdings, is_count, is_running_after, ranked_units }
import ./problem { Problem }
import ./raising { Raising, follows_raise, run_steps }
import ./rounds { Ledger }
import ./split { collected, falls_short, lower_falls_short_too, nothing_lower_pays }
import ./validity { is_valid }
import ./vote { Budget, Position, Vote }
import ./voters { is_replaced }

// The result of a vote. It has no voters' names.
pub type Outcome {
  pub readonly election: Election,
  pub readonly replaced_ballots: Size,
  pub readonly ledger: Ledger,     // The main rounds of the step that stands.
  pub readonly raising: Raising?,  // It's none unless the vote declared a raise.
  pub readonly leftover_winners: List<Position>,
}
  claim follows_raise(@election, @ledger, @raising)
  claim is_count(@election, @ledger)
  claim @election.can_fund(@ledger.winners() + @leftover_winners)
  claim if @election.leftovers is :keep {
    @leftover_winners.is_empty()
  } else {
    is_full(@election, @ledger.winners() + @leftover_winners)
  }
  claim follows_rule(@election, @ledger.winners() + @leftover_winners, @ledger.rounds.size)

pub fn count(vote: Vote) -> Outcome fails Problem {
  claim succeeds == is_valid(vote)
  claim if succeeds { result.election.stands_for(vote) }
  claim if succeeds {
    result.replaced_ballots == vote.ballots.count(ballot => is_replaced(ballot, vote.ballots))
  }

  election = Election(vote)
  replaced_ballots = vote.ballots.size - election.ballots.size
  (ledger, raising) = run_steps(election)
  leftover_winners = spend_leftovers(election, ledger.winners())
  Outcome { election, replaced_ballots, ledger, raising, leftover_winners }
}

// In the organizers' own terms, the winners cost no more than the budget, and no set of rivals has
// two of them.
pub proof fn winners_fit_budget_and_sites(vote: Vote, outcome: Outcome) {
  spec winners = outcome.winners()

  require outcome.election.stands_for(vote)

  claim every winner in winners { winner < vote.projects.size }
  claim winners.sum(winner => vote.projects[winner].cost) <= vote.budget
  claim every j in 0..winners.size {
    every i in 0..j {
      winners[i] != winners[j]
        and not vote.rivals.any(
          ids => ids.has(vote.projects[winners[i]].id) and ids.has(vote.projects[winners[j]].id)
        )
    }
  }
}

// In the organizers' own terms, a main round never passes over a project that the vote's ranking
// puts first. Here `other` is still in the running, and a top contribution of `top / cut` parts
// would pay for it.
pub proof fn rounds_follow_the_declared_ranking(
  vote: Vote,
  outcome: Outcome,
  at: Size,
  other: Position,
  top: Int,
  cut: Int,
) {
  spec election = outcome.election
  spec ledger = outcome.ledger

  require election.stands_for(vote), at < ledger.rounds.size, cut > 0
  require is_running_after(election, ledger, at, other), other != ledger.rounds[at].project

  spec held = holdings(election, ledger, at, other)
  spec due = cost_in_parts(election, ledger, other)
  spec round = ledger.rounds[at]

  require collected(held, top, cut) >= due * cut

  claim match vote.ranking {
    :top_contribution => round.top.value() * cut <= top
    :per_cost =>
      round.top.value() * vote.projects[other].cost * cut <= top * vote.projects[round.project].cost
  }

  level_top = round.top.value() * ranked_units(election, other)
  level_cut = ranked_units(election, round.project)
  if top * level_cut < level_top * cut {
    if falls_short(held, due, level_top, level_cut) {
      lower_falls_short_too(held, due, level_top, level_cut, top, cut)
    } else {
      nothing_lower_pays(held, due, level_top, level_cut, top, cut)
    }
  }
}

// Shuffling the ballots changes neither the winners nor anything else in the outcome, and doesn't
// get a vote refused.
pub proof fn shuffling_changes_nothing(vote: Vote, shuffled: Vote) {
  require is_shuffle(vote, shuffled)
  claim is_valid(vote) == is_valid(shuffled)
  claim if count(vote) returns first and count(shuffled) returns second { identical(first, second) }

  shuffling_keeps_what_stands(vote, shuffled)
  same_approvals_give_same_election(vote, shuffled)
}

// The outcome, and so the account, can't give away a voter's name, who cast which ballot or when.
pub proof fn outcome_ignores_who_voted(vote: Vote, other: Vote) {
  require differ_only_in_voters(vote, other), vote.ballots.size == other.ballots.size
  claim if count(vote) returns first and count(other) returns second { identical(first, second) }

  same_approvals_give_same_election(vote, other)
}

// The funded projects, in the order that they were chosen.
pub fn Outcome.winners(self) -> List<Position> { @ledger.winners() + @leftover_winners }

pub fn Outcome.winner_ids(self) -> List<Text> {
  @winners().map(winner => @election.projects[winner].id)
}

// What the main rounds left of the budget. The purses hold that and the whole raise.
pub fn Outcome.leftovers(self) -> Budget { money_left(@election, @ledger.winners()) }

pub fn Outcome.unspent(self) -> Budget { money_left(@election, @winners()) }
