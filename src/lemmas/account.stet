// Facts about why a project lost.
part of account

// It was also in the running when the main rounds ended, so they'd have funded it if they could.
proof fn running_loser_is_unaffordable(outcome: Outcome, turn: Size, project: Position) {
  spec ledger = outcome.ledger

  require ledger.rounds.size <= turn <= outcome.winners().size
  require outcome.election.is_running(outcome.winners()[..turn], project)

  claim is_unaffordable(outcome.election, ledger, project)
}
