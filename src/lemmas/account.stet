// Facts about what an award rules out.
part of account

// A winner's rivals can't have won before it, so those that no earlier winner ruled out were
// running.
proof fn new_rivals_are_ruled_out(election: Election, winners: [Position], at: Size) {
  spec projects = range_list(0, election.projects.size)

  require election.can_fund(winners), at < winners.size

  claim ruled_out_by(election, winners, at) == projects.filter(
    other => election.are_rivals(other, winners[at])
      and not winners[..at].any(past => election.are_rivals(other, past))
  )

  prove every past in winners[..at] { not election.are_rivals(past, winners[at]) }
  filter_same(
    projects,
    other => is_ruled_out(election, winners, at, other),
    other => election.are_rivals(other, winners[at])
      and not winners[..at].any(past => election.are_rivals(other, past)),
  )
}
