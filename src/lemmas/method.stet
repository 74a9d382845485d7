// Shows that what was true of the earlier rounds is still true once the parts are made smaller.
part of method

// `later` has the rounds of `earlier` and one more, with each part cut into `cut`.
pub spec fn extends(later: Ledger, earlier: Ledger, cut: Int) -> Bool {
  cut > 0
    and later.scale.value() == earlier.scale.value() * cut
    and later.purse.value() == earlier.purse.value() * cut
    and later.rounds.size == earlier.rounds.size + 1
    and every at, round in earlier.rounds {
      later.rounds[at].project == round.project
        and later.rounds[at].top.value() == round.top.value() * cut
    }
}

pub proof fn purse_is_cut(later: Ledger, earlier: Ledger, cut: Int, done: Int, ballot: [Int]) {
  require extends(later, earlier, cut), 0 <= done <= earlier.rounds.size
  decreases done
  claim purse_after(later, done, ballot) == purse_after(earlier, done, ballot) * cut

  if done > 0 { purse_is_cut(later, earlier, cut, done - 1, ballot) }
}

// A top contribution of `top` smaller parts does what one of `top / cut` did.
proof fn price_is_cut(
  election: Election,
  later: Ledger,
  earlier: Ledger,
  cut: Int,
  done: Int,
  project: Int,
  top: Int,
) {
  spec held = holdings(election, earlier, done, project)
  spec due = cost_in_parts(election, earlier, project)
  spec new_held = holdings(election, later, done, project)
  spec new_due = cost_in_parts(election, later, project)

  require extends(later, earlier, cut), 0 <= done <= earlier.rounds.size
  require 0 <= project < election.projects.size

  claim is_price(new_held, new_due, top, 1) == is_price(held, due, top, cut)
  claim falls_short(new_held, new_due, top, 1) == falls_short(held, due, top, cut)

  prove every at, voter in voters_for(project, election.ballots) {
    new_held[at] == held[at] * cut
  } by {
    purse_is_cut(later, earlier, cut, done, election.ballots[voter])
  }

  prove new_due == due * cut
  cutting_purses(new_held, held, due, top, cut)
}

pub proof fn rounds_stay_paid(election: Election, later: Ledger, earlier: Ledger, cut: Int) {
  spec done = earlier.rounds.size
  spec newest = later.rounds[done]

  require extends(later, earlier, cut), is_open(election, earlier, done, newest.project)
  require every at in 0..done { is_paid_round(election, earlier, at) }
  require is_price(
    holdings(election, earlier, done, newest.project),
    cost_in_parts(election, earlier, newest.project),
    newest.top.value(),
    cut,
  )

  claim every at in 0..later.rounds.size { is_paid_round(election, later, at) }

  prove every at in 0..done { is_paid_round(election, later, at) } by {
    round_stays_paid(election, later, earlier, cut, at)
  }

  price_is_cut(election, later, earlier, cut, done, newest.project, newest.top.value())
  prove is_paid_round(election, later, done)
}

proof fn round_stays_paid(election: Election, later: Ledger, earlier: Ledger, cut: Int, at: Int) {
  require extends(later, earlier, cut),
    0 <= at < earlier.rounds.size,
    is_paid_round(election, earlier, at)
  claim is_paid_round(election, later, at)

  project = earlier.rounds[at].project
  top = earlier.rounds[at].top.value()
  price_is_cut(election, later, earlier, cut, at, project, top * cut)
  equal_tops_agree(
    holdings(election, earlier, at, project),
    cost_in_parts(election, earlier, project),
    top,
    1,
    top * cut,
    cut,
  )
}
