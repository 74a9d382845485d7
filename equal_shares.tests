import random
import ./src/model { model_count, weeded }
import ./src/samples { random_votes, with_earlier_ballots }

fn respelled(id: Str, edit rng: random.Rng) -> Text {
  spellings: List<Text> = [id, id.upper_ascii(), id.replace("v", "Ｖ"), " {id}\u{3000}"]
  spellings[rng.below(spellings.size)]
}

test "any spelling of my id finds what my latest ballot paid, and a stranger's finds nothing" {
  for seed, drawn in random_votes(500) {
    received = with_earlier_ballots(drawn, u64(seed))
    var vote = copy received, rng = random.new(u64(seed))
    for edit ballot in vote.ballots { ballot.voter = respelled(ballot.voter, edit rng) }

    outcome = count(vote)
    model = model_count(received)
    latest = weeded(received) else panic("each voter has a latest ballot")
    for at, ballot in latest.ballots {
      receipt = receipt_for_voter(vote, outcome, respelled(ballot.voter, edit rng))
        else panic("the voter has a ballot")
      paid = receipt.payments.map(line => (vote.projects[line.project].id, line.amount.exact()))
      expect (seed, paid) == (seed, model.voters[at].paid.map(((id, sum)) => (id, sum.text())))
      expect (seed, receipt)
        == (seed, receipt_for(outcome, ballot.approves) else panic("it stands"))
    }

    for stranger in ["v{latest.ballots.size}", "v 0", "v", "", " "] {
      expect receipt_for_voter(vote, outcome, stranger) is none
    }
  }
}
