import ./election { Ranking }
import ./equal_shares { count }
import ./model { Ratio, model_count, ratio, total }
import ./samples { random_vote, vote_of }

fn listed(outcome: Outcome, payments: [Payment]) -> List<(Text, Text)> {
  payments.map(payment => (outcome.election.projects[payment.project].id, payment.amount.exact()))
}

fn as_ratio(amount: Amount) -> Ratio {
  exact = amount.exact()
  (over, under) = exact.cut('/')
  ratio(over.to_int() else panic("it's small"), (under else "1").to_int() else panic("it's small"))
}

test "a receipt follows the whole purse, through the main rounds and the leftovers" {
  ballots: List<Str> = ["a b", "a", "a", "b", "b c"]
  outcome = count(vote_of(200, [("a", 70), ("b", 80), ("c", 45)], ballots, [], :most_approved))
  receipt = receipt_for(outcome, ["a"]) else panic("v1 cast it")
  expect receipt.purse.exact() == "40"
  expect listed(outcome, receipt.payments) == [("a", "70/3")]
  expect receipt.pooled.exact() == "50/3"
  expect listed(outcome, receipt.leftover_shares) == [("c", "15")]
  expect receipt.unspent.exact() == "5/3"
}

test "a receipt lists a project that the voter approved but had nothing left for" {
  outcome = count(vote_of(24, [("a", 4), ("b", 4), ("c", 4), ("d", 12)], ["a b c d", "d"]))
  receipt = receipt_for(outcome, ["a", "b", "c", "d"]) else panic("v0 cast it")
  expect listed(outcome, receipt.payments) == [("a", "4"), ("b", "4"), ("c", "4"), ("d", "0")]
}

test "there's no receipt for a ballot that nobody cast" {
  outcome = count(vote_of(10, [("a", 5), ("b", 5)], ["a", "b a"]))
  expect receipt_for(outcome, ["a", "b", "a"]) is not none
  expect receipt_for(outcome, ["b"]) is none
  expect receipt_for(outcome, []) is none
  expect receipt_for(outcome, ["a", "z"]) is none
}

test "receipts match the model, and add up to each purse and to each winner's cost" {
  ranking = each(Ranking.all)
  for seed in 0..1000 {
    vote = random_vote(u64(seed), ranking)
    outcome = count(vote)
    var everyones = List<Payment>()
    for voter in model_count(vote).voters {
      receipt = receipt_for(outcome, voter.approves) else panic("the ballot was cast")
      expect listed(outcome, receipt.payments) == voter.paid.map(((id, paid)) => (id, paid.text()))
      expect as_ratio(receipt.pooled) == voter.purse

      payments = receipt.payments + receipt.leftover_shares
      spent = payments.map(payment => as_ratio(payment.amount))
      expect total(spent + [as_ratio(receipt.unspent)]) == ratio(vote.budget, vote.ballots.size)
      everyones.extend(payments)
    }

    for winner in outcome.winners() {
      received = everyones.filter(payment => payment.project == winner).map(p => as_ratio(p.amount))
      expect total(received) == ratio(vote.projects[winner].cost)
    }
  }
}
