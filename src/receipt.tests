import ./equal_shares { count }
import ./model { Ratio, model_count, ratio, total }
import ./samples { raised, random_votes, vote_by, vote_of }

fn listed(outcome: Outcome, payments: [Payment]) -> List<(Text, Text)> {
  payments.map(payment => (outcome.election.projects[payment.project].id, payment.amount.exact()))
}

fn as_ratio(amount: Amount) -> Ratio {
  exact = amount.exact()
  (over, under) = exact.cut('/')
  ratio(over.to_int() else panic("it's small"), (under else "1").to_int() else panic("it's small"))
}

test "a receipt follows the whole purse, through the main rounds and the leftovers" {
  ballots: List<Str> = ["a b", "a", "a", "b", "b c"]
  outcome = count(vote_of(200, [("a", 70), ("b", 80), ("c", 45)], ballots, [], :most_approved))
  receipt = receipt_for(outcome, ["a"]) else panic("v1 cast it")
  expect receipt.purse.exact() == "40"
  expect listed(outcome, receipt.payments) == [("a", "70/3")]
  expect receipt.pooled.exact() == "50/3"
  expect listed(outcome, receipt.leftover_shares) == [("c", "15")]
  expect receipt.unspent.exact() == "5/3"
}

test "a receipt lists a project that the voter approved but had nothing left for" {
  outcome = count(vote_of(24, [("a", 4), ("b", 4), ("c", 4), ("d", 12)], ["a b c d", "d"]))
  receipt = receipt_for(outcome, ["a", "b", "c", "d"]) else panic("v0 cast it")
  expect listed(outcome, receipt.payments) == [("a", "4"), ("b", "4"), ("c", "4"), ("d", "0")]
}

test "there's no receipt for a ballot that nobody cast" {
  outcome = count(vote_of(10, [("a", 5), ("b", 5)], ["a", "b a"]))
  expect receipt_for(outcome, ["a", "b", "a"]) is not none
  expect receipt_for(outcome, ["b"]) is none
  expect receipt_for(outcome, []) is none
  expect receipt_for(outcome, ["a", "z"]) is none
}

test "there's no receipt for a ballot that was replaced" {
  outcome = count(vote_by([("ann", 1, "a"), ("ann", 2, "b")]))
  expect receipt_for(outcome, ["a"]) is none
  expect receipt_for(outcome, ["b"])?.purse.exact() == "9"
}

test "if the main rounds spend the whole budget, all that's pooled is taken back" {
  vote = vote_of(100, [("lamps", 30), ("park", 70)], ["park", "park", "park", "lamps"])
  receipt = receipt_for(count(raised(vote, 10, 2)), ["park"]) else panic("v0 cast it")
  expect (receipt.purse.exact(), receipt.pooled.exact()) == ("30", "20/3")
  expect (receipt.taken_back?.exact(), receipt.unspent.exact()) == ("20/3", "0")
}

test "a raise that's past 64 bits, and isn't whole, is taken back exactly" {
  most = Int.max_value()
  outcome = count(raised(vote_of(most, [("a", most)], ["a", "", "", ""]), 99, 3))
  receipt = receipt_for(outcome, []) else panic("v1 cast it")
  expect receipt.purse.exact() == "3661678698631345995379/400"
  expect receipt.taken_back?.exact() == "2739341494945868414679/400"
  expect receipt.unspent.exact() == "{most}/4"
}

test "receipts match the model, and add up to each purse, each winner's cost and the raise" {
  for seed, vote in random_votes(1000) {
    outcome = count(vote)
    model = model_count(vote)
    var everyones = List<Payment>(), taken_back = List<Ratio>()
    for voter in model.voters {
      receipt = receipt_for(outcome, voter.approves) else panic("the ballot was cast")
      expect listed(outcome, receipt.payments) == voter.paid.map(((id, paid)) => (id, paid.text()))
      expect as_ratio(receipt.pooled) == voter.purse

      payments = receipt.payments + receipt.leftover_shares
      spent = payments.map(payment => as_ratio(payment.amount))
      taken = receipt.taken_back.map(amount => as_ratio(amount))
      expect taken == if vote.raise is not none { model.taken_back(vote, voter) } else { none }
      expect as_ratio(receipt.purse) == model.purse
      expect total(spent + [taken else ratio(0), as_ratio(receipt.unspent)]) == model.purse
      everyones.extend(payments)
      if taken is some(part) { taken_back.push(part) }
    }

    expect total(taken_back) == ratio(vote.budget * model.percent, 100)

    for winner in outcome.winners() {
      received = everyones.filter(payment => payment.project == winner).map(p => as_ratio(p.amount))
      expect total(received) == ratio(vote.projects[winner].cost)
    }
  }
}
