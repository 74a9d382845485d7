// Writes the account and statements for people to read.
import json
import printf
import unicode
import ./account {
  Account, Award, Change, Charge, Entry, MainRound, RaiseHistory, Reason, Statement, Unfunded,
}
import ./raising { Stop }
import ./vote { LeftoverRule }

pub fn account_text(account: Account) -> Text {
  var lines: List<Text> = [
    "Budget: {account.budget.with_commas()}",
    "Voters: {account.voters.with_commas()}, each with a purse of {account.purse.readable}",
  ]

  if account.replaced_ballots is some(replaced) {
    lines.push("Ballots replaced by later ones: {replaced.with_commas()}")
  }

  if account.ranking is :per_cost {
    lines.push("Ranking: by top contribution for each unit of cost")
  }

  if account.raise is some(history) { lines.append(raise_lines(history)) }
  for at, round in account.rounds { lines.append(round_lines(at + 1, round)) }
  lines.push("")
  lines.push("No project that's still in the running can be paid for from its supporters' purses.")
  lines.push("Leftovers: {account.leftovers.with_commas()}, {rule_text(account.leftover_rule)}")
  for at, award in account.leftover_rounds {
    lines.append(award_lines("Leftover round {at + 1}", award, []))
  }

  if not account.unfunded.is_empty() { lines.append(["", "Not funded"]) }
  lines.append(account.unfunded.map(unfunded_line))

  lines.push("")
  lines.push("Winners: {list_text(account.winners)}")
  lines.push("Unspent: {account.unspent.with_commas()}")
  page_of(lines)
}

pub fn statement_text(statement: Statement) -> Text {
  var lines: List<Text> = ["Your purse: {statement.purse.readable}"]
  lines.append(statement.payments.map(charge_line))
  lines.push("Left after the main rounds: {statement.pooled.readable}")
  lines.append(statement.leftover_shares.map(charge_line))
  if statement.taken_back is some(taken) { lines.push("Raise taken back: {taken.readable}") }
  lines.push("Unspent: {statement.unspent.readable}")
  page_of(lines)
}

fn charge_line(charge: Charge) -> Text { "  {label(charge.project)}: {charge.amount.readable}" }

fn raise_lines(history: RaiseHistory) -> List<Text> {
  var lines: List<Text> = [
    "",
    "Raising the purses from {history.starting_purse.readable}, in steps of {history.step_percent}%",
  ]
  lines.append(history.changes.map(change_line))
  lines.push("  Stopped at +{history.percent.with_commas()}%: {stop_text(history.stopped)}")
  lines
}

fn change_line(change: Change) -> Text {
  var line = "  At +{change.percent.with_commas()}%: spends {change.spends.readable}"
  if not change.adds.is_empty() { line.add("; adds {list_text(change.adds)}") }
  if not change.drops.is_empty() { line.add("; drops {list_text(change.drops)}") }
  line
}

table stop_text(stop: Stop) -> Str {
  :nothing_fits => "no other approved project fits"
  :max_steps    => "the vote allows no more steps"
  :over_budget  => "the next step spends more than the budget"
}

fn round_lines(number: Int, round: MainRound) -> List<Text> {
  payers = round.top_payers.with_noun("supporter")
  var details: List<Text> = [
    "  Top contribution: {round.top_contribution.readable}, paid by {payers}",
  ]
  others = round.award.project.approvals - round.top_payers
  if others > 0 {
    details.push("  {others.with_noun("other")} had less, and paid all that was left")
  }

  award_lines("Round {number}", round.award, details)
}

fn award_lines(title: Str, award: Award, details: [Text]) -> List<Text> {
  var lines: List<Text> = ["", "{title}: {entry_text(award.project)}"]
  lines.extend(details)
  if not award.rules_out.is_empty() { lines.push("  Rules out: {list_text(award.rules_out)}") }
  lines.push("  Budget left: {award.budget_left.with_commas()}")
  lines
}

fn entry_text(entry: Entry) -> Text {
  "{label(entry)}, cost {entry.cost.with_commas()}, {entry.approvals.with_noun("approval")}"
}

fn label(entry: Entry) -> Text {
  if entry.name is some(name) { "{name} ({id_text(entry.id)})" } else { id_text(entry.id) }
}

fn list_text(ids: [Text]) -> Text {
  if ids.is_empty() { "none" } else { ids.map(id => id_text(id)).join(", ") }
}

// An id goes in quotes if it could be read as no project, as several, or as a different one.
fn id_text(id: Str) -> Text {
  could_mislead = id.is_empty()
    or id == "none"
    or id != unicode.trim(id)
    or id.chars.any(char => char is ',' | '，' | '、' | ';' | '；' | '"')
  if could_mislead { json.quote(id) } else { id }
}

table rule_text(rule: LeftoverRule) -> Str {
  :keep          => "kept unspent"
  :most_approved => "for the most approved projects that fit"
  :best_value    => "for the projects that fit with the most approvals for their cost"
}

fn unfunded_line(lost: Unfunded) -> Text {
  var line = "  {entry_text(lost.project)}: {reason_text(lost.reason)}"
  if lost.short_by is some(short) { line.add(", which is {short.readable} short") }
  if lost.leftovers_at_turn is some(left) {
    line.add("; the leftovers had {left.with_commas()} at its turn")
  }

  line
}

fn reason_text(reason: Reason) -> Text {
  match reason {
    :rival_won(id) => "its rival {id_text(id)} won"
    :no_approvals => "nobody approved it"
    :supporters_had(held) => "its supporters had {held.readable} left"
  }
}

// A line break or a terminal escape in a name could otherwise forge a line of the account.
fn page_of(lines: [Text]) -> Text {
  lines.map(line => "{printf.replace_control_chars(line)}\n").join("")
}
