import json
import random
import unicode
import ./account { account_of }
import ./amount { Amount, natural }
import ./equal_shares { count }
import ./model { Model, Ratio, model_count, ratio, total }
import ./samples { raised, random_votes, vote_by, vote_of }
import ./vote { Ballot, Budget, CastAt, Project, Vote }

fn text_of(vote: Vote) -> Text { account_text(account_of(count(vote))) }

test "the account doesn't say that a ruled-out rival couldn't be paid for" {
  // The supporter of b still has 50.
  text = text_of(vote_of(100, [("a", 10), ("b", 20)], ["a", "b"], ["a b"]))
  expect text.lines().filter(line => line.contains("can be paid for"))
    == ["No project that's still in the running can be paid for from its supporters' purses."]
}

test "the number of replaced ballots has commas" {
  vote = vote_by(List.filled_by(1235, at => ("ann"[..], CastAt.of(at), "a"[..])))
  expect text_of(vote).lines()[1..3]
    == ["Voters: 1, each with a purse of 9", "Ballots replaced by later ones: 1,234"]
}

fn losers_in(text: Str) -> List<Text> {
  rest = text.cut_text("Not funded\n").1 else panic("a project lost")
  rest.cut_text("\n\n").0.lines().map(line => "{line.trim()}")
}

test "a loser is told that it was short, even if what its supporters had reads as its cost" {
  expect losers_in(text_of(vote_of(100, [("hall", 100)], List.filled(29_999, "hall"[..]) + [""])))
    == [
      "hall, cost 100, 29,999 approvals: its supporters had about 100.00 left, "
        + "which is less than 0.01 short",
    ]

  expect text_of(vote_of(1, [("hall", 1)], List.filled(249, "hall"[..]) + [""])).lines() == [
    "Budget: 1",
    "Voters: 250, each with a purse of less than 0.01",
    "",
    "No project that's still in the running can be paid for from its supporters' purses.",
    "Leftovers: 1, kept unspent",
    "",
    "Not funded",
    "  hall, cost 1, 249 approvals: its supporters had about 1.00 left, which is less than 0.01 short",
    "",
    "Winners: none",
    "Unspent: 1",
  ]
}

// The bench ties with the kiosk on approvals, and comes after it because it costs more.
test "a loser that the leftovers passed over is told what they had at its turn" {
  vote = vote_of(
    100,
    [("sign", 10), ("hall", 95), ("path", 60), ("stage", 45), ("bench", 28), ("kiosk", 27)],
    ["sign hall path stage", "sign hall path stage", "sign hall path", "sign hall bench", "kiosk"],
    [],
    :most_approved,
  )
  expect count(vote).winner_ids() == ["sign", "path", "kiosk"]
  expect losers_in(text_of(vote)) == [
    "hall, cost 95, 4 approvals: its supporters had 70 left, which is 25 short; "
      + "the leftovers had 90 at its turn",
    "stage, cost 45, 2 approvals: its supporters had 35 left, which is 10 short; "
      + "the leftovers had 30 at its turn",
    "bench, cost 28, 1 approval: its supporters had 17.50 left, which is 10.50 short; "
      + "the leftovers had 3 at its turn",
  ]
}

fn readable(amount: Ratio) -> Text {
  Amount { parts: natural(amount.over), scale: natural(amount.under) }.readable()
}

// Follows an account from the top, and checks what each line says against the plain model.
// `awards` is the number of winners so far, and `running` has the projects that haven't won or been
// listed as ruled out.
data Auditor { vote: Vote, model: Model, running: List<Project>, awards: Size = 0 }

// A line that has no meaning here counts as false, so a new sentence has to be given one.
fn Auditor.accepts(edit self, line: Str) -> Bool {
  if line.starts_with("Round ") or line.starts_with("Leftover round ") {
    winner = @model.winners[@awards]
    @awards += 1
    @running.retain(project => project != winner)
    late = @awards - @model.tops.size
    title = if late > 0 { "Leftover round {late}" } else { "Round {@awards}" }
    return line == "{title}: {@entry(winner)}"
  }

  if line.strip_prefix("  Rules out: ") is some(list) {
    rivals = @running.filter(project => @are_rivals(project, @model.winners[@awards - 1]))
    @running.retain(project => not rivals.has(project))
    return list == rivals.map(rival => rival.id).join(", ")
  }

  if line == "No project that's still in the running can be paid for from its supporters' purses." {
    return @running.all(
      project => @held_for(project).over < project.cost * @held_for(project).under
    )
  }

  if line == "Ranking: by top contribution for each unit of cost" {
    return @vote.ranking is :per_cost
  }

  (@true_totals() + @true_raising() + @true_payments() + @true_reasons()).has(line)
}

fn Auditor.true_totals(self) -> List<Text> {
  voters = @vote.ballots.size
  left = @vote.budget - @model.winners[..@awards].sum(winner => winner.cost)
  winners = @model.winners.map(winner => winner.id)
  rule = match @vote.leftovers {
    :keep => "kept unspent"
    :most_approved => "for the most approved projects that fit"
    :best_value => "for the projects that fit with the most approvals for their cost"
  }

  [
    "",
    "Budget: {@vote.budget}",
    "Voters: {voters}, each with a purse of {readable(@model.purse)}",
    "  Budget left: {left}",
    "Leftovers: {left}, {rule}",
    "Not funded",
    "Winners: {if winners.is_empty() { "none" } else { winners.join(", ") }}",
    "Unspent: {left}",
  ]
}

fn Auditor.true_raising(self) -> List<Text> {
  raise = @vote.raise else return []
  start = readable(ratio(@vote.budget, @vote.ballots.size))
  var lines: List<Text> = ["Raising the purses from {start}, in steps of {raise.step_percent}%"]
  var before = Set<Text>()
  for step, winners in @model.steps {
    now = Set.of(winners.map(winner => winner.id))
    var line = "  At +{step * raise.step_percent}%: spends {winners.sum(winner => winner.cost)}"
    for (verb, ids) in [("adds", now.difference(before)), ("drops", before.difference(now))] {
      // The drawn votes list their projects in the order of their ids.
      if not ids.is_empty() { line.add("; {verb} {ids.keys().sorted().join(", ")}") }
    }

    if step == 0 or now != before { lines.push(line) }
    before = now
  }

  why = match @model.stopped {
    "nothing_fits" => "no other approved project fits"
    "max_steps" => "the vote allows no more steps"
    else => "the next step spends more than the budget"
  }

  lines + ["  Stopped at +{@model.percent}%: {why}"]
}

fn Auditor.true_payments(self) -> List<Text> {
  top = @model.tops.get(@awards - 1) else return []
  winner = @model.winners[@awards - 1]
  paid = @model.voters.flat_map(voter => voter.paid.filter(((id, _)) => id == winner.id))
  in_full = paid.count(((_, amount)) => amount == top)
  [
    "  Top contribution: {readable(top)}, paid by {in_full.with_noun("supporter")}",
    "  {(paid.size - in_full).with_noun("other")} had less, and paid all that was left",
  ]
}

fn Auditor.true_reasons(self) -> List<Text> {
  var lines = List<Text>()
  for lost in @vote.projects.filter(project => not @model.winners.has(project)) {
    start = "  {@entry(lost)}:"
    if @approvals(lost) == 0 { lines.push("{start} nobody approved it") }
    if @running.has(lost) or @model.open_at_turn.has(lost.id) {
      if @lack_of_money(lost) is some(why) { lines.push("{start} {why}") }
    } else if @model.winners.first_where(winner => @are_rivals(lost, winner)) is some(rival) {
      lines.push("{start} its rival {rival.id} won")
    }
  }

  lines
}

// Shows that each source of money had too little for the project. It's none if one had enough.
fn Auditor.lack_of_money(self, project: Project) -> Text? {
  held = @held_for(project)
  short = ratio(project.cost).minus(held)
  if short.over <= 0 { return none }
  purses = "its supporters had {readable(held)} left, which is {readable(short)} short"
  left = @model.left_at_turn.get(project.id) else return purses
  if left < project.cost { "{purses}; the leftovers had {left} at its turn" } else { none }
}

fn Auditor.entry(self, project: Project) -> Text {
  "{project.id}, cost {project.cost}, {@approvals(project).with_noun("approval")}"
}

fn Auditor.approvals(self, project: Project) -> Int {
  @vote.ballots.count(ballot => ballot.approves.has(project.id))
}

fn Auditor.are_rivals(self, a: Project, b: Project) -> Bool {
  @vote.rivals.any(ids => ids.has(a.id) and ids.has(b.id))
}

// What the project's supporters have after the main rounds.
fn Auditor.held_for(self, project: Project) -> Ratio {
  total(@model.voters.filter(voter => voter.approves.has(project.id)).map(voter => voter.purse))
}

test "every line of the account is true of the count" {
  for seed, vote in random_votes(1000) {
    var auditor = Auditor { vote, model: model_count(vote), running: vote.projects }
    var false_lines = List<Text>()
    for line in text_of(vote).lines() {
      if not auditor.accepts(line) { false_lines.push("seed {seed}: {line}") }
    }

    expect false_lines == []
  }
}

// The lines that follow the account's opening ones.
fn raising_in(text: Str) -> List<Text> {
  rest = text.cut_text("\n\n").1 else panic("an account has several parts")
  rest.cut_text("\n\n").0.lines().map(line => "{line}")
}

test "the account leaves out no change of winners" {
  var drops = 0
  for seed, vote in random_votes(1000, all_raised: true) {
    lines = raising_in(text_of(vote))
    auditor = Auditor { vote, model: model_count(vote), running: vote.projects }
    expect (seed, lines) == (seed, auditor.true_raising())
    drops += lines.count(line => line.contains("drops"))
  }

  expect drops > 0
}

test "a step's percent and spending have commas, and are exact past 64 bits" {
  most = Int.max_value()
  vote = vote_of(
    most,
    [("a", most), ("b", most), ("c", most)],
    ["c", "b", "a"] + List.filled(997, ""[..]),
  )
  expect raising_in(text_of(raised(vote, 100, 1000))) == [
    "Raising the purses from about 9,223,372,036,854,775.81, in steps of 100%",
    "  At +0%: spends 0",
    "  At +99,900%: spends 27,670,116,110,564,327,421; adds a, b, c",
    "  Stopped at +99,800%: the next step spends more than the budget",
  ]
}

// One voter approves every project, and each costs 1.
fn vote_on(ids: [Text], budget: Budget, rivals: [List<Text>] = []) -> Vote {
  Vote {
    budget,
    leftovers: :keep,
    projects: ids.map(id => Project { id, cost: 1 }),
    rivals,
    ballots: [Ballot { voter: "ann", approves: ids }],
  }
}

test "an id that would be misread as other projects, or as no project, is in quotes" {
  expect text_of(vote_on(["benches, lamps", "benches", "lamps"], 1))
    .lines()
    .has(`Winners: "benches, lamps"`)
  expect text_of(vote_on(["none"], 1)).lines().has(`Winners: "none"`)
  expect text_of(vote_on(["長椅、路燈", "社區 菜園"], 2))
    .lines()
    .has(`Winners: "長椅、路燈", 社區 菜園`)
}

test "an id can't pass for a change of winners, and is otherwise written as in other lists" {
  ids: List<Text> = ["a; drops b", "c；adds d", "e; f", "drops g", "h, i"]
  expect raising_in(text_of(raised(vote_on(ids, 5), 10, 1)))[1]
    == `  At +0%: spends 5; adds "a; drops b", "c；adds d", "e; f", drops g, "h, i"`
}

// Reads a list as a person would. Outside quotes, any comma or semicolon ends an id and the spaces
// around one can't be seen.
fn ids_read_from(list: Str) -> List<Text> {
  if list == "none" { return [] }
  var items: List<Text> = [""], is_quoted = false, is_escaped = false
  for char in list.chars {
    if not is_quoted and char is ',' | '，' | '、' | ';' | '；' {
      items.push("")
      continue
    }

    items[items.size - 1].push_char(char)
    if char == '"' and not is_escaped { is_quoted = not is_quoted }
    is_escaped = is_quoted and char == '\\' and not is_escaped
  }

  seen = items.map(item => "{unicode.trim(item)}").filter(item => not item.is_empty())
  seen.map(item => json.try_decode<Text>(item) else item)
}

fn ids_between(text: Str, before: Str, after: Str) -> List<Text> {
  rest = text.cut_text(before).1 else return []
  ids_read_from(rest.cut_text(after).0)
}

test "a reader of the account finds just the right ids, whatever they look like" {
  words: List<Str> = ["a", "菜園", "none", "adds", "drops"]
  marks: List<Str> = [",", ", ", "，", "、", ";", "; ", "；", " ", "\u{a0}", "\u{3000}", `"`, `\`]
  pieces = words + marks
  for seed in 0..3000 {
    var rng = random.new(u64(seed)), ids = List<Text>()
    while ids.size < 4 {
      ids.push_unique(List.filled_by(rng.below(4), _ => pieces[rng.below(pieces.size)]).join(""))
    }

    account = account_of(count(raised(vote_on(ids, rng.below(3), [ids[..3]]), 1, 1)))
    text = account_text(account)
    expect ids_between(text, "Winners: ", "\n") == account.winners
    if account.winners.is_empty() { continue }
    expect ids_between(text, "; adds ", "\n") == account.winners
    expect ids_between(text, "Round 1: ", ", cost 1") == ids[..1]
    expect ids_between(text, "Rules out: ", "\n") == ids[1..3]
    expect ids_between(text, "its rival ", " won") == ids[..1]
  }
}
