// These tests run the real main on a simulated machine.
import server/scenarios { CommandResult, run_command, start_command }
import ./samples { json_of, vote_by, vote_of }
import ./vote { CastAt, Vote }

// The samples are examples for people to read, and the fixtures are only for these tests.
const sample_files = embed "../samples/"
const fixture_files = embed "../test/fixtures/"
const files = sample_files[..] + fixture_files[..]

// The machine has all the samples and fixtures, in one folder.
fn with_tool(scene: fn()) { scenarios.run(main, autostart: false, files: files, scene) }

fn text_in(name: Str) -> Text {
  (files.first_where(file => file.0 == name)
    else panic("it's a sample or a fixture")).1.utf8_lossy()
}

fn refused(message: Str) -> CommandResult {
  CommandResult { exit_code: 1, stderr: "equal-shares: {message}\n" }
}

fn expect_refusal(file: Str, message: Str) {
  with_tool(() => { expect run_command("-", input: file) == refused(message) })
}

test "each sample and fixture gives its saved output, from a file or from standard input"
    with scenarios {
  (vote, options, ending) = each(
    ("garden", "", "txt"),
    ("riverside", "", "txt"),
    ("cheaper_wins_tie", "", "txt"),
    ("no_budget", "", "txt"),
    ("empty_purse", "--voter ann", "receipt.txt"),

    // Other programs read these members' names, so renaming a field has to fail a test.
    ("best_value", "--json", "account.json"),
    ("best_value", "--json --voter ann", "receipt.json"),
    ("per_cost", "--json", "account.json"),
    ("mural_dropped", "--json", "account.json"),

    // A project that didn't fit at its turn is told so, even if its rival then won.
    ("hall_too_dear", "", "txt"),
    ("pool_too_dear", "--json", "account.json"),

    // A raise is shown whichever way it stopped, and a receipt takes it back even if it's 0.
    ("hill", "", "txt"),
    ("all_funded", "", "txt"),
    ("vast", "", "txt"),
    ("first_step_over", "", "txt"),
    ("first_step_over", "--voter bo --json", "receipt.json"),

    // The account says how many ballots were replaced, if any were.
    ("corrected", "", "txt"),
    ("corrected_to_blank", "--json", "account.json"),
    ("corrected_and_raised", "", "txt"),
    ("tie_replaced", "", "txt"),
    ("none_replaced", "", "txt"),

    // An id that has a semicolon is in quotes.
    ("ends_in_drops", "", "txt"),
    ("odd_spaces", "", "txt"),
  )
  with_tool(() => {
    expected = CommandResult { stdout: text_in("{vote}.{ending}") }
    expect run_command("{vote}.json {options}") == expected
    expect run_command("- {options}", input: text_in("{vote}.json")) == expected
  })
}

test "the JSON account has exact fractions" with scenarios {
  with_tool(() => {
    account = json.parse(run_command("riverside.json --json").stdout)
    expect account.at("rounds").item(1).at("top_contribution").at("exact").text() == "500000/7"
    expect account.at("winners").decode<List<Text>>() == ["garden", "library", "lamps", "mural"]
    expect account.at("unfunded").item(0).at("reason").at("rival_won").text() == "garden"
  })
}

// By approvals alone, the leftovers would go to the hall.
test "the account names the best_value rule, and lists what it funded in order" with scenarios {
  with_tool(() => {
    expect run_command("best_value.json").stdout.lines() == [
      "Budget: 100",
      "Voters: 4, each with a purse of 25",
      "",
      "Round 1: sign, cost 10, 3 approvals",
      "  Top contribution: about 3.33, paid by 3 supporters",
      "  Budget left: 90",
      "",
      "No project that's still in the running can be paid for from its supporters' purses.",
      "Leftovers: 90, for the projects that fit with the most approvals for their cost",
      "",
      "Leftover round 1: path, cost 55, 2 approvals",
      "  Budget left: 35",
      "",
      "Leftover round 2: Bench (bench), cost 30, 1 approval",
      "  Rules out: kiosk",
      "  Budget left: 5",
      "",
      "Not funded",
      "  hall, cost 85, 3 approvals: its supporters had 65 left, which is 20 short; "
        + "the leftovers had 35 at its turn",
      "  kiosk, cost 35, 1 approval: its rival bench won",
      "  statue, cost 1, 0 approvals: nobody approved it",
      "",
      "Winners: sign, path, bench",
      "Unspent: 5",
    ]
  })
}

// One voter wants a sign, and the other nine want a park on the same site.
const sign_or_park = vote_of(
  1000,
  [("sign", 5), ("park", 800)],
  ["sign"[..]] + List.filled(9, "park"[..]),
  ["sign park"],
  :most_approved,
)

test "by default, the smallest top contribution takes a site" with scenarios {
  vote = each(json_of(sign_or_park), json_of(sign_or_park, [("ranking", `"top_contribution"`)]))
  with_tool(() => {
    expect run_command("-", input: vote).stdout.lines() == [
      "Budget: 1,000",
      "Voters: 10, each with a purse of 100",
      "",
      "Round 1: sign, cost 5, 1 approval",
      "  Top contribution: 5, paid by 1 supporter",
      "  Rules out: park",
      "  Budget left: 995",
      "",
      "No project that's still in the running can be paid for from its supporters' purses.",
      "Leftovers: 995, for the most approved projects that fit",
      "",
      "Not funded",
      "  park, cost 800, 9 approvals: its rival sign won",
      "",
      "Winners: sign",
      "Unspent: 995",
    ]
  })
}

test "a per_cost account names its ranking, and doesn't divide the top contribution"
    with scenarios {
  vote = json_of(sign_or_park, [("ranking", `"per_cost"`)])
  with_tool(() => {
    expect run_command("-", input: vote).stdout.lines() == [
      "Budget: 1,000",
      "Voters: 10, each with a purse of 100",
      "Ranking: by top contribution for each unit of cost",
      "",
      "Round 1: park, cost 800, 9 approvals",
      "  Top contribution: about 88.89, paid by 9 supporters",
      "  Rules out: sign",
      "  Budget left: 200",
      "",
      "No project that's still in the running can be paid for from its supporters' purses.",
      "Leftovers: 200, for the most approved projects that fit",
      "",
      "Not funded",
      "  sign, cost 5, 1 approval: its rival park won",
      "",
      "Winners: park",
      "Unspent: 200",
    ]
  })
}

test "with keep, a loser's JSON has its shortfall and no turn" with scenarios {
  with_tool(() => {
    vote = text_in("best_value.json").replace("best_value", "keep")
    printed = run_command("- --json", input: vote).stdout
    expect json.parse(printed).at("unfunded").item(2).at("project").at("id").text() == "path"
    expect json.parse(printed).at("unfunded").item(2).at("short_by").at("exact").text() == "35/3"
    expect not printed.contains("leftovers_at_turn")
  })
}

test "a voter sees where the purse went" with scenarios {
  with_tool(() => {
    expect run_command("riverside.json --voter town-6").stdout.lines() == [
      "Your purse: 100,000",
      "  社區菜園 Community garden (garden): about 34,285.71",
      "Left after the main rounds: about 65,714.29",
      "  壁畫 Mural (mural): about 49,285.71",
      "Unspent: about 16,428.57",
    ]

    statement = json.parse(run_command("riverside.json --voter town-6 --json").stdout)
    expect statement.at("payments").item(0).at("amount").at("exact").text() == "240000/7"
    expect statement.at("leftover_shares").item(0).at("amount").at("exact").text() == "345000/7"
    expect run_command("riverside.json --voter town-9") == refused(`voter "town-9" has no ballot`)
    expect run_command("garden.json --voter dai") == refused(`voter "dai" has no ballot`)
  })
}

test "a receipt starts from the raised purse, and takes the raise back" with scenarios {
  with_tool(() => {
    expect run_command("hill.json --voter hill-1").stdout.lines() == [
      "Your purse: 150",
      "  lamps: 120",
      "Left after the main rounds: 30",
      "  bench: about 5.92",
      "Raise taken back: about 19.74",
      "Unspent: about 4.34",
    ]
  })
}

test "a name can't forge a line, even in an account with no winners" with scenarios {
  with_tool(() => {
    var vote = vote_of(10, [("a", 1)], [""])
    vote.projects[0].name = "A\nWinners: a"
    expect run_command("-", input: json_of(vote)).stdout.lines() == [
      "Budget: 10",
      "Voters: 1, each with a purse of 10",
      "",
      "No project that's still in the running can be paid for from its supporters' purses.",
      "Leftovers: 10, kept unspent",
      "",
      "Not funded",
      "  A\u{fffd}Winners: a (a), cost 1, 0 approvals: nobody approved it",
      "",
      "Winners: none",
      "Unspent: 10",
    ]
  })
}

test "an id can't forge a line of a receipt" with scenarios {
  with_tool(() => {
    vote = json_of(vote_of(10, [("ID", 1)], ["ID"])).replace("ID", `a\r\u001b[2K`)
    expect run_command("- --voter v0", input: vote).stdout.lines() == [
      "Your purse: 10",
      "  a\u{fffd}\u{fffd}[2K: 1",
      "Left after the main rounds: 9",
      "Unspent: 9",
    ]
  })
}

test "an id that has a semicolon is in quotes on a receipt" with scenarios {
  with_tool(() => {
    expect run_command("ends_in_drops.json --voter ann").stdout.lines() == [
      "Your purse: 100",
      `  "a; drops": 10`,
      "  b: 20",
      "Left after the main rounds: 70",
      "Raise taken back: 0",
      "Unspent: 70",
    ]
  })
}

test "a mistake in the JSON is named, and nothing is counted" with scenarios {
  (file, message) = each(
    ("\{\n\n", "line 3: must be JSON, but ends too soon"),
    (`{"budget": -1}`, `"budget": must be at least 0`),
    (`{"budget": 1, "projects": [], "ballots": []}`, `"leftovers": is needed`),
    (
      `{"budget": 10, "leftovers": "keep", "projects": [{"id": "a", "cost": 0}]}`,
      `"projects[0].cost": must be at least 1`,
    ),
    (
      `{"budget": 10, "leftovers": "keep", "rival": []}`,
      "line 1: rival isn't allowed here. Did you mean rivals?",
    ),

    // If the second were to replace the first, rivals could win together.
    (
      `{"budget": 10, "leftovers": "keep", "rivals": [["a", "b"]], "rivals": []}`,
      `"rivals": appears twice`,
    ),
  )
  expect_refusal(file, message)
}

const no_projects = vote_of(10, [], [""])

test "a vote with no ballots, or with a repeated or unknown id, is told so" with scenarios {
  (vote, message) = each(
    (vote_of(10, [], []), "there are no ballots to share the budget among"),
    (vote_of(10, [("a", 1), ("a", 1)], []), `two projects have the id "a"`),
    (vote_of(10, [], [], ["a"]), `a set of rivals has "a", which isn't a project`),
    (vote_by([("王", none, "a")], no_projects), `voter "王" approves "a", which isn't a project`),
    (
      vote_by([("ann\nbo", none, ""), ("ann\nbo", none, "")], no_projects),
      `voter "ann\nbo" has more than one ballot`,
    ),
  )
  expect_refusal(json_of(vote), message)
}

test "an unknown ranking is refused by name" with scenarios {
  ranking = each(
    `"cheapest"`,
    `"PER_COST"`,
    `""`,
    "null",
    "1",
    "true",
    `["per_cost"]`,
    `{"per_cost": 1}`,
    `{"per_cost": null}`,
  )
  reason = if ranking == "null" { "is null" } else { "must be top_contribution or per_cost" }
  expect_refusal(json_of(no_projects, [("ranking", ranking)]), `"ranking": ` + reason)
}

test "a raise is refused by name unless it has just two whole numbers, each in range"
    with scenarios {
  (raise, message) = each(
    (`{"step_percent": 0, "max_steps": 5}`, `"raise.step_percent": must be 1 to 100`),
    (`{"step_percent": 101, "max_steps": 5}`, `"raise.step_percent": must be 1 to 100`),
    (`{"step_percent": 2.5, "max_steps": 5}`, `"raise.step_percent": must be a whole number`),
    (`{"step_percent": 5, "max_steps": 0}`, `"raise.max_steps": must be 1 to 1000`),
    (`{"step_percent": 5, "max_steps": 1001}`, `"raise.max_steps": must be 1 to 1000`),
    (`{"step_percent": 5, "max_steps": "5"}`, `"raise.max_steps": must be a whole number`),
    (`{"step_percent": 5}`, `"raise.max_steps": is needed`),
    (`{"max_steps": 5}`, `"raise.step_percent": is needed`),
    (`{"max_steps": 5, "max_steps": 5}`, `"raise.max_steps": appears twice`),
    (`{"max_step": 5}`, `"raise": line 1: max_step isn't allowed here. Did you mean max_steps?`),
    ("10", `"raise": must be an object`),
    ("null", `"raise": is null`),
  )
  expect_refusal(json_of(no_projects, [("raise", raise)]), message)
}

test "one person can't get two purses by spelling an id in two ways" with scenarios {
  spelling = each("a123", "Ａ１２３", "A123 ", "ａ１２３\u{3000}")
  vote = vote_by(
    [("A123", none, "lamps"), ("B456", none, ""), (spelling, none, "lamps")],
    vote_of(90, [("lamps", 60)], []),
  )
  expect_refusal(
    json_of(vote),
    `voter "A123" has more than one ballot, one of them as "` + spelling + `"`,
  )
}

test "a voter is found by another spelling, but a space inside an id counts" with scenarios {
  with_tool(() => {
    ballots: List<(Str, CastAt?, Str)> = [
      ("A 123", none, ""),
      ("A123", none, "lamps"),
      ("B456", none, "lamps"),
    ]
    vote = json_of(vote_by(ballots, vote_of(90, [("lamps", 40)], [])))
    expect run_command("- --voter ' ａ123'", input: vote) == CommandResult {
      stdout: "Your purse: 30\n  lamps: 20\nLeft after the main rounds: 10\nUnspent: 10\n",
    }

    expect run_command("- --voter 'a 123'", input: vote).stdout
      == "Your purse: 30\nLeft after the main rounds: 30\nUnspent: 30\n"
    expect run_command("- --voter 'A1 23'", input: vote) == refused(`voter "A1 23" has no ballot`)
  })
}

const garden_or_court =
  vote_of(90, [("garden", 60), ("court", 50), ("lamps", 30)], [], ["garden court"], :most_approved)

test "a voter's receipt is for their latest ballot, wherever it's listed" with scenarios {
  var vote = vote_by(
    [
      ("a123", 9, "court"),
      ("Ａ１２３", 100, "lamps"),
      (" A123 ", 10, "garden"),
      ("bo", none, "court"),
      ("chen", none, "court"),
    ],
    garden_or_court,
  )
  vote.ballots.swap(1, each(0, 1, 4))
  with_tool(() => {
    expect run_command("- --voter a123", input: json_of(vote)) == CommandResult {
      stdout: "Your purse: 30\n  lamps: 30\nLeft after the main rounds: 0\nUnspent: 0\n",
    }
  })
}

test "a correction that can't be counted is named" with scenarios {
  repeated = `voter "ann" has more than one ballot`
  tie = ", and two share the latest cast_at"
  (ballot, message) = each<((Str, CastAt?, Str), Text)>(
    (("ann", none, "lamps"), repeated),
    (("ann", 2, ""), repeated + tie),
    (("Ann", 2, ""), repeated + `, one of them as "Ann"` + tie),
    (("ann", 0, "pool"), `voter "ann" approves "pool", which isn't a project`),
    (("ann", 777, ""), `"ballots[3].cast_at": must be at least 0`),
  )
  vote = vote_by(
    [("ann", 1, "court"), ("ann", 2, "garden"), ("bo", none, "lamps"), ballot],
    garden_or_court,
  )

  // A Vote can't hold a negative time.
  expect_refusal(json_of(vote).replace("777", "-1"), message)
}

test "a tie is told in the spellings of the two ballots that tie" with scenarios {
  vote = vote_by(
    [("ann", 1, "court"), ("Ann", 2, "garden"), ("bo", none, "lamps"), ("ANN", 2, "garden")],
    Vote { ..garden_or_court, budget: 100 },
  )
  expect_refusal(
    json_of(vote),
    `voter "Ann" has more than one ballot, one of them as "ANN", and two share the latest cast_at`,
  )
}

test "an unknown project is named ahead of an earlier tie and a later missing id" with scenarios {
  vote = vote_by(
    [("ann", 2, "garden"), ("ann", 2, "court"), ("bo", none, "pool"), ("", none, "lamps")],
    Vote { ..garden_or_court, budget: 100 },
  )
  expect_refusal(json_of(vote), `voter "bo" approves "pool", which isn't a project`)
}

test "a ballot with no voter id refuses the vote, and the first is named" with scenarios {
  timed = vote_by(
    [("ann", 1, "lamps"), ("", 1, "garden"), ("", 2, "garden"), (" ", 3, "lamps")],
    garden_or_court,
  )
  untimed = vote_by(
    [("ann", none, "lamps"), ("bo", none, "garden"), ("\u{3000}\t", none, "garden")],
    garden_or_court,
  )
  with_tool(() => {
    expect run_command("-", input: json_of(timed)) == refused("ballot 2 has no voter id")
    expect run_command("- --voter ann", input: json_of(untimed))
      == refused("ballot 3 has no voter id")
  })
}

test "output that's lost exits with 3" with scenarios {
  options = each("", "--json", "--voter town-6")
  with_tool(() => {
    tool = start_command("- {options}")
    tool.close_output()
    tool.type_bytes(text_in("riverside.json"))
    tool.close_input()
    expect tool.wait_for_exit(1s) == 3
    expect tool.stderr()
      == "equal-shares: the output is incomplete: \"standard output\": it's closed\n"
  })
}

test "a missing file or a wrong option exits with 2" with scenarios {
  with_tool(() => {
    expect run_command("x")
      == CommandResult { exit_code: 2, stderr: "equal-shares: \"x\": no such file or folder\n" }
    expect run_command("riverside.json --fast").exit_code == 2
  })
}

test "a second --voter is refused, even with the same id" with scenarios {
  second = each("--voter town-6", "--voter town-1", "--json --voter=town-1")
  with_tool(() => {
    expect run_command("riverside.json --voter town-6 {second}") == CommandResult {
      exit_code: 2,
      stderr: "equal-shares: --voter was given twice (see --help)\n",
    }
  })
}
