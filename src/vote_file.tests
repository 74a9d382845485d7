import ./samples { json_of, vote_by, vote_of }

test "the library doesn't skip a misspelled member when it reads a vote" {
  misspelled = json_of(vote_by([("ann", none, "a b")]), [("rival", `[["a", "b"]]`)])
  expect read_vote(misspelled) fails Unreadable {
    message: "line 1: rival isn't allowed here. Did you mean rivals?",
  }

  expect read_vote(misspelled.replace("rival", "rivals")).rivals == [["a", "b"]]
}

// The second ballot is on line 3, and its voter starts in column 12.
fn chen_and_wang() -> List<u8> {
  json_of(vote_by([("陳", none, ""), ("王", none, "")])).into_bytes()
}

test "a name in Big5, or with half of a rare character, is refused with its place" {
  wang_in_big5: [u8] = [0xa4, 0xfd]
  expect read_vote(chen_and_wang().replace("王", concat(["小", wang_in_big5]))) fails Unreadable {
    message: "line 3, column 13: must be JSON in UTF-8",
  }

  expect read_vote(chen_and_wang().replace("王", `\ud840`)) fails Unreadable {
    message: `"ballots[1].voter": has half of a surrogate pair`,
  }
}

test "wherever a ballot is damaged, a refusal names its line or the ballot" {
  vote = chen_and_wang()
  big5: [u8] = [0xa4, 0xfd]
  texts: List<Str> = [`\ud840`, `\udc00`, `\q`, "\t", `"`, ",", "7", "[", "}", `"voter": "",`]
  start = vote.find_last('{') else panic("there's a ballot")
  for damage in texts.map(text => copy text.bytes) + [copy big5] {
    for at in start + 1..vote.size - 2 {
      _ = read_vote(concat([vote[..at], damage, vote[at..]])) catch mistake {
        expect mistake.message.contains("line 3") or mistake.message.contains("ballots[1]")
        continue
      }
    }
  }
}

test "a raise is read at either end of its ranges, and a project's name may still be null" {
  step_percent = each(1, 100)
  max_steps = each(1, 1000)
  raise = "\{\"step_percent\": {step_percent}, \"max_steps\": {max_steps}}"
  file = json_of(vote_of(9, [("a", 1)], []), [("raise", raise)])
  vote = read_vote(file.replace(`"cost"`, `"name": null, "cost"`))
  expect vote.raise == Raise { step_percent, max_steps }
  expect vote.projects == [Project { id: "a", cost: 1 }]
}

test "cast_at is read at either end of its range, and may be left out" {
  time = each(0, Int.max_value())
  file = json_of(vote_by([("ann", none, ""), ("bo", time, "")]))
  expect read_vote(file).ballots.map(ballot => ballot.cast_at) == [none, time]
}

test "any other cast_at is refused by name" {
  (time, reason) = each(
    ("-1", "must be at least 0"),
    ("9223372036854775808", "is out of range"),
    ("1.5", "must be a whole number"),
    (`"5"`, "must be a whole number"),
    ("true", "must be a whole number"),
    ("[5]", "must be a whole number"),
    ("null", "is null"),
    (`1, "cast_at": 2`, "appears twice"),
  )
  file = json_of(vote_by([("ann", none, ""), ("bo", 777, "")])).replace("777", time)
  refusal = ("{read_vote(file).ballots}") catch mistake { mistake.message }
  expect refusal == `"ballots[1].cast_at": ` + reason
}
