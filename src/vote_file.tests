test "the library doesn't skip a misspelled member when it reads a vote" {
  misspelled = `{"budget": 9, "leftovers": "keep", "rival": [["a", "b"]], `
    + `"projects": [{"id": "a", "cost": 1}, {"id": "b", "cost": 1}], `
    + `"ballots": [{"voter": "ann", "approves": ["a", "b"]}]}`
  expect read_vote(misspelled) fails Unreadable {
    message: "line 1: rival isn't allowed here. Did you mean rivals?",
  }

  expect read_vote(misspelled.replace("rival", "rivals")).rivals == [["a", "b"]]
}
