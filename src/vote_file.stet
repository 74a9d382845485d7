// Reads a vote from JSON.
import format
import json { Json }
import scan
import ./vote { Ballot, Budget, LeftoverRule, Project, Raise, Ranking, Vote }

// What's wrong with the JSON, and where.
pub data Unreadable { message: Text }

pub Unreadable is Shown {
  fn text(self) -> Text { @message }
}

// This is private, so that `read_vote` is the only way from JSON to a Vote. Being flat, it names a
// syntax error or an unknown member ahead of a wrong value.
data VoteFile is Json { vote: format.Flat<Members> }

data Members {
  budget: Budget,
  leftovers: LeftoverRule,
  ranking: Ranking = :top_contribution,
  raise: Raise? = none,
  projects: List<Project>,
  rivals: List<List<Text>> = [],
  ballots: List<Ballot>,
}

// A null raise could be a value that got lost, and counting without it would change the winners.
Members is Json { null_is_none = false }

// It's strict, since a misspelled "rivals" that was skipped would let rivals win together.
pub fn read_vote(input: [u8]) -> Vote fails Unreadable {
  file = json.decode_strict<VoteFile>(input) catch e {
    fail Unreadable { message: message_for(input, e) }
  }

  Members { budget, leftovers, ranking, raise, projects, rivals, ballots } = take file.vote.value
  Vote { budget, leftovers, ranking, raise, projects, rivals, ballots }
}

// Adds the place of a mistake, for the kinds whose own message leaves it out.
fn message_for(input: [u8], e: json.Error) -> Text {
  if e.cause is :not_json {
    if e.offset is some(offset) { return "line {position(input, offset).line}: {e}" }
    if input.find_invalid_utf8() is some(offset) {
      place = position(input, offset)
      return "line {place.line}, column {place.column}: {e}"
    }
  }

  if e.logged_path() == "*" { "{json.quote(e.path)}: {e.reason}" } else { "{e}" }
}

fn position(input: [u8], offset: Size) -> scan.Position {
  before = input.first_items(offset).utf8_lossy()
  scan.position(before, before.size)
}
