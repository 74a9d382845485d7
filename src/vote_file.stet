// Reads a vote from JSON.
import format
import json { Json }
import scan
import ./election { Vote }

// What's wrong with the JSON, and where.
pub data Unreadable { message: Text }

pub Unreadable is Shown {
  fn text(self) -> Text { @message }
}

// This is private, so that `read_vote` is the only way from JSON to a Vote.
data VoteFile is Json { vote: format.Flat<Vote> }

// It's strict, since a misspelled "rivals" that was skipped would let rivals win together.
pub fn read_vote(input: [u8]) -> Vote fails Unreadable {
  file = json.decode_strict<VoteFile>(input) catch e {
    fail Unreadable { message: message_for(input, e) }
  }

  file.vote.value
}

// Adds the place of a mistake, for the kinds whose own message leaves it out.
fn message_for(input: [u8], e: json.Error) -> Text {
  if e.cause is :not_json {
    if e.offset is some(offset) { return "line {position(input, offset).line}: {e}" }
    if input.find_invalid_utf8() is some(offset) {
      place = position(input, offset)
      return "line {place.line}, column {place.column}: {e}"
    }
  }

  if e.logged_path() == "*" { "{json.quote(e.path)}: {e.reason}" } else { "{e}" }
}

fn position(input: [u8], offset: Size) -> scan.Position {
  before = input.first_items(offset).utf8_lossy()
  scan.position(before, before.size)
}
