// Reads a vote from JSON.
import format
import json { Json }
import ./election { Vote }

// What's wrong with the JSON, and where.
pub data Unreadable { message: Text }

pub Unreadable is Shown {
  fn text(self) -> Text { @message }
}

// This is private, so that `read_vote` is the only way from JSON to a Vote.
data VoteFile is Json { vote: format.Flat<Vote> }

// It's strict, since a misspelled "rivals" that was skipped would let rivals win together.
pub fn read_vote(input: [u8]) -> Vote fails Unreadable {
  file = json.decode_strict<VoteFile>(input) catch e {
    // Other mistakes already say where they are.
    if e.cause is :not_json and e.offset is some(offset) {
      line = input.first_items(offset).count(byte => byte == '\n') + 1
      fail Unreadable { message: "line {line}: {e}" }
    }

    fail Unreadable { message: "{e}" }
  }

  file.vote.value
}
