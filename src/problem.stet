// The reasons for refusing a vote, and their wording.
import json

// Why a vote can't be counted.
pub type Problem =
  | no_ballots
  | repeated_project(id: Text)
  | no_voter_id(place: Int)                    // The ballot's place in the list, counting from 1.
  | repeated_voter(first: Text, second: Text)  // The id as it's written on each ballot.
  | tied_ballots(first: Text, second: Text)    // The same, for two that share the latest time.
  | unknown_rival(id: Text)
  | unknown_approval(voter: Text, id: Text)

pub Problem is Shown {
  fn text(self) -> Text {
    match self {
      :no_ballots => "there are no ballots to share the budget among"
      :repeated_project(id) => "two projects have the id {json.quote(id)}"
      :no_voter_id(place) => "ballot {place} has no voter id"
      :repeated_voter(first, second) => repeated_text(first, second)
      :tied_ballots(first, second) =>
        "{repeated_text(first, second)}, and two share the latest cast_at"
      :unknown_rival(id) => "a set of rivals has {json.quote(id)}, which isn't a project"
      :unknown_approval(voter, id) =>
        "voter {json.quote(voter)} approves {json.quote(id)}, which isn't a project"
    }
  }
}

fn repeated_text(first: Str, second: Str) -> Text {
  text = "voter {json.quote(first)} has more than one ballot"
  if first == second { text } else { "{text}, one of them as {json.quote(second)}" }
}
