// The command, which reads a vote from a JSON file and prints its account or a voter's receipt.
import cli
import io
import json
import system
import ./account { account_of, statement_of }
import ./election { Vote, is_replaced, is_valid, named }
import ./equal_shares { Outcome, count }
import ./receipt { Receipt, is_receipt, receipt_for }
import ./report { account_text, statement_text }
import ./vote_file { read_vote }
import ./voter { voter_key }

// Counts a budget vote by the method of equal shares, and prints a round-by-round account.
data Options {
  file: cli.FileOrDash,  // the vote as JSON, or - for standard input
  voter: Text?,          // print where this voter's purse went, in place of the account
  as_json: Bool,         // print JSON, which has the exact fractions
}

Options is cli.Cli { file as "FILE", voter as "--voter ID", as_json as "--json" }

type Refusal { message: Text }

fn output_for(input: [u8], options: Options) -> Text fails Refusal {
  vote = read_vote(input) catch mistake { fail Refusal { message: mistake.message } }
  outcome = count(vote) catch problem { fail Refusal { message: "{problem}" } }
  if options.voter is some(voter) {
    statement = statement_of(outcome, voters_receipt(vote, outcome, voter))
    return if options.as_json { json_page(statement) } else { statement_text(statement) }
  }

  account = account_of(outcome)
  if options.as_json { json_page(account) } else { account_text(account) }
}

fn voters_receipt(vote: Vote, outcome: Outcome, voter: Str) -> Receipt fails Refusal {
  proved require is_valid(vote), outcome.election.stands_for(vote)
  claim succeeds == vote.ballots.any(ballot => voter_key(ballot.voter) == voter_key(voter))

  // A receipt shows how its voter voted, so it must never be somebody else's, or an earlier one.
  claim if succeeds {
    every ballot in vote.ballots {
      if voter_key(ballot.voter) == voter_key(voter) and not is_replaced(ballot, vote.ballots) {
        is_receipt(outcome, named(ballot.approves, vote.projects), result)
      }
    }
  }

  key = voter_key(voter)
  theirs = vote.ballots.filter(cast => voter_key(cast.voter) == key)

  // A ballot with no time is its voter's only one.
  ballot = theirs.max_by(cast => cast.cast_at else 0)
    else fail Refusal { message: "voter {json.quote(voter)} has no ballot" }
  receipt_for(outcome, ballot.approves) else panic("the ballot was counted")
}

fn json_page<T: json.Json>(value: T) -> Text { "{json.pretty(json.encode(value))}\n" }

fn report_error(exit_code: u8, message: Str) -> u8 {
  io.report(exit_code, "equal-shares: {system.unquoted_line(message)}")
}

// Returns the exit code.
fn print_output(output: Str) -> u8 {
  io.write_stdout(output) catch e { return report_error(3, "the output is incomplete: {e}") }
  0
}

fn main() -> u8 {
  // If cli printed the help itself, losing it would end the program with 101.
  options = cli.read<Options>("equal-shares", prints_help: false) catch e {
    if e.reason is not :help { return cli.report(e) }
    return print_output(e.help.map(line => "{line}\n").join(""))
  }

  input = (io.reader_or_stdin(options.file.path()).read_all()) catch e {
    return report_error(2, "{e}")
  }

  output = output_for(input, options) catch e { return report_error(1, e.message) }
  print_output(output)
}
