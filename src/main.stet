// The command, which reads a vote from a JSON file and prints its account or a voter's receipt.
import cli
import io
import json
import system
import ./account { account_of, statement_of }
import ./equal_shares { count }
import ./receipt { receipt_for_voter }
import ./report { account_text, statement_text }
import ./vote_file { read_vote }

// Counts a budget vote by the method of equal shares, and prints a round-by-round account.
data Options {
  file: cli.FileOrDash,  // the vote as JSON, or - for standard input
  voter: Text?,          // print where this voter's purse went, in place of the account
  as_json: Bool,         // print JSON, which has the exact fractions
}

Options is cli.Cli { file as "FILE", voter as "--voter ID", as_json as "--json" }

type Refusal { message: Text }

fn output_for(input: [u8], options: Options) -> Text fails Refusal {
  vote = read_vote(input) catch mistake { fail Refusal { message: mistake.message } }
  outcome = count(vote) catch problem { fail Refusal { message: "{problem}" } }
  if options.voter is some(voter) {
    receipt = receipt_for_voter(vote, outcome, voter)
      else fail Refusal { message: "voter {json.quote(voter)} has no ballot" }
    statement = statement_of(outcome, receipt)
    return if options.as_json { json_page(statement) } else { statement_text(statement) }
  }

  account = account_of(outcome)
  if options.as_json { json_page(account) } else { account_text(account) }
}

fn json_page<T: json.Json>(value: T) -> Text { "{json.pretty(json.encode(value))}\n" }

fn report_error(exit_code: u8, message: Str) -> u8 {
  io.report(exit_code, "equal-shares: {system.unquoted_line(message)}")
}

// Returns the exit code.
fn print_output(output: Str) -> u8 {
  io.write_stdout(output) catch e { return report_error(3, "the output is incomplete: {e}") }
  0
}

fn main() -> u8 {
  // If cli printed the help itself, losing it would end the program with 101.
  options = cli.read<Options>("equal-shares", reject_repeats: true, prints_help: false) catch e {
    if e.reason is not :help { return cli.report(e) }
    return print_output(e.help.map(line => "{line}\n").join(""))
  }

  input = (io.reader_or_stdin(options.file.path()).read_all()) catch e {
    return report_error(2, "{e}")
  }

  output = output_for(input, options) catch e { return report_error(1, e.message) }
  print_output(output)
}
