import ./account { account_of }
import ./election { Vote }
import ./equal_shares { count }
import ./samples { vote_of }

fn text_of(vote: Vote) -> Text { account_text(account_of(count(vote))) }

test "the account doesn't say that a ruled-out rival couldn't be paid for" {
  // The supporter of b still has 50.
  text = text_of(vote_of(100, [("a", 10), ("b", 20)], ["a", "b"], ["a b"]))
  expect text.lines().filter(line => line.contains("can be paid for"))
    == ["No project that's still in the running can be paid for from its supporters' purses."]
}
