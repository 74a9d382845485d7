#!/bin/sh
# Uses the library from another project, as its users would.
set -eu
library=$(cd "$(dirname "$0")/.." && pwd)
caller=$(mktemp -d)
trap 'rm -rf "$caller"' EXIT

cd "$caller"
stet new . tool empty > /dev/null
stet add "$library" civic/equal_shares

# The README's example works.
sed -n '/^```stet$/,/^```$/p' "$library/README.md" | grep -v '^```' > src/main.stet
[ "$(stet run src/main.stet | tail -n 4)" = "$(printf 'Winners: lamps\nUnspent: 75\n\n25')" ]
stet run src/main.stet | grep -qx 'Raising the purses from 50, in steps of 10%'
stet run src/main.stet | grep -qx 'Ballots replaced by later ones: 1'

# A caller can do all that the command does.
cp "$library/samples/riverside.json" src/vote.json
cat > src/main.stet <<'STET'
import civic/equal_shares {
  account_of, account_text, count, read_vote, receipt_for, statement_of, statement_text,
}
import json

const vote: [u8] = embed "vote.json"

fn main() {
  outcome = count(read_vote(vote))
  account = account_of(outcome)
  receipt = receipt_for(outcome, ["garden", "mural"]) else panic("town-6 cast it")
  statement = statement_of(outcome, receipt)
  Console.print(account_text(account) + json.pretty(json.encode(account)))
  Console.print(statement_text(statement) + json.pretty(json.encode(statement)))
}
STET

stet run src/main.stet > from_library.txt
for options in "" "--json" "--voter town-6" "--voter town-6 --json"; do
  "$PROGRAM" src/vote.json $options
done > from_command.txt
diff from_command.txt from_library.txt

# A caller finds the receipt for a voter's latest ballot by any spelling of their id, as --voter does.
cat > src/vote.json <<'JSON'
{"budget": 100, "leftovers": "keep",
 "projects": [{"id": "court", "cost": 40}, {"id": "garden", "cost": 30}],
 "ballots": [{"voter": "a123", "cast_at": 1, "approves": ["court"]},
             {"voter": "Ａ１２３", "cast_at": 2, "approves": ["garden"]},
             {"voter": "bo", "approves": ["court"]}]}
JSON
cat > src/main.stet <<'STET'
import civic/equal_shares { count, read_vote, receipt_for_voter, statement_of, statement_text }

const input: [u8] = embed "vote.json"

fn main() {
  vote = read_vote(input)
  outcome = count(vote)
  for voter in ["a123", "Ａ１２３", "BO", "chen"] {
    receipt = receipt_for_voter(vote, outcome, voter)
    Console.print(receipt.map(found => statement_text(statement_of(outcome, found))) else "none")
  }
}
STET

stet run src/main.stet > from_library.txt
for voter in a123 Ａ１２３ BO chen; do
  "$PROGRAM" src/vote.json --voter $voter 2> /dev/null && echo || echo none
done > from_command.txt
diff from_command.txt from_library.txt
[ "$(sed -n 2p from_library.txt)" = '  garden: 30' ]
