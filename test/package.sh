#!/bin/sh
# Uses the library from another project, as its users would.
set -eu
library=$(cd "$(dirname "$0")/.." && pwd)
caller=$(mktemp -d)
trap 'rm -rf "$caller"' EXIT

cd "$caller"
stet new . tool empty > /dev/null
stet add "$library" civic/equal_shares

# The README's example works.
sed -n '/^```stet$/,/^```$/p' "$library/README.md" | grep -v '^```' > src/main.stet
[ "$(stet run src/main.stet | tail -n 4)" = "$(printf 'Winners: lamps\nUnspent: 75\n\n25')" ]
stet run src/main.stet | grep -qx 'Raising the purses from 50, in steps of 10%'
stet run src/main.stet | grep -qx 'Ballots replaced by later ones: 1'

# A caller can do all that the command does.
cp "$library/samples/riverside.json" src/vote.json
cat > src/main.stet <<'STET'
import civic/equal_shares {
  account_of, account_text, count, read_vote, receipt_for, statement_of, statement_text,
}
import json

const vote: [u8] = embed "vote.json"

fn main() {
  outcome = count(read_vote(vote))
  account = account_of(outcome)
  receipt = receipt_for(outcome, ["garden", "mural"]) else panic("town-6 cast it")
  statement = statement_of(outcome, receipt)
  Console.print(account_text(account) + json.pretty(json.encode(account)))
  Console.print(statement_text(statement) + json.pretty(json.encode(statement)))
}
STET

stet run src/main.stet > from_library.txt
for options in "" "--json" "--voter town-6" "--voter town-6 --json"; do
  "$PROGRAM" src/vote.json $options
done > from_command.txt
diff from_command.txt from_library.txt
