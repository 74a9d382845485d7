#!/bin/sh
# Uses the library from another project, as its users would.
set -eu
library=$(cd "$(dirname "$0")/.." && pwd)
caller=$(mktemp -d)
trap 'rm -rf "$caller"' EXIT

cd "$caller"
stet new . tool empty > /dev/null
stet add "$library" civic/equal_shares
