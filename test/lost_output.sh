#!/bin/sh
# Checks that the built program, $PROGRAM, exits with 3 when its output is lost.
set -eu
vote=$(dirname "$0")/../samples/riverside.json

# The options come from the help, so a new one is tried too.
options=$("$PROGRAM" --help | grep -oE ' --?[a-z-]+' | sed 's/--voter/--voter=town-6/')
[ -n "$options" ]

failed=0
for first in "" $options; do
  for second in "" $options; do
    if [ "$first $second" = "--voter=town-6 --voter=town-6" ]; then
      expected=2  # It's refused before there's any output to lose.
    else
      expected=3
      "$PROGRAM" "$vote" $first $second > /dev/null
    fi

    "$PROGRAM" "$vote" $first $second > /dev/full 2> /dev/null && code=0 || code=$?
    if [ $code != $expected ]; then
      echo "with \"$first $second\", it exits with $code"
      failed=1
    fi
  done
done

exit $failed
