#!/bin/sh
# Checks that the built program, $PROGRAM, exits with 3 when its output is lost.
"$PROGRAM" --help > /dev/full
[ $? = 3 ]
