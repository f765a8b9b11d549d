#!/bin/sh
# Tries the built program, $PROGRAM, in an empty folder.
set -eu

test "$("$PROGRAM" hash foobar)" = "bf9cf968  foobar"
