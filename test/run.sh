#!/bin/sh
# Runs the built program, $PROGRAM, in an empty folder.
set -eu

test "$("$PROGRAM" 10.0.0.6/30)" = 10.0.0.4/30
