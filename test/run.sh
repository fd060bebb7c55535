#!/bin/sh
# Runs the built program, $PROGRAM, in an empty folder.
set -eu

printf 'island,device,interface,address\nNevis,nev,e0,10.0.0.1/30\n' > interfaces.csv
test "$("$PROGRAM" interfaces.csv)" = 'nev e0'
